import error
import server/scenarios
import server/test_db
import ./scenes { applicant, submit, with_server }

test "the database refuses a rejection that names nobody" with scenarios {
  with_server(() => {
    _ = submit(applicant("ann"))
    with db.Pool = db.new_pool(), db.Db = test_db.of_scene() {
      expect db.transaction(
        tx => tx.execute("update application set outcome = 'rejected'")
      ) fails error.Error { cause: :constraint("rejection_names_a_blocker"), .. }
    }
  })
}
