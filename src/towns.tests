import server/scenarios { anonymous }
import server/test_db
import ./scenes { act, applicant, coordinator, correct, submit, with_server }

test "a key keeps the letters and digits of any script" {
  for (town, key) in [
    ("Łódź", "lodz"),
    ("Tromsø", "tromso"),
    ("Ærøskøbing", "aeroskobing"),
    ("DIYARBAKIR Diyarbakır", "diyarbakirdiyarbakir"),
    ("Hawaiʻi", "hawaii"),
    ("29 Palms™", "29palms"),
    ("Pio Ⅻ", "pioxii"),
    ("Йошкар-Ола", "иошкарола"),
    ("Θρᾴκη", "θρακη"),
    ("ｶﾞ が", "カか"),
    ("서울", "서울"),
    ("पुणे", "पण"),
    ("٢٩ २९", "2929"),
  ] {
    expect search_key(town) == key
  }
}

test "no character's key depends on its case or its form" {
  set_time_limit(120s)
  for code in 0..0x20000 {
    c = Char.of(u32(code)) else continue
    (text, key) = ("{c}", search_key("{c}"))
    expect search_key(unicode.nfd(text)) == key and search_key(key) == key
    expect search_key(unicode.lower(text)) == key

    // Greek's iota subscript is an accent, though its capital is a letter.
    if not unicode.nfd(text).contains("\u{345}") { expect search_key(unicode.upper(text)) == key }
  }
}

test "a copy that's starting doesn't give a town that has just been corrected its old key"
    with scenarios {
  with_server(() => {
    id = submit(applicant("ann"))
    expect act(coordinator(), id, "approve").status() == 200
    with db.Pool = db.new_pool(), db.Db = test_db.of_scene() {
      db.transaction(tx => tx.execute("update application set town_key = 'stale'"))
      rekeyed = find_stale_keys()
      expect rekeyed.size == 1
      expect correct(coordinator(), id, `{"town":"York"}`).status() == 200
      save_keys(rekeyed)
    }

    expect anonymous().get("/directory?town=york").int_at("items.size") == 1
  })
}
