// The routes that decide an application.
import json { Json }
import server/db { Tx }
import server/http
import server/row_ids
import server/verbs { Verbs }
import ./access { Coordinator }
import ./applications { Application }
import ./decisions { Action, Blocked }
import ./ledger
import ./spacing { Blocker }

pub fn add_routes(edit router: http.Router<Text>) {
  router.change("POST /applications/:id/propose", propose)
  router.change("POST /applications/:id/approve", approve)
}

// With no channel, the service chooses.
data Choice is Json { channel: Int? }

fn propose(coordinator: Coordinator, edit tx: Tx, id: Int, choice: Choice) -> Decision {
  decide(coordinator.user, edit tx, id, :propose(choice.channel))
}

fn approve(coordinator: Coordinator, edit tx: Tx, id: Int, choice: Choice) -> Decision {
  decide(coordinator.user, edit tx, id, :approve(choice.channel))
}

fn decide(user: http.MaybeStaff<Text>, edit tx: Tx, id: Int, action: Action) -> Decision {
  application = applications.show(user, edit tx, id)
  ledger.record(edit tx, application.band, application.candidate(), action) catch Blocked(blocked) {
    return :blocked(Refusal { blockers: blocked.blockers })
  }

  :made(applications.show(user, edit tx, id))
}

type Decision = made(Application) | blocked(Refusal)
Decision is row_ids.Searchable

// This is the usual form of an error, with the blockers added.
data Refusal is Json {
  error: Literal = "Other repeaters are too close.",
  code: Literal = "blocked",
  blockers: List<Blocker>,
}

// It's rolled back, so it's never stored for a repeat.
Refusal is row_ids.Searchable { skip blockers }

Decision is http.Reply {
  fn respond(take self) -> http.Response {
    match self {
      :made(application) => http.json(200, json.encode(application))
      :blocked(refusal) => http.json(409, json.encode(refusal))
    }
  }
}
