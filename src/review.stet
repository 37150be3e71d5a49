// The routes with which coordinators review the queue and decide or correct each application, and
// with which its applicant renews or withdraws it.
import error
import format { Flat }
import json { Json }
import server/db { Tx }
import server/http { MaybeStaff }
import server/row_ids
import server/verbs { Verbs }
import ./access { Coordinator }
import ./applications { Application }
import ./band_plan { Pair }
import ./blockers { Blocker, all_blockers }
import ./conflicts
import ./corrections { Correction }
import ./decisions { Action, Blocked }
import ./ledger

pub fn add_routes(edit router: http.Router<Text>) {
  router.read("GET /queue", applications.list_queue)

  // These may list every repeater of several neighbours' tables as a blocker.
  router.with(http.Options { cpu: 10s }, slow => {
    slow.query("GET /applications/:id/channels", survey_channels)
    slow.change("POST /applications/:id/propose", propose)
    slow.change("POST /applications/:id/approve", approve)
    slow.change("POST /applications/:id/reject", reject)
    slow.change("POST /applications/:id/correct", correct)
  })

  // A holder can renew any number of times, so storing each reply would let them fill the database.
  // A retry just renews again, and terms don't add up.
  router.change("POST /applications/:id/renew", renew, key: :ignored)
  router.change("POST /applications/:id/withdraw", withdraw)
}

data Survey { suggested: Pair?, free: List<Pair>, blocked: List<BlockedChannel> }
Survey is Json { writes_null = true }
data BlockedChannel is Json { channel: Int, blockers: List<Blocker> }

// Says how each of the band's channels would suit the application, and holds none of them.
fn survey_channels(coordinator: Coordinator, edit tx: Tx, id: Int) -> Survey {
  application = applications.show(coordinator.user, edit tx, id)
  assignments = ledger.look(edit tx, application.band)
  siting = ledger.siting_of(edit tx, application.band, application.candidate())
  var survey = Survey { suggested: siting.suggest(assignments), free: [], blocked: [] }
  for pair in application.band.pairs() {
    blockers = all_blockers(siting, assignments, :only(pair.channel))
    if blockers.is_empty() {
      survey.free.push(pair)
    } else {
      survey.blocked.push(BlockedChannel { channel: pair.channel, blockers })
    }
  }

  survey
}

// With no channel, the service chooses.
data Choice is Json { channel: Int? }

fn propose(coordinator: Coordinator, edit tx: Tx, id: Int, choice: Choice) -> Decision {
  decide(coordinator.user, edit tx, id, :propose(choice.channel))
}

fn approve(coordinator: Coordinator, edit tx: Tx, id: Int, choice: Choice) -> Decision {
  decide(coordinator.user, edit tx, id, :approve(choice.channel))
}

fn reject(coordinator: Coordinator, edit tx: Tx, id: Int) -> Decision {
  decide(coordinator.user, edit tx, id, :reject)
}

fn correct(coordinator: Coordinator, edit tx: Tx, id: Int, correction: Correction) -> Decision {
  if correction == Correction {} {
    fail error.bad_request("Give a town, latitude, longitude or antenna_height_m to correct.")
  }

  decide(coordinator.user, edit tx, id, :correct(correction))
}

fn renew(user: MaybeStaff<Text>, edit tx: Tx, id: Int) -> Decision {
  decide(user, edit tx, id, :renew)
}

fn withdraw(user: MaybeStaff<Text>, edit tx: Tx, id: Int) -> Decision {
  decide(user, edit tx, id, :withdraw)
}

// This fails with 404 unless the user is a coordinator, or the application is their own.
fn decide(user: MaybeStaff<Text>, edit tx: Tx, id: Int, action: Action) -> Decision {
  // An applicant can only renew or withdraw.
  proved require user.staff is not none or action is :renew | :withdraw

  // Blockers and clashes have their distances here, so only a coordinator gets any.
  claim if succeeds and result is :blocked(_) { user.staff is not none }
  claim if succeeds and result is :made(made) and made.clashes is not none {
    user.staff is not none
  }

  // The decision is on an application that was looked up for this user, at its own band and site.
  claim before applications.show(asker, _, asked_id) { identical(asker, user) and asked_id == id }

  // It's signed with their name, or for an applicant, with that application's address.
  claim before ledger.record(_, band, candidate, taken, name) {
    taken == action and any applications.show(_, _, _) returned found {
      band == found.band
        and candidate == found.candidate()
        and name == (access.coordinator_name(user) else found.email)
    }
  }

  application = applications.show(user, edit tx, id)
  by = access.coordinator_name(user) else application.email
  ledger.record(edit tx, application.band, application.candidate(), action, by) catch Blocked(why) {
    return :blocked(Refusal { blockers: why.blockers })
  }

  saved = applications.show(user, edit tx, id)
  clashes = if action is :correct(_) { some(clashes_of(edit tx, saved)) } else { none }
  :made(Made { application: Flat(saved), clashes })
}

// The neighbours' repeaters that block the pair which an application holds. Reading the tables in
// a correction's transaction is what keeps a racing load from being missed.
fn clashes_of(edit tx: Tx, application: Application) -> List<Blocker> {
  channel = application.channel else return []
  held = application.band.pair(channel) else panic("an assignment's pair is in the band plan")
  siting = ledger.siting_of(edit tx, application.band, application.candidate())
  conflicts.clashes(siting, held.channel)
}

type Decision = made(Made) | blocked(Refusal)
Decision is row_ids.Searchable

// The application as it now is. Only a correction's reply has `clashes`.
data Made is Json { application: Flat<Application>, clashes: List<Blocker>? }

// A repeat gets the clashes as they were, as it does a rejection's blockers.
Made is row_ids.Searchable { skip clashes }

// This is the usual form of an error, with the blockers added.
data Refusal is Json {
  error: Literal = "Other repeaters are too close.",
  code: Literal = "blocked",
  blockers: List<Blocker>,
}

// It's rolled back, so it's never stored for a repeat.
Refusal is row_ids.Searchable { skip blockers }

Decision is http.Reply {
  fn respond(take self) -> http.Response {
    match self {
      :made(made) => http.json(200, json.encode(made))
      :blocked(refusal) => http.json(409, json.encode(refusal))
    }
  }
}
