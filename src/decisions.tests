import ./blockers { ids_of }
import ./geography { Position }

const start = Moment.from_ms(1_800_000_000_000)

// Acts on the 10 m band, which has four channels. Sites are on one straight line.
fn Docket.act(edit self, id: Int, km: Int, action: Action, days: Int = 0) {
  position = Position { x_cm: km * 100_000, y_cm: 0, z_cm: 0 }
  candidate = Candidate { id, callsign: "K{id}X", position, preferred_channel: none }
  @apply(Siting { band: :m10, candidate, neighbours: [] }, action, "pat", start + 24h * days)
}

fn Docket.holding(self, id: Int) -> (Int, State)? {
  @assignments.get(id).map(own => (Int(own.pair.channel), own.state))
}

test "a proposal holds its pair, and can be moved until it's approved" {
  var docket = Docket {}
  docket.act(1, 0, :propose(none))
  expect docket.holding(1) == (1, :pending)
  expect docket.act(2, 100, :approve(1)) fails Blocked { blockers } and ids_of(blockers)[0] == 1

  docket.act(1, 0, :propose(2))
  docket.act(2, 100, :approve(1))
  docket.act(1, 0, :approve(none))
  expect docket.holding(1) == (2, :active) and docket.holding(2) == (1, :active)
  expect docket.assignments[1].expires_at == start + 24h * 365
  expect docket.act(1, 0, each(:propose(4), :approve(4))) fails error.Error { status: 409, .. }
}

test "when no channel fits, every repeater in the way is listed" {
  var docket = Docket {}
  docket.act(1, 0, :approve(none))
  docket.act(2, 0, :approve(none))
  docket.act(3, 500, :approve(none))
  expect docket.act(4, 10, :propose(none)) fails Blocked { blockers } and ids_of(blockers) == [1, 2]
}

test "a channel has to be in the band" {
  var docket = Docket {}
  expect docket.act(1, 0, :approve(each(0, 5, Int.max_value()))) fails error.Error {
    status: 400,
    ..,
  }
}

test "a pair goes back into the pool at the end of its term, and not before" {
  var docket = Docket {}
  docket.act(1, 0, :approve(1))
  expect docket.act(2, 0, :approve(1), days: 364) fails Blocked { .. }
  docket.act(2, 0, :approve(1), days: 365)
  expect docket.holding(1) == (1, :lapsed) and docket.holding(2) == (1, :active)

  // Even a server whose clock is behind can't renew it now.
  expect docket.act(1, 0, :renew, days: 364) fails error.Error { status: 409, .. }
}

test "a renewal runs from the day that it's made" {
  var docket = Docket {}
  docket.act(1, 0, :propose(1))
  expect docket.act(1, 0, :renew) fails error.Error { status: 409, .. }
  docket.act(1, 0, :approve(none), days: 1_000)
  for _ in 0..3 { docket.act(1, 0, :renew, days: 1_100) }
  expect docket.assignments[1].expires_at == start + 24h * 1_465
  expect docket.act(1, 0, :renew, days: 1_465) fails error.Error { status: 409, .. }
}

test "a lapsed pair isn't a reason to reject, and a pending one is however old it is" {
  var docket = Docket {}
  docket.act(1, 0, :propose(1))
  docket.act(2, 0, :approve(3))
  expect docket.act(3, 0, :reject, days: 365) fails error.Error { status: 409, .. }

  docket.act(4, 0, :propose(3), days: 365)
  docket.act(3, 0, :reject, days: 1_000_000)
  expect ids_of(docket.ruling.named()) == [1, 4]
}

test "a renewal never shortens a term, even if the clock has been set back" {
  var docket = Docket {}
  docket.act(1, 0, :approve(1), days: 10)
  docket.act(1, 0, :renew)
  expect docket.assignments[1].expires_at == start + 24h * 375
}
