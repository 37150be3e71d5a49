import ./blockers { Blocker, all_blockers, ids_of }
import ./siting { Candidate, Siting }

// Sites are on one straight line, so that distances are exact.
fn at_cm(x_cm: Int) -> Position { Position { x_cm, y_cm: 0, z_cm: 0 } }

fn assigned(channel: Int, km: Int, state: State = :active) -> Assignment {
  pair = Band.m10.pair(channel) else panic("10 m has four channels")
  Assignment {
    callsign: "K{channel}X",
    position: at_cm(km * 100_000),
    pair,
    state,
    expires_at: none,
  }
}

// The ids begin at 1.
fn band_of(assignments: [Assignment]) -> Assignments {
  var by_id = Assignments()
  for index, assignment in assignments { by_id[index + 1] = assignment }
  by_id
}

fn siting_at(km: Int, preferred_channel: Int? = none, id: Int = 99) -> Siting {
  candidate = Candidate { id, callsign: "W1AW", position: at_cm(km * 100_000), preferred_channel }
  Siting { band: :m10, candidate, neighbours: [] }
}

fn suggested(assignments: [Assignment], siting: Siting) -> Int? {
  siting.suggest(band_of(assignments))?.channel
}

test "a site has to be beyond each distance, and not just at it" {
  other = assigned(2, 0, each(State.pending, State.active))
  expect other.blocks(2, at_cm(12_000_000)) and not other.blocks(2, at_cm(12_000_001))
  adjacent = each(1, 3)
  expect other.blocks(adjacent, at_cm(4_000_000)) and not other.blocks(adjacent, at_cm(4_000_001))
  expect not other.blocks(4, at_cm(0))
}

expect not assigned(2, 0, :lapsed).blocks(2, at_cm(0))

test "the suggestion is the held channel, then the preferred, then the lowest that fits" {
  expect suggested([], siting_at(0)) == 1
  expect suggested([], siting_at(0, preferred_channel: 3)) == 3
  expect suggested([assigned(4, 0, :pending)], siting_at(0, preferred_channel: 3, id: 1)) == 4
  expect suggested([assigned(1, 0)], siting_at(30, preferred_channel: 2)) == 3
  expect suggested([assigned(1, 0)], siting_at(50, preferred_channel: 1)) == 2
  expect suggested([assigned(1, 0), assigned(3, 0)], siting_at(30)) is none
}

test "the blockers are the other repeaters that are in the way" {
  assignments = band_of([assigned(1, 0), assigned(3, 0), assigned(4, 100), assigned(2, 200)])
  expect all_blockers(siting_at(30), assignments, :only(1)) == [
    Blocker {
      whose: :ours(id: 1, channel: 1),
      callsign: "K1X",
      output_khz: 29_620,
      distance_km: 30.0,
    },
  ]
  expect ids_of(all_blockers(siting_at(30), assignments, :only(2))) == [1, 2]
  expect ids_of(all_blockers(siting_at(30), assignments, :all_of(:m10))) == [1, 2, 3]
  expect all_blockers(siting_at(0, id: 1), assignments, :only(1)).is_empty()
}

test "a band isn't coordinated if two are too close, or a pair isn't the plan's" {
  expect is_coordinated(:m10, band_of([assigned(1, 0), assigned(1, 121), assigned(2, 41)]))
  expect is_coordinated(:m10, band_of([assigned(1, 0), assigned(1, 0, :lapsed)]))
  expect not is_coordinated(:m10, band_of([assigned(1, 0), assigned(1, 120, :pending)]))
  expect not is_coordinated(:m10, band_of([assigned(1, 0), assigned(2, 40)]))
  expect not is_coordinated(:m2, band_of([assigned(1, 0)]))
}

test "a neighbour is co-channel within one step of an output, and adjacent within two" {
  (apart_khz, reach_cm) =
    each((0, 12_000_000), (14, 12_000_000), (15, 4_000_000), (29, 4_000_000), (30, -1))
  other = Neighbour {
    club: "north",
    callsign: "VE2AA",
    position: at_cm(0),
    output_khz: 146_670 + apart_khz * each(1, -1),
  }

  expect other.blocks(:m2, 5, at_cm(reach_cm)) == (reach_cm > 0)
  expect not other.blocks(:m2, 5, at_cm(reach_cm + 1))
}
