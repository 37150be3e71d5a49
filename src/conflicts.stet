// Where a neighbour's repeater blocks a pair that one of ours already holds. A club's entry lists
// those as its conflicts, and a correction's reply as its clashes.
import ./band_plan { Band, Channel }
import ./blockers { Blocker, are_their_blockers, their_blockers }
import ./siting { Siting }
import ./spacing { Assignment, Assignments, Neighbour, fits_neighbours }

// The ids of the assignments that these neighbours block on the pairs that they hold.
pub fn ids_blocked(band: Band, assignments: Assignments, neighbours: [Neighbour]) -> Set<Int> {
  claim every id: Int {
    result.has(id) == (assignments.get(id) is some(own) and is_in_conflict(own, band, neighbours))
  }

  // Going by channel saves comparing each assignment with a whole table.
  var found = Set<Int>()
  for channel in 1..band.channels + 1 {
    invariant every id: Int {
      found.has(id)
        == (assignments.get(id) is some(own)
          and own.pair.channel < channel
          and is_in_conflict(own, band, neighbours))
    }

    found.add_all(conflicts_on(channel, band, assignments, neighbours))
  }

  found
}

fn conflicts_on(
  channel: Channel,
  band: Band,
  assignments: Assignments,
  neighbours: [Neighbour],
) -> Set<Int> {
  claim every id: Int {
    result.has(id)
      == (assignments.get(id) is some(own)
        and own.pair.channel == channel
        and is_in_conflict(own, band, neighbours))
  }

  pair = band.pair(channel) else return Set()
  near = neighbours.filter(other => (other.output_khz - pair.output_khz).abs() < 2 * band.step_khz)
  var found = Set<Int>()
  for id, own in assignments {
    if own.pair.channel != channel or not own.holds_pair() { continue }
    if not fits_neighbours(band, near, channel, own.position) { found.add(id) }
  }

  found
}

spec fn is_in_conflict(own: Assignment, band: Band, neighbours: [Neighbour]) -> Bool {
  own.state != :lapsed
    and any neighbour in neighbours { neighbour.blocks(band, own.pair.channel, own.position) }
}

// The neighbours' repeaters that block the channel which the application holds.
pub fn clashes(siting: Siting, held: Channel) -> List<Blocker> {
  claim are_their_blockers(result, siting, :only(held))

  their_blockers(siting, :only(held))
}

pub proof fn a_clash_is_a_conflict(siting: Siting, assignments: Assignments) {
  claim if assignments.get(siting.candidate.id) is some(own)
      and own.state != :lapsed
      and own.position == siting.candidate.position {
    clashes(siting, own.pair.channel).is_empty()
      == not ids_blocked(siting.band, assignments, siting.neighbours).has(siting.candidate.id)
  }
}
