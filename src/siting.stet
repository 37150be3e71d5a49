// Which channels are open to an application, and which of them the service suggests.
import ./band_plan { Band, Pair }
import ./geography { Position }
import ./spacing { Assignments, Neighbour, fits, fits_neighbours }

// What the rules need of an application.
pub data Candidate { id: Int, callsign: Text, position: Position, preferred_channel: Int? }

// The pair that the service proposes. That's the one that the application already holds, or else
// its preferred one, or else the lowest that fits. It's none only if no channel fits.
pub fn suggest(
  band: Band,
  assignments: Assignments,
  neighbours: [Neighbour],
  candidate: Candidate,
) -> Pair? {
  claim if result is some(pair) {
    band.pair(pair.channel) == pair
      and is_open(pair.channel, band, assignments, neighbours, candidate)
  }

  claim if result is none {
    every channel in 1..=band.channels {
      not is_open(channel, band, assignments, neighbours, candidate)
    }
  }

  // It's the held channel if that fits, or else the preferred one, or else the lowest.
  claim if result is some(pair) {
    is_first_choice(pair.channel, band, assignments, neighbours, candidate)
  }

  for wanted in [assignments.get(candidate.id)?.pair.channel, candidate.preferred_channel] {
    if wanted is some(channel)
        and free_pair(band, assignments, neighbours, candidate, channel) is some(pair) {
      return pair
    }
  }

  for channel in 1..=band.channels {
    if free_pair(band, assignments, neighbours, candidate, channel) is some(pair) { return pair }
  }

  none
}

spec fn is_first_choice(
  chosen: Int,
  band: Band,
  assignments: Assignments,
  neighbours: [Neighbour],
  candidate: Candidate,
) -> Bool {
  if assignments.get(candidate.id) is some(own)
      and is_open(own.pair.channel, band, assignments, neighbours, candidate) {
    chosen == own.pair.channel
  } else if candidate.preferred_channel is some(preferred)
      and is_open(preferred, band, assignments, neighbours, candidate) {
    chosen == preferred
  } else {
    every lower in 1..chosen { not is_open(lower, band, assignments, neighbours, candidate) }
  }
}

pub spec fn is_open(
  channel: Int,
  band: Band,
  assignments: Assignments,
  neighbours: [Neighbour],
  candidate: Candidate,
) -> Bool {
  1 <= channel <= band.channels
    and fits(assignments, candidate.id, channel, candidate.position)
    and fits_neighbours(band, neighbours, channel, candidate.position)
}

pub fn free_pair(
  band: Band,
  assignments: Assignments,
  neighbours: [Neighbour],
  candidate: Candidate,
  channel: Int,
) -> Pair? {
  pair = try band.pair(channel)
  is_free = fits(assignments, candidate.id, pair.channel, candidate.position)
    and fits_neighbours(band, neighbours, pair.channel, candidate.position)
  if is_free { pair } else { none }
}
