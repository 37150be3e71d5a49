// Which channels are open to an application, and which of them the service suggests.
import ./band_plan { Band, Pair }
import ./geography { Position }
import ./spacing { Assignments, Neighbour, fits, fits_neighbours }

// What the rules need of an application.
pub data Candidate { id: Int, callsign: Text, position: Position, preferred_channel: Int? }

// An application, with its band and the neighbours' repeaters near its site. No decision changes
// these. It does change the band's assignments, so those are passed beside this.
pub data Siting { band: Band, candidate: Candidate, neighbours: List<Neighbour> }

// The pair that the service proposes. That's the one that the application already holds, or else
// its preferred one, or else the lowest that fits. It's none only if no channel fits.
pub fn Siting.suggest(self, assignments: Assignments) -> Pair? {
  claim if result is some(pair) {
    @band.pair(pair.channel) == pair and @is_open(assignments, pair.channel)
  }

  claim if result is none {
    every channel in 1..=@band.channels { not @is_open(assignments, channel) }
  }

  claim if result is some(pair) { @is_first_choice(assignments, pair.channel) }

  for wanted in [assignments.get(@candidate.id)?.pair.channel, @candidate.preferred_channel] {
    if wanted is some(channel) and @free_pair(assignments, channel) is some(pair) { return pair }
  }

  for channel in 1..=@band.channels {
    if @free_pair(assignments, channel) is some(pair) { return pair }
  }

  none
}

pub fn Siting.free_pair(self, assignments: Assignments, channel: Int) -> Pair? {
  pair = try @band.pair(channel)
  is_free = fits(assignments, @candidate.id, pair.channel, @candidate.position)
    and fits_neighbours(@band, @neighbours, pair.channel, @candidate.position)
  if is_free { pair } else { none }
}

pub spec fn Siting.is_open(self, assignments: Assignments, channel: Int) -> Bool {
  1 <= channel <= @band.channels
    and fits(assignments, @candidate.id, channel, @candidate.position)
    and fits_neighbours(@band, @neighbours, channel, @candidate.position)
}

// It's the held channel if that fits, or else the preferred one, or else the lowest.
spec fn Siting.is_first_choice(self, assignments: Assignments, chosen: Int) -> Bool {
  if assignments.get(@candidate.id) is some(own) and @is_open(assignments, own.pair.channel) {
    chosen == own.pair.channel
  } else if @candidate.preferred_channel is some(preferred) and @is_open(assignments, preferred) {
    chosen == preferred
  } else {
    every lower in 1..chosen { not @is_open(assignments, lower) }
  }
}
