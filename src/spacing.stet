// The spacing rules: which of a band's assignments, and which of the neighbouring clubs' repeaters,
// keep a site off a channel.

import json { Json }
import sql { Row }
import ./band_plan { Band, Channel, Pair }
import ./geography { Position, RoundedKm }

// The database's rules have these too, so changing one needs a migration.
pub const co_channel_km = 120
pub const adjacent_km = 40

// A pending assignment has been proposed and not yet approved. A lapsed one is only a record.
pub type State = pending | active | lapsed
pub State is Row

pub data Assignment is Row {
  callsign: Text,
  position: Position,
  pair: Pair,
  state: State,
  expires_at: Moment?,  // none while it's pending
}

// One band's assignments, by the id of the application that each is for.
pub type Assignments = Map<Int, Assignment>

// What the rules need of an application.
pub data Candidate { id: Int, callsign: Text, position: Position, preferred_channel: Int? }

pub fn Assignment.holds_pair(self) -> Bool { @state is :pending | :active }

pub fn Assignment.blocks(self, channel: Channel, position: Position) -> Bool {
  // It blocks a channel exactly where SPEC.md's rule calls for it.
  claim result
    == (@state != :lapsed
      and (@pair.channel - channel).abs() <= 1
      and not are_farther_than(
        if @pair.channel == channel { 120 } else { 40 },
        @position,
        position,
      ))

  @holds_pair() and match @pair.channel - channel {
    0 => @position.is_within(co_channel_km, position)
    -1 | 1 => @position.is_within(adjacent_km, position)
    else => false
  }
}

// An application's own assignment is never in its way.
pub fn fits(assignments: Assignments, id: Int, channel: Channel, position: Position) -> Bool {
  every other_id, other in assignments { other_id == id or not other.blocks(channel, position) }
}

// Whether an application's assignment, if it has one, is a pair of the band plan that nothing
// blocks.
pub fn is_in_order(band: Band, assignments: Assignments, id: Int) -> Bool {
  own = assignments.get(id) else return true
  band.pair(own.pair.channel) == own.pair
    and (not own.holds_pair() or fits(assignments, id, own.pair.channel, own.position))
}

pub fn is_coordinated(band: Band, assignments: Assignments) -> Bool {
  every id, _ in assignments { is_in_order(band, assignments, id) }
}

// Another club's repeater. Its band plan isn't ours, so it has an output and no channel.
pub data Neighbour is Row { club: Text, callsign: Text, position: Position, output_khz: OutputKhz }

pub type OutputKhz = Int where it >= 28_000

pub fn Neighbour.blocks(self, band: Band, channel: Channel, position: Position) -> Bool {
  claim result == (band.pair(channel) is some(pair) and not is_clear_of(self, band, pair, position))

  pair = band.pair(channel) else return false
  apart_khz = (@output_khz - pair.output_khz).abs()
  if apart_khz >= 2 * band.step_khz { return false }
  @position.is_within(if apart_khz < band.step_khz { co_channel_km } else { adjacent_km }, position)
}

// The harm that loading a table is meant to prevent, with none of the code above.
pub spec fn is_clear_of(neighbour: Neighbour, band: Band, pair: Pair, site: Position) -> Bool {
  steps_apart = (neighbour.output_khz - pair.output_khz).abs() / band.step_khz
  (steps_apart != 0 or are_farther_than(120, neighbour.position, site))
    and (steps_apart != 1 or are_farther_than(40, neighbour.position, site))
}

// The lowest and the highest output with which a neighbour can block any of the band's channels.
pub fn outputs_near(band: Band) -> (Int, Int) {
  last_output_khz = band.first_output_khz + (band.channels - 1) * band.step_khz
  (band.first_output_khz - 2 * band.step_khz + 1, last_output_khz + 2 * band.step_khz - 1)
}

// This is why ledger.neighbours_near can leave the others out.
pub proof fn a_blocker_is_near(neighbour: Neighbour, band: Band, channel: Channel, site: Position) {
  require neighbour.blocks(band, channel, site)
  claim outputs_near(band).0 <= neighbour.output_khz <= outputs_near(band).1
  claim (neighbour.position.x_cm - site.x_cm).abs() <= co_channel_km * geography.cm_per_km
  claim (neighbour.position.y_cm - site.y_cm).abs() <= co_channel_km * geography.cm_per_km
  claim (neighbour.position.z_cm - site.z_cm).abs() <= co_channel_km * geography.cm_per_km
}

pub fn fits_neighbours(
  band: Band,
  neighbours: [Neighbour],
  channel: Channel,
  position: Position,
) -> Bool {
  neighbours.all(neighbour => not neighbour.blocks(band, channel, position))
}

// The ids of the assignments that these neighbours block on the pairs that they hold.
pub fn conflicts(band: Band, assignments: Assignments, neighbours: [Neighbour]) -> Set<Int> {
  claim every id: Int {
    result.has(id) == (assignments.get(id) is some(own) and is_in_conflict(own, band, neighbours))
  }

  // Going by channel saves comparing each assignment with a whole table.
  var found = Set<Int>()
  for channel in 1..band.channels + 1 {
    invariant every id: Int {
      found.has(id)
        == (assignments.get(id) is some(own)
          and own.pair.channel < channel
          and is_in_conflict(own, band, neighbours))
    }

    found.add_all(conflicts_on(channel, band, assignments, neighbours))
  }

  found
}

fn conflicts_on(
  channel: Channel,
  band: Band,
  assignments: Assignments,
  neighbours: [Neighbour],
) -> Set<Int> {
  claim every id: Int {
    result.has(id)
      == (assignments.get(id) is some(own)
        and own.pair.channel == channel
        and is_in_conflict(own, band, neighbours))
  }

  pair = band.pair(channel) else return Set()
  near = neighbours.filter(other => (other.output_khz - pair.output_khz).abs() < 2 * band.step_khz)
  var found = Set<Int>()
  for id, own in assignments {
    if own.pair.channel != channel or not own.holds_pair() { continue }
    if not fits_neighbours(band, near, channel, own.position) { found.add(id) }
  }

  found
}

spec fn is_in_conflict(own: Assignment, band: Band, neighbours: [Neighbour]) -> Bool {
  own.state != :lapsed
    and any neighbour in neighbours { neighbour.blocks(band, own.pair.channel, own.position) }
}

// The pair that the service proposes. That's the one that the application already holds, or else
// its preferred one, or else the lowest that fits. It's none only if no channel fits.
pub fn suggest(
  band: Band,
  assignments: Assignments,
  neighbours: [Neighbour],
  candidate: Candidate,
) -> Pair? {
  claim if result is some(pair) {
    band.pair(pair.channel) == pair
      and is_open(pair.channel, band, assignments, neighbours, candidate)
  }

  claim if result is none {
    every channel in 1..=band.channels {
      not is_open(channel, band, assignments, neighbours, candidate)
    }
  }

  // It's the held channel if that fits, or else the preferred one, or else the lowest.
  claim if result is some(pair) {
    is_first_choice(pair.channel, band, assignments, neighbours, candidate)
  }

  for wanted in [assignments.get(candidate.id)?.pair.channel, candidate.preferred_channel] {
    if wanted is some(channel)
        and free_pair(band, assignments, neighbours, candidate, channel) is some(pair) {
      return pair
    }
  }

  for channel in 1..=band.channels {
    if free_pair(band, assignments, neighbours, candidate, channel) is some(pair) { return pair }
  }

  none
}

spec fn is_first_choice(
  chosen: Int,
  band: Band,
  assignments: Assignments,
  neighbours: [Neighbour],
  candidate: Candidate,
) -> Bool {
  if assignments.get(candidate.id) is some(own)
      and is_open(own.pair.channel, band, assignments, neighbours, candidate) {
    chosen == own.pair.channel
  } else if candidate.preferred_channel is some(preferred)
      and is_open(preferred, band, assignments, neighbours, candidate) {
    chosen == preferred
  } else {
    every lower in 1..chosen { not is_open(lower, band, assignments, neighbours, candidate) }
  }
}

pub spec fn is_open(
  channel: Int,
  band: Band,
  assignments: Assignments,
  neighbours: [Neighbour],
  candidate: Candidate,
) -> Bool {
  1 <= channel <= band.channels
    and fits(assignments, candidate.id, channel, candidate.position)
    and fits_neighbours(band, neighbours, channel, candidate.position)
}

pub fn free_pair(
  band: Band,
  assignments: Assignments,
  neighbours: [Neighbour],
  candidate: Candidate,
  channel: Int,
) -> Pair? {
  pair = try band.pair(channel)
  is_free = fits(assignments, candidate.id, pair.channel, candidate.position)
    and fits_neighbours(band, neighbours, pair.channel, candidate.position)
  if is_free { pair } else { none }
}

// A repeater that's in the way, as it was when it was checked. Rejections store these. The distance
// is only for coordinators, so an applicant is sent an applications.ShownBlocker.
pub data Blocker {
  id: Int? = none,     // Ours has an id and a channel.
  club: Text? = none,  // A neighbour's has this instead.
  callsign: Text,
  channel: Int? = none,
  output_khz: Int,
  distance_km: RoundedKm,
}

pub Blocker is Json { is_saved = true }

// The repeaters that keep the candidate off any of the channels from `first` to `last`.
pub fn blockers(
  band: Band,
  assignments: Assignments,
  neighbours: [Neighbour],
  candidate: Candidate,
  first: Channel,
  last: Channel,
) -> List<Blocker> {
  claim are_the_blockers(result, band, assignments, neighbours, candidate, first, last)

  site = candidate.position
  theirs = neighbours.filter(neighbour => neighbour.blocks_any(band, first, last, site))
  our_blockers(assignments, candidate, first, last) + theirs.map(neighbour => Blocker {
    club: neighbour.club,
    callsign: neighbour.callsign,
    output_khz: neighbour.output_khz,
    distance_km: neighbour.position.km_to(site),
  })
}

pub fn our_blockers(
  assignments: Assignments,
  candidate: Candidate,
  first: Channel,
  last: Channel,
) -> List<Blocker> {
  claim are_our_blockers(result, assignments, candidate, first, last)

  var found = List<Blocker>()
  for id, other in assignments {
    invariant every blocker in found { blocker.id is some(found_id) and not _rest.has(found_id) }
    invariant every i in 0..found.size {
      every j in 0..i { found[i].id != found[j].id }
    }

    // None that's in the way has been passed over.
    invariant every done_id, done in assignments {
      if not _rest.has(done_id)
          and done_id != candidate.id
          and done.blocks_any(first, last, candidate.position) {
        found.any(blocker => blocker.id == done_id)
      }
    }

    if id == candidate.id or not other.blocks_any(first, last, candidate.position) { continue }
    found.push(Blocker {
      id,
      callsign: other.callsign,
      channel: other.pair.channel,
      output_khz: other.pair.output_khz,
      distance_km: other.position.km_to(candidate.position),
    })
  }

  found
}

// The neighbours' repeaters that block the channel which the candidate holds.
pub fn clashes(
  band: Band,
  neighbours: [Neighbour],
  candidate: Candidate,
  held: Channel,
) -> List<Blocker> {
  claim are_the_blockers(result, band, Assignments(), neighbours, candidate, held, held)

  blockers(band, Assignments(), neighbours, candidate, held, held)
}

pub proof fn a_clash_is_a_conflict(
  band: Band,
  assignments: Assignments,
  neighbours: [Neighbour],
  candidate: Candidate,
) {
  claim if assignments.get(candidate.id) is some(own)
      and own.state != :lapsed
      and own.position == candidate.position {
    clashes(band, neighbours, candidate, own.pair.channel).is_empty()
      == not conflicts(band, assignments, neighbours).has(candidate.id)
  }
}

// Whether the list has each repeater that's in the way just once, and has no others. Ours come
// first, and then the neighbours' in the order that they're given in.
pub spec fn are_the_blockers(
  listed: [Blocker],
  band: Band,
  assignments: Assignments,
  neighbours: [Neighbour],
  candidate: Candidate,
  first: Channel,
  last: Channel,
) -> Bool {
  theirs =
    neighbours.filter(neighbour => neighbour.blocks_any(band, first, last, candidate.position))
  ours = listed.size - theirs.size
  ours >= 0
    and are_our_blockers(listed[..ours], assignments, candidate, first, last)
    and every i, neighbour in theirs {
      describes_neighbour(listed[ours + i], neighbour, candidate.position)
    }
}

pub spec fn are_our_blockers(
  listed: [Blocker],
  assignments: Assignments,
  candidate: Candidate,
  first: Channel,
  last: Channel,
) -> Bool {
  (every blocker in listed {
    blocker.id is some(id)
      and id != candidate.id
      and assignments.get(id) is some(other)
      and other.blocks_any(first, last, candidate.position)
      and describes(blocker, other, candidate.position)
  })
    and (every id, other in assignments {
      if id != candidate.id and other.blocks_any(first, last, candidate.position) {
        listed.any(blocker => blocker.id == id)
      }
    })
    and every i in 0..listed.size {
      every j in 0..i { listed[i].id != listed[j].id }
    }
}

// This is all that a blocker says of someone else's repeater. The pattern has every field, so
// a new one won't compile until it's listed here.
spec fn describes(blocker: Blocker, other: Assignment, site: Position) -> Bool {
  Blocker { id: _, club, callsign, channel, output_khz, distance_km } = blocker
  club is none
    and callsign == other.callsign
    and channel == other.pair.channel
    and output_khz == other.pair.output_khz
    and geography.is_rounded_distance(distance_km, other.position, site)
}

spec fn describes_neighbour(blocker: Blocker, other: Neighbour, site: Position) -> Bool {
  Blocker { id, club, callsign, channel, output_khz, distance_km } = blocker
  id is none
    and club == other.club
    and callsign == other.callsign
    and channel is none
    and output_khz == other.output_khz
    and geography.is_rounded_distance(distance_km, other.position, site)
}

pub fn Assignment.blocks_any(self, first: Channel, last: Channel, position: Position) -> Bool {
  // The code and are_the_blockers both call this, so a slip here wouldn't show in their claims.
  claim result != every channel in first..=last { not @blocks(channel, position) }

  any channel in first..=last { @blocks(channel, position) }
}

pub fn Neighbour.blocks_any(
  self,
  band: Band,
  first: Channel,
  last: Channel,
  position: Position,
) -> Bool {
  claim result != every channel in first..=last { not @blocks(band, channel, position) }

  any channel in first..=last { @blocks(band, channel, position) }
}

// The rule in SPEC.md's own terms, with none of the code above.
spec fn are_farther_than(km: Int, a: Position, b: Position) -> Bool {
  (x, y, z) = (a.x_cm - b.x_cm, a.y_cm - b.y_cm, a.z_cm - b.z_cm)
  x * x + y * y + z * z > (km * 100_000) * (km * 100_000)
}

pub proof fn nobody_interferes(band: Band, assignments: Assignments, id: Int, other_id: Int) {
  require is_coordinated(band, assignments), id != other_id

  claim if assignments.get(id) is some(a) {
    a.pair.input_khz == a.pair.output_khz + band.offset_khz
  }

  claim if assignments.get(id) is some(a)
      and assignments.get(other_id) is some(b)
      and a.state != :lapsed
      and b.state != :lapsed {
    apart_khz = (a.pair.output_khz - b.pair.output_khz).abs()
    (apart_khz != 0 or are_farther_than(120, a.position, b.position))
      and (apart_khz > band.step_khz or are_farther_than(40, a.position, b.position))
  }
}
