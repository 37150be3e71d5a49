// The spacing rules: which of a band's assignments keep a site off a channel.

import json { Json }
import sql { Row }
import ./band_plan { Band, Channel, Pair }
import ./geography { Position, RoundedKm }

// The database's rules have these too, so changing one needs a migration.
pub const co_channel_km = 120
pub const adjacent_km = 40

// A pending assignment has been proposed and not yet approved. A lapsed one is only a record.
pub type State = pending | active | lapsed
pub State is Row

pub data Assignment is Row {
  callsign: Text,
  position: Position,
  pair: Pair,
  state: State,
  expires_at: Moment?,  // none while it's pending
}

// One band's assignments, by the id of the application that each is for.
pub type Assignments = Map<Int, Assignment>

// What the rules need of an application.
pub data Candidate { id: Int, callsign: Text, position: Position, preferred_channel: Int? }

pub fn Assignment.holds_pair(self) -> Bool { @state is :pending | :active }

pub fn Assignment.blocks(self, channel: Channel, position: Position) -> Bool {
  // It blocks a channel exactly where SPEC.md's rule calls for it.
  claim result
    == (@state != :lapsed
      and (@pair.channel - channel).abs() <= 1
      and not are_farther_than(
        if @pair.channel == channel { 120 } else { 40 },
        @position,
        position,
      ))

  @holds_pair() and match @pair.channel - channel {
    0 => @position.is_within(co_channel_km, position)
    -1 | 1 => @position.is_within(adjacent_km, position)
    else => false
  }
}

// An application's own assignment is never in its way.
pub fn fits(assignments: Assignments, id: Int, channel: Channel, position: Position) -> Bool {
  every other_id, other in assignments { other_id == id or not other.blocks(channel, position) }
}

// Whether an application's assignment, if it has one, is a pair of the band plan that nothing
// blocks.
pub fn is_in_order(band: Band, assignments: Assignments, id: Int) -> Bool {
  own = assignments.get(id) else return true
  band.pair(own.pair.channel) == own.pair
    and (not own.holds_pair() or fits(assignments, id, own.pair.channel, own.position))
}

pub fn is_coordinated(band: Band, assignments: Assignments) -> Bool {
  every id, _ in assignments { is_in_order(band, assignments, id) }
}

// The pair that the service proposes. That's the one that the application already holds, or else
// its preferred one, or else the lowest that fits. It's none only if no channel fits.
pub fn suggest(band: Band, assignments: Assignments, candidate: Candidate) -> Pair? {
  claim if result is some(pair) {
    band.pair(pair.channel) == pair
      and fits(assignments, candidate.id, pair.channel, candidate.position)
  }

  claim if result is none {
    every channel in 1..=band.channels {
      not fits(assignments, candidate.id, channel, candidate.position)
    }
  }

  // It's the held channel if that fits, or else the preferred one, or else the lowest.
  claim if result is some(pair) { is_first_choice(pair.channel, band, assignments, candidate) }

  for wanted in [assignments.get(candidate.id)?.pair.channel, candidate.preferred_channel] {
    if wanted is some(channel) and free_pair(band, assignments, candidate, channel) is some(pair) {
      return pair
    }
  }

  for channel in 1..=band.channels {
    if free_pair(band, assignments, candidate, channel) is some(pair) { return pair }
  }

  none
}

spec fn is_first_choice(
  chosen: Int,
  band: Band,
  assignments: Assignments,
  candidate: Candidate,
) -> Bool {
  if assignments.get(candidate.id) is some(own)
      and is_open(own.pair.channel, band, assignments, candidate) {
    chosen == own.pair.channel
  } else if candidate.preferred_channel is some(preferred)
      and is_open(preferred, band, assignments, candidate) {
    chosen == preferred
  } else {
    every lower in 1..chosen { not is_open(lower, band, assignments, candidate) }
  }
}

spec fn is_open(channel: Int, band: Band, assignments: Assignments, candidate: Candidate) -> Bool {
  1 <= channel <= band.channels and fits(assignments, candidate.id, channel, candidate.position)
}

fn free_pair(band: Band, assignments: Assignments, candidate: Candidate, channel: Int) -> Pair? {
  pair = try band.pair(channel)
  if fits(assignments, candidate.id, pair.channel, candidate.position) { pair } else { none }
}

// A repeater that's in the way, as it was when it was checked. Rejections store these. The distance
// is only for coordinators, so an applicant is sent an applications.ShownBlocker.
pub data Blocker { id: Int, callsign: Text, channel: Int, output_khz: Int, distance_km: RoundedKm }
pub Blocker is Json { is_saved = true }

// The repeaters that keep the candidate off any of the channels from `first` to `last`.
pub fn blockers(
  assignments: Assignments,
  candidate: Candidate,
  first: Channel,
  last: Channel,
) -> List<Blocker> {
  claim are_the_blockers(result, assignments, candidate, first, last)

  var found = List<Blocker>()
  for id, other in assignments {
    invariant every blocker in found { not _rest.has(blocker.id) }
    invariant every i in 0..found.size {
      every j in 0..i { found[i].id != found[j].id }
    }

    invariant every done_id, done in assignments {
      if not _rest.has(done_id)
          and done_id != candidate.id
          and done.blocks_any(first, last, candidate.position) {
        found.any(blocker => blocker.id == done_id)
      }
    }

    if id == candidate.id or not other.blocks_any(first, last, candidate.position) { continue }
    found.push(Blocker {
      id,
      callsign: other.callsign,
      channel: other.pair.channel,
      output_khz: other.pair.output_khz,
      distance_km: other.position.km_to(candidate.position),
    })
  }

  found
}

// Whether the list has each repeater that's in the way just once, and has no others.
pub spec fn are_the_blockers(
  listed: [Blocker],
  assignments: Assignments,
  candidate: Candidate,
  first: Channel,
  last: Channel,
) -> Bool {
  (every blocker in listed {
    blocker.id != candidate.id
      and assignments.get(blocker.id) is some(other)
      and other.blocks_any(first, last, candidate.position)
      and describes(blocker, other, candidate.position)
  })
    and (every id, other in assignments {
      if id != candidate.id and other.blocks_any(first, last, candidate.position) {
        listed.any(blocker => blocker.id == id)
      }
    })
    and every i in 0..listed.size {
      every j in 0..i { listed[i].id != listed[j].id }
    }
}

// This is all that a blocker says of someone else's repeater. The pattern has every field, so
// a new one won't compile until it's listed here.
spec fn describes(blocker: Blocker, other: Assignment, site: Position) -> Bool {
  Blocker { id: _, callsign, channel, output_khz, distance_km } = blocker
  callsign == other.callsign
    and channel == other.pair.channel
    and output_khz == other.pair.output_khz
    and geography.is_rounded_distance(distance_km, other.position, site)
}

pub fn Assignment.blocks_any(self, first: Channel, last: Channel, position: Position) -> Bool {
  // The code and are_the_blockers both call this, so a slip here wouldn't show in their claims.
  claim result != every channel in first..=last { not @blocks(channel, position) }

  any channel in first..=last { @blocks(channel, position) }
}

// The rule in SPEC.md's own terms, with none of the code above.
spec fn are_farther_than(km: Int, a: Position, b: Position) -> Bool {
  (x, y, z) = (a.x_cm - b.x_cm, a.y_cm - b.y_cm, a.z_cm - b.z_cm)
  x * x + y * y + z * z > (km * 100_000) * (km * 100_000)
}

pub proof fn nobody_interferes(band: Band, assignments: Assignments, id: Int, other_id: Int) {
  require is_coordinated(band, assignments), id != other_id

  claim if assignments.get(id) is some(a) {
    a.pair.input_khz == a.pair.output_khz + band.offset_khz
  }

  claim if assignments.get(id) is some(a)
      and assignments.get(other_id) is some(b)
      and a.state != :lapsed
      and b.state != :lapsed {
    apart_khz = (a.pair.output_khz - b.pair.output_khz).abs()
    (apart_khz != 0 or are_farther_than(120, a.position, b.position))
      and (apart_khz > band.step_khz or are_farther_than(40, a.position, b.position))
  }
}
