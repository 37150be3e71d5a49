// The spacing rules: which of a band's assignments, and which of the neighbouring clubs' repeaters,
// keep a site off a channel.

import sql { Row }
import ./band_plan { Band, Channel, Channels, Pair }
import ./geography { Position }

// The database's rules have these too, so changing one needs a migration.
pub const co_channel_km = 120
pub const adjacent_km = 40

// A pending assignment has been proposed and not yet approved. A lapsed one is only a record.
pub type State = pending | active | lapsed
pub State is Row

pub data Assignment is Row {
  callsign: Text,
  position: Position,
  pair: Pair,
  state: State,
  expires_at: Moment?,  // none while it's pending
}

// One band's assignments, by the id of the application that each is for.
pub type Assignments = Map<Int, Assignment>

pub fn Assignment.holds_pair(self) -> Bool { @state is :pending | :active }

pub fn Assignment.blocks(self, channel: Channel, position: Position) -> Bool {
  // It blocks a channel exactly where SPEC.md's rule calls for it.
  claim result
    == (@state != :lapsed
      and (@pair.channel - channel).abs() <= 1
      and not are_farther_than(
        if @pair.channel == channel { 120 } else { 40 },
        @position,
        position,
      ))

  @holds_pair() and match @pair.channel - channel {
    0 => @position.is_within(co_channel_km, position)
    -1 | 1 => @position.is_within(adjacent_km, position)
    else => false
  }
}

// An application's own assignment is never in its way.
pub fn fits(assignments: Assignments, id: Int, channel: Channel, position: Position) -> Bool {
  every other_id, other in assignments { other_id == id or not other.blocks(channel, position) }
}

// Whether an application's assignment, if it has one, is a pair of the band plan that nothing
// blocks.
pub fn is_in_order(band: Band, assignments: Assignments, id: Int) -> Bool {
  own = assignments.get(id) else return true
  band.pair(own.pair.channel) == own.pair
    and (not own.holds_pair() or fits(assignments, id, own.pair.channel, own.position))
}

pub fn is_coordinated(band: Band, assignments: Assignments) -> Bool {
  every id, _ in assignments { is_in_order(band, assignments, id) }
}

// Another club's repeater. Its band plan isn't ours, so it has an output and no channel.
pub data Neighbour is Row { club: Text, callsign: Text, position: Position, output_khz: OutputKhz }

pub type OutputKhz = Int where it >= 28_000

pub fn Neighbour.blocks(self, band: Band, channel: Channel, position: Position) -> Bool {
  claim result == (band.pair(channel) is some(pair) and not is_clear_of(self, band, pair, position))

  pair = band.pair(channel) else return false
  apart_khz = (@output_khz - pair.output_khz).abs()
  if apart_khz >= 2 * band.step_khz { return false }
  @position.is_within(if apart_khz < band.step_khz { co_channel_km } else { adjacent_km }, position)
}

// The harm that loading a table is meant to prevent, with none of the code above.
pub spec fn is_clear_of(neighbour: Neighbour, band: Band, pair: Pair, site: Position) -> Bool {
  steps_apart = (neighbour.output_khz - pair.output_khz).abs() / band.step_khz
  (steps_apart != 0 or are_farther_than(120, neighbour.position, site))
    and (steps_apart != 1 or are_farther_than(40, neighbour.position, site))
}

// The lowest and the highest output with which a neighbour can block any of the band's channels.
pub fn outputs_near(band: Band) -> (Int, Int) {
  last_output_khz = band.first_output_khz + (band.channels - 1) * band.step_khz
  (band.first_output_khz - 2 * band.step_khz + 1, last_output_khz + 2 * band.step_khz - 1)
}

// This is why ledger.neighbours_near can leave the others out.
pub proof fn a_blocker_is_near(neighbour: Neighbour, band: Band, channel: Channel, site: Position) {
  require neighbour.blocks(band, channel, site)
  claim outputs_near(band).0 <= neighbour.output_khz <= outputs_near(band).1
  claim (neighbour.position.x_cm - site.x_cm).abs() <= co_channel_km * geography.cm_per_km
  claim (neighbour.position.y_cm - site.y_cm).abs() <= co_channel_km * geography.cm_per_km
  claim (neighbour.position.z_cm - site.z_cm).abs() <= co_channel_km * geography.cm_per_km
}

pub fn fits_neighbours(
  band: Band,
  neighbours: [Neighbour],
  channel: Channel,
  position: Position,
) -> Bool {
  neighbours.all(neighbour => not neighbour.blocks(band, channel, position))
}

pub fn Assignment.blocks_any(self, channels: Channels, position: Position) -> Bool {
  // The lists of blockers and their claims both call this, so a slip here wouldn't show there.
  claim result != every channel: Channel {
    if channels.has(channel) { not @blocks(channel, position) }
  }

  match channels {
    :only(channel) => @blocks(channel, position)
    :all_of(band) => any channel in 1..=band.channels { @blocks(channel, position) }
  }
}

pub fn Neighbour.blocks_any(self, band: Band, channels: Channels, position: Position) -> Bool {
  claim result != every channel: Channel {
    if channels.has(channel) { not @blocks(band, channel, position) }
  }

  match channels {
    :only(channel) => @blocks(band, channel, position)
    :all_of(whole) => any channel in 1..=whole.channels { @blocks(band, channel, position) }
  }
}

// The rule in SPEC.md's own terms, with none of the code above.
spec fn are_farther_than(km: Int, a: Position, b: Position) -> Bool {
  (x, y, z) = (a.x_cm - b.x_cm, a.y_cm - b.y_cm, a.z_cm - b.z_cm)
  x * x + y * y + z * z > (km * 100_000) * (km * 100_000)
}

pub proof fn nobody_interferes(band: Band, assignments: Assignments, id: Int, other_id: Int) {
  require is_coordinated(band, assignments), id != other_id

  claim if assignments.get(id) is some(a) {
    a.pair.input_khz == a.pair.output_khz + band.offset_khz
  }

  claim if assignments.get(id) is some(a)
      and assignments.get(other_id) is some(b)
      and a.state != :lapsed
      and b.state != :lapsed {
    apart_khz = (a.pair.output_khz - b.pair.output_khz).abs()
    (apart_khz != 0 or are_farther_than(120, a.position, b.position))
      and (apart_khz > band.step_khz or are_farther_than(40, a.position, b.position))
  }
}
