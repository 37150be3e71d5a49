// The band plan, and the conversions between channel numbers and frequencies. Frequencies are whole
// kilohertz, so nothing is ever rounded.
//
// Stored assignments keep to this plan, and a constraint says so. A band can gain channels at its
// top, but any other change needs a migration for that and for the assignments that it affects.

import json { Json }
import sql { Row }

// Channels are numbered from 1. The offset is added to an output to give its input.
pub table Band | label: Str | first_output_khz: Int | step_khz: Int | channels: Int
    | offset_khz: Int {
  m10   | "10m"   | 29_620    | 20 | 4   | -100
  m6    | "6m"    | 51_620    | 20 | 19  | -500
  m2    | "2m"    | 146_610   | 15 | 25  | -600
  cm125 | "1.25m" | 223_860   | 20 | 57  | -1_600
  cm70  | "70cm"  | 442_000   | 25 | 120 | 5_000
  cm23  | "23cm"  | 1_282_000 | 25 | 240 | -12_000
}

pub Band is FromText {
  misfit = "must be a band in the band plan, such as 2m"
  fn read(text: Str) -> Band? { Band.all.first_where(band => band.label == text) }
}

pub Band is Shown {
  fn text(self) -> Text { @label }
}

// A number that some band has. 23 cm has the most.
pub type Channel = Int where 1 <= it <= 240

// What's being asked for: one channel, or whichever of a band's will do.
pub type Channels = only(Channel) | all_of(Band)

pub spec fn Channels.has(self, channel: Channel) -> Bool {
  match self {
    :only(one) => channel == one
    :all_of(band) => channel <= band.channels
  }
}

// The repeater transmits on the output, and listens on the input.
pub data Pair is Json, Row { channel: Channel, output_khz: Int, input_khz: Int }

pub fn Band.has_channel(self, channel: Int) -> Bool { 1 <= channel <= @channels }

// Returns none if the band has no such channel.
pub fn Band.pair(self, channel: Int) -> Pair? {
  claim (result is not none) == (1 <= channel <= @channels)
  claim if result is some(pair) {
    pair.channel == channel and pair.input_khz == pair.output_khz + @offset_khz
  }

  if not @has_channel(channel) { return none }
  output_khz = @first_output_khz + (channel - 1) * @step_khz
  Pair { channel, output_khz, input_khz: output_khz + @offset_khz }
}

// Returns none unless the frequency is exactly a channel's output.
pub fn Band.channel_at(self, output_khz: Int) -> Int? {
  if output_khz < @first_output_khz { return none }
  above_first = output_khz - @first_output_khz
  channel = above_first / @step_khz + 1
  if above_first % @step_khz != 0 or not @has_channel(channel) { return none }
  channel
}

pub fn Band.pairs(self) -> List<Pair> {
  var pairs = List<Pair>()
  for channel in 1..=@channels { pairs.push(@pair(channel) else panic("it's in the band")) }
  pairs
}

pub proof fn channel_round_trips(band: Band, channel: Int) {
  require 1 <= channel <= band.channels
  claim band.pair(channel) is some(pair) and band.channel_at(pair.output_khz) == channel
}

pub proof fn frequency_round_trips(band: Band, output_khz: Int) {
  claim if band.channel_at(output_khz) is some(channel) {
    band.pair(channel) is some(pair) and pair.output_khz == output_khz
  }
}

// The spacing rules compare only channel numbers, within one band. This is why that's enough: a
// repeater never transmits near another's input, and only neighbouring numbers are neighbouring
// frequencies.
pub proof fn pairs_keep_clear(band: Band, channel: Int, other_band: Band, other_channel: Int) {
  claim if band.pair(channel) is some(pair) and other_band.pair(other_channel) is some(other) {
    (pair.output_khz - other.input_khz).abs() > band.step_khz
  }

  claim if band.pair(channel) is some(pair) and other_band.pair(other_channel) is some(other) {
    ((pair.output_khz - other.output_khz).abs() <= band.step_khz)
      == (band == other_band and (channel - other_channel).abs() <= 1)
  }
}

expect Band.m2.pair(23) == Pair { channel: 23, output_khz: 146_940, input_khz: 146_340 }
expect Band.cm70.pair(120) == Pair { channel: 120, output_khz: 444_975, input_khz: 449_975 }
expect Band.m2.pair(0) is none and Band.m2.pair(26) is none
expect Band.m2.channel_at(146_941) is none and Band.m2.channel_at(146_985) is none

test "every band's label reads back" {
  band = each(Band.all)
  expect Band.read("{band}") == band
}

test "every pair is inside its amateur band" {
  (band, low, high) = each(
    (Band.m10, 28_000, 29_700),
    (Band.m6, 50_000, 54_000),
    (Band.m2, 144_000, 148_000),
    (Band.cm125, 222_000, 225_000),
    (Band.cm70, 420_000, 450_000),
    (Band.cm23, 1_240_000, 1_300_000),
  )
  expect band.pairs().all(pair => low < pair.output_khz < high and low < pair.input_khz < high)
}
