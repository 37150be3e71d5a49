// Lists the repeaters that keep an application off a channel.
import format
import json { Json }
import ./band_plan { Channels }
import ./geography { Position, RoundedKm }
import ./siting { Candidate, Siting }
import ./spacing { Assignment, Assignments, Neighbour }

// A repeater that's in the way, as it was when it was checked. Rejections store these.
pub data Blocker {
  whose: Whose,
  callsign: Text,
  output_khz: Int,
  distance_km: RoundedKm?,  // none once it's been redacted for an applicant
}

// A neighbour's band plan isn't ours, so its repeater has no channel.
pub type Whose = ours(id: Int, channel: Int) | theirs(club: Text)

// ## Listing them

// The repeaters that keep the application off any of these channels.
pub fn all_blockers(siting: Siting, assignments: Assignments, channels: Channels) -> List<Blocker> {
  claim are_the_blockers(result, siting, assignments, channels)

  our_blockers(siting.candidate, assignments, channels) + their_blockers(siting, channels)
}

pub fn their_blockers(siting: Siting, channels: Channels) -> List<Blocker> {
  claim are_their_blockers(result, siting, channels)

  site = siting.candidate.position
  theirs = siting.neighbours.filter(neighbour => neighbour.blocks_any(siting.band, channels, site))
  theirs.map(neighbour => Blocker {
    whose: :theirs(club: neighbour.club),
    callsign: neighbour.callsign,
    output_khz: neighbour.output_khz,
    distance_km: neighbour.position.km_to(site),
  })
}

pub fn our_blockers(
  candidate: Candidate,
  assignments: Assignments,
  channels: Channels,
) -> List<Blocker> {
  claim are_our_blockers(result, candidate, assignments, channels)
  claim if channels is :only(channel) and result.is_empty() {
    spacing.fits(assignments, candidate.id, channel, candidate.position)
  }

  var found = List<Blocker>()
  for id, other in assignments {
    invariant every blocker in found {
      blocker.our_id() is some(found_id) and not _rest.has(found_id)
    }

    // None that's in the way has been passed over.
    invariant every done_id, done in assignments {
      if not _rest.has(done_id)
          and done_id != candidate.id
          and done.blocks_any(channels, candidate.position) {
        found.any(blocker => blocker.our_id() == done_id)
      }
    }

    if id == candidate.id or not other.blocks_any(channels, candidate.position) { continue }
    found.push(Blocker {
      whose: :ours(id: id, channel: other.pair.channel),
      callsign: other.callsign,
      output_khz: other.pair.output_khz,
      distance_km: other.position.km_to(candidate.position),
    })
  }

  found
}

// ## What a list has to say

// Whether the list has each repeater that's in the way just once, and has no others. Ours come
// first, and then the neighbours' in the order that they're given in.
pub spec fn are_the_blockers(
  listed: [Blocker],
  siting: Siting,
  assignments: Assignments,
  channels: Channels,
) -> Bool {
  ours = listed.size - neighbours_in_the_way(siting, channels).size
  ours >= 0
    and are_our_blockers(listed[..ours], siting.candidate, assignments, channels)
    and are_their_blockers(listed[ours..], siting, channels)
}

pub spec fn are_their_blockers(listed: [Blocker], siting: Siting, channels: Channels) -> Bool {
  theirs = neighbours_in_the_way(siting, channels)
  listed.size == theirs.size and every i, neighbour in theirs {
    describes_neighbour(listed[i], neighbour, siting.candidate.position)
  }
}

spec fn neighbours_in_the_way(siting: Siting, channels: Channels) -> [Neighbour] {
  site = siting.candidate.position
  siting.neighbours.filter(neighbour => neighbour.blocks_any(siting.band, channels, site))
}

pub spec fn are_our_blockers(
  listed: [Blocker],
  candidate: Candidate,
  assignments: Assignments,
  channels: Channels,
) -> Bool {
  (every blocker in listed {
    blocker.our_id() is some(id)
      and id != candidate.id
      and assignments.get(id) is some(other)
      and other.blocks_any(channels, candidate.position)
      and describes(blocker, other, candidate.position)
  })
    and (every id, other in assignments {
      if id != candidate.id and other.blocks_any(channels, candidate.position) {
        listed.any(blocker => blocker.our_id() == id)
      }
    })
    and every i in 0..listed.size {
      every j in 0..i { listed[i].our_id() != listed[j].our_id() }
    }
}

spec fn Blocker.our_id(self) -> Int? {
  if @whose is :ours(id, _) { id } else { none }
}

// This is all that a blocker says of someone else's repeater. The patterns have every field, so
// a new one won't compile until it's listed here.
spec fn describes(blocker: Blocker, other: Assignment, site: Position) -> Bool {
  blocker is Blocker { whose: :ours(_, channel), callsign, output_khz, distance_km: some(km) }
    and callsign == other.callsign
    and channel == other.pair.channel
    and output_khz == other.pair.output_khz
    and geography.is_rounded_distance(km, other.position, site)
}

spec fn describes_neighbour(blocker: Blocker, other: Neighbour, site: Position) -> Bool {
  blocker is Blocker { whose: :theirs(club), callsign, output_khz, distance_km: some(km) }
    and club == other.club
    and callsign == other.callsign
    and output_khz == other.output_khz
    and geography.is_rounded_distance(km, other.position, site)
}

// ## In JSON

// Replies and saved rejections have one flat object for either kind, with no tag. A variant can't
// be read from that, so a blocker goes by way of this. Old rejections have to stay readable.
data Flattened is Json {
  id: Int? = none,
  club: Text? = none,
  callsign: Text,
  channel: Int? = none,
  output_khz: Int,
  distance_km: RoundedKm?,
}

pub Blocker is Json {
  is_saved = true

  fn put_to(self, edit out: json.Out, depth: format.Levels) {
    flatten(self).put_to(edit out, depth)
  }

  fn get_from<I: format.Reader of json.In>(edit input: I, depth: format.Levels) -> Blocker? {
    input.read_or_unfit(
      unflatten(try Flattened.get_from(edit input, depth)),
      "needs a club, or an id and a channel",
    )
  }
}

fn flatten(blocker: Blocker) -> Flattened {
  // It says all that the blocker does, and no more.
  claim unflatten(result) == blocker
  claim result is Flattened { id, club, callsign: _, channel, output_khz: _, distance_km: _ }
    and if club is not none { id is none and channel is none }

  Blocker { whose, callsign, output_khz, distance_km } = blocker
  match whose {
    :ours(id, channel) => Flattened { id, callsign, channel, output_khz, distance_km }
    :theirs(club) => Flattened { club, callsign, output_khz, distance_km }
  }
}

fn unflatten(take flat: Flattened) -> Blocker? {
  Flattened { id, club, callsign, channel, output_khz, distance_km } = take flat
  whose: Whose = match take club {
    some(name) => :theirs(club: name)
    none => :ours(id: try id, channel: try channel)
  }

  Blocker { whose, callsign, output_khz, distance_km }
}
