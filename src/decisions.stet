// What can happen to an application. These are plain functions on plain values, and ledger.stet
// saves what they do.

import error
import ./band_plan { Band, Pair }
import ./spacing { Assignment, Assignments, Blocker, Candidate, State }

// How long an approval lasts.
const term = 24h * 365

// Where an action names no channel, it's for the suggested one.
pub type Action = propose(Int?) | approve(Int?)

// A proposal or an approval that can't fit.
pub data Blocked { blockers: List<Blocker> }

// All that a decision on one application may change.
pub data Docket { assignments: Assignments = Map() }

pub fn Docket.apply(edit self, band: Band, candidate: Candidate, action: Action, now: Moment) {
  claim if succeeds and spacing.is_coordinated(band, old @assignments) {
    spacing.is_coordinated(band, @assignments)
  }

  // Nobody else's assignment changes.
  claim every id: Int {
    if succeeds and id != candidate.id { @assignments.get(id) == (old @assignments).get(id) }
  }

  claim if fails Blocked { blockers } { not blockers.is_empty() }

  match action {
    :propose(channel) => @assign(band, candidate, channel, :pending, none)
    :approve(channel) => @assign(band, candidate, channel, :active, now + term)
  }
}

fn Docket.require_undecided(self, id: Int) {
  if @assignments.get(id) is some(own) and own.state != :pending {
    fail error.conflict("That application has already been approved.", code: "already_decided")
  }
}

fn Docket.assign(
  edit self,
  band: Band,
  candidate: Candidate,
  channel: Int?,
  state: State,
  expires_at: Moment?,
) {
  @require_undecided(candidate.id)
  pair = choose_pair(band, @assignments, candidate, channel)
  @assignments[candidate.id] = Assignment {
    callsign: candidate.callsign,
    position: candidate.position,
    pair,
    state,
    expires_at,
  }
}

fn choose_pair(band: Band, assignments: Assignments, candidate: Candidate, wanted: Int?) -> Pair {
  channel = wanted else {
    return spacing.suggest(band, assignments, candidate)
      else fail Blocked { blockers: spacing.blockers(assignments, candidate, 1, band.channels) }
  }

  pair = error.check_field("channel", band.pair(channel), "isn't in that band")
  if not spacing.fits(assignments, candidate.id, pair.channel, candidate.position) {
    fail Blocked { blockers: spacing.blockers(assignments, candidate, pair.channel, pair.channel) }
  }

  pair
}
