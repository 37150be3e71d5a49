// What can happen to an application. These are plain functions on plain values, and ledger.stet
// saves what they do.

import error
import json
import sql { Row }
import ./band_plan { Band, Channel, Pair }
import ./blockers { Blocker, all_blockers, are_our_blockers, are_the_blockers, our_blockers }
import ./corrections { Correction, Details }
import ./geography
import ./siting { Candidate, Siting }
import ./spacing { Assignment, Assignments, State }

// How long an approval or a renewal lasts.
const term = 24h * 365

// Where an action names no channel, it's for the suggested one. But such an approval of a pending
// application is for the channel that it holds, even if that has since been blocked.
pub type Action = propose(Int?) | approve(Int?) | reject | renew | withdraw | correct(Correction)

// A proposal, an approval or a correction that can't fit.
pub data Blocked { blockers: List<Blocker> }

// How an application ended without an assignment.
pub type Outcome = rejected | withdrawn
pub Outcome is Row

// Who last proposed, approved or rejected an application, who last corrected it, who withdrew it,
// and when. Each is none until that happens, and for what happened before these were kept.
pub data Signatures is Row {
  decided_by: Text? = none,
  decided_at: Moment? = none,
  corrected_by: Text? = none,
  corrected_at: Moment? = none,
  withdrawn_by: Text? = none,
  withdrawn_at: Moment? = none,
}

fn Signatures.sign(edit self, action: Action, by: Str, now: Moment) {
  match action {
    :propose(_) | :approve(_) | :reject => self = Signatures {
      ..self,
      decided_by: by,
      decided_at: now,
    }
    :correct(_) => self = Signatures { ..self, corrected_by: by, corrected_at: now }
    :withdraw => self = Signatures { ..self, withdrawn_by: by, withdrawn_at: now }
    :renew => {}
  }
}

// What an action may change of the application's own row. The outcome is none for one that's
// queued, or has an assignment.
pub data Ruling is Row {
  outcome: Outcome? = none,
  blockers: json.AsText<List<Blocker>> = json.AsText([]),
  details: Details = Details {},
  signatures: Signatures = Signatures {},
}

pub fn Ruling.named(self) -> [Blocker] { @blockers.value }

// All that a decision on one application may change: its ruling, and its band's assignments.
pub data Docket { ruling: Ruling = Ruling {}, assignments: Assignments = Map() }

// `by` is the name of whoever is acting.
pub fn Docket.apply(edit self, siting: Siting, action: Action, by: Str, now: Moment) {
  spec band = siting.band
  spec candidate = siting.candidate
  spec neighbours = siting.neighbours

  // spacing.nobody_interferes says what this means for any two repeaters.
  claim if succeeds and spacing.is_coordinated(band, old @assignments) {
    spacing.is_coordinated(band, @assignments)
  }

  // No proposal or approval gives a pair that would interfere with a neighbour's repeater.
  claim if succeeds and action is :propose(_) | :approve(_) {
    @assignments.get(candidate.id) is some(own) and every neighbour in neighbours {
      spacing.is_clear_of(neighbour, band, own.pair, own.position)
    }
  }

  // Nobody else's assignment changes, except that it lapses once its time has come.
  claim every id: Int {
    if (succeeds or fails Blocked { .. }) and id != candidate.id {
      @assignments.get(id) == (old @assignments).get(id).map(other => as_of(other, now))
    }
  }

  // Unless it's withdrawn, an approved assignment never changes its pair or loses time that it was
  // given. Only a correction moves its site.
  claim if succeeds
      and action != :withdraw
      and (old @assignments).get(candidate.id) is some(before)
      and before.state == :active {
    @assignments.get(candidate.id) is some(after)
      and after == Assignment { ..before, position: after.position, expires_at: after.expires_at }
      and (after.position == before.position or action is :correct(_))
      and if before.expires_at is some(was) { after.expires_at is some(end) and end >= was }
  }

  // One that has lapsed can only be withdrawn, since its pair may have gone to someone else.
  claim if (old @assignments).get(candidate.id) is some(own) and as_of(own, now).state == :lapsed {
    fails or action == :withdraw
  }

  // A pair is held at the applicant's own site, and is the one that the coordinator named.
  claim if succeeds and action is :propose(wanted) | :approve(wanted) {
    @assignments.get(candidate.id) is some(own)
      and own.callsign == candidate.callsign
      and own.position == candidate.position
      and own.holds_pair()
      and if wanted is some(channel) { own.pair.channel == channel }
  }

  // Only a queued or pending application is given a pair, so a second approval can't add a term.
  claim if succeeds and action is :propose(_) | :approve(_) { is_undecided(old self, candidate.id) }

  // Nobody is moved off the pair that they were proposed, unless a coordinator names another or a
  // neighbour blocks it.
  claim if action is :propose(none) | :approve(none)
      and is_undecided(old self, candidate.id)
      and spacing.is_coordinated(band, old @assignments)
      and (old @assignments).get(candidate.id) is some(before)
      and before.position == candidate.position
      and spacing.fits_neighbours(band, neighbours, before.pair.channel, before.position) {
    succeeds and @assignments.get(candidate.id)?.pair == before.pair
  }

  // Even then, an approval that names no channel doesn't move them.
  claim if succeeds
      and action == :approve(none)
      and (old @assignments).get(candidate.id) is some(before) {
    @assignments.get(candidate.id)?.pair.channel == before.pair.channel
  }

  // A proposal is only pending, and has no term. An approval is active, for 365 days.
  claim if succeeds and action is :propose(_) {
    @assignments.get(candidate.id) is some(own) and own.state == :pending and own.expires_at is none
  }

  claim if succeeds and action is :approve(_) {
    @assignments.get(candidate.id) is some(own)
      and own.state == :active
      and own.expires_at == now + 24h * 365
  }

  // An active assignment can be renewed until its term ends, and then lasts 365 days from now,
  // unless it already had longer. Nothing else can be renewed.
  claim if action == :renew and (old @ruling).outcome is none {
    if (old @assignments).get(candidate.id) is some(before)
        and before.state == :active
        and before.expires_at is some(end)
        and now < end {
      succeeds and @assignments.get(candidate.id)?.expires_at == max(end, now + 24h * 365)
    } else {
      fails
    }
  }

  // A queued or pending application can have any channel that's in the pool, and is told that any
  // other is blocked.
  claim if channel_asked_for(action, old @assignments, candidate.id) is some(channel)
      and is_undecided(old self, candidate.id)
      and 1 <= channel <= band.channels {
    if is_in_pool(siting, old @assignments, channel, now) { succeeds } else { fails Blocked { .. } }
  }

  // If the service is to choose, it finds a channel whenever there is one.
  claim if action is :propose(_) | :approve(_)
      and channel_asked_for(action, old @assignments, candidate.id) is none
      and is_undecided(old self, candidate.id) {
    if has_room(siting, old @assignments, now) { succeeds } else { fails Blocked { .. } }
  }

  // Unless it holds one that's still in the pool, that's its preferred channel, or else the lowest.
  claim if succeeds
      and action is :propose(none) | :approve(none)
      and (if (old @assignments).get(candidate.id) is some(before) {
        not is_in_pool(siting, old @assignments, before.pair.channel, now)
      })
      and @assignments.get(candidate.id) is some(own) {
    if candidate.preferred_channel is some(preferred)
        and 1 <= preferred <= band.channels
        and is_in_pool(siting, old @assignments, preferred, now) {
      own.pair.channel == preferred
    } else {
      every lower in 1..own.pair.channel { not is_in_pool(siting, old @assignments, lower, now) }
    }
  }

  // No application is left without an answer. A queued or pending one can be rejected exactly
  // when the service finds it no channel. Nothing else can be.
  claim if action == :reject {
    succeeds
      == (is_undecided(old self, candidate.id) and not has_room(siting, old @assignments, now))
  }

  // Nobody has to stay in the directory or the download, which list only assignments. Anything that
  // isn't closed can be withdrawn, and then has none.
  claim if action == :withdraw and (old @ruling).outcome is none {
    succeeds and not @assignments.has(candidate.id)
  }

  // A correction changes nothing of its own assignment but the site, which is then the one that its
  // application gives. It gives a queued application no assignment.
  claim if succeeds and action is :correct(_) {
    site = geography.position_of(@ruling.details.latitude, @ruling.details.longitude)
    @assignments.get(candidate.id)
      == (old @assignments).get(candidate.id).map(own => Assignment { ..own, position: site })
  }

  // It saves each detail that it gives. Nothing else changes one, not even a refused correction.
  claim if succeeds and action is :correct(correction) {
    corrections.is_corrected(@ruling.details, (old @ruling).details, correction)
  } else {
    @ruling.details == (old @ruling).details
  }

  // Anything that hasn't ended can be corrected, unless another of ours blocks its pair at the new
  // site. Then it's told which. Neighbours don't count.
  claim if action is :correct(correction) and (old @ruling).outcome is none {
    moved = at_corrected_site(candidate, (old @ruling).details, correction)
    if (old @assignments).get(candidate.id) is some(own) {
      if as_of(own, now).state == :lapsed {
        fails error.Error { .. }
      } else if is_clear_of_ours(moved, old @assignments, own.pair.channel, now) {
        succeeds
      } else {
        fails Blocked { blockers }
          and are_our_blockers(blockers, moved, @assignments, :only(own.pair.channel))
      }
    } else {
      succeeds
    }
  }

  // Only a rejection or a withdrawal closes an application.
  claim if succeeds {
    match action {
      :reject => @ruling.outcome == :rejected
      :withdraw => @ruling.outcome == :withdrawn and @ruling.named().is_empty()
      else => @ruling.outcome is none and @ruling.blockers == (old @ruling).blockers
    }
  }

  // A proposal, an approval or a rejection has its maker's name and its time. Nothing else changes
  // those, and the same goes for a correction's and a withdrawal's.
  claim if succeeds and action is :propose(_) | :approve(_) | :reject {
    @ruling.signatures.decided_by == by and @ruling.signatures.decided_at == now
  } else {
    @ruling.signatures.decided_by == (old @ruling).signatures.decided_by
      and @ruling.signatures.decided_at == (old @ruling).signatures.decided_at
  }

  claim if succeeds and action is :correct(_) {
    @ruling.signatures.corrected_by == by and @ruling.signatures.corrected_at == now
  } else {
    @ruling.signatures.corrected_by == (old @ruling).signatures.corrected_by
      and @ruling.signatures.corrected_at == (old @ruling).signatures.corrected_at
  }

  claim if succeeds and action == :withdraw {
    @ruling.signatures.withdrawn_by == by and @ruling.signatures.withdrawn_at == now
  } else {
    @ruling.signatures.withdrawn_by == (old @ruling).signatures.withdrawn_by
      and @ruling.signatures.withdrawn_at == (old @ruling).signatures.withdrawn_at
  }

  // Only a proposal, an approval or a correction can be blocked, and it names a blocker.
  claim if fails Blocked { blockers } {
    action is :propose(_) | :approve(_) | :correct(_) and not blockers.is_empty()
  }

  // A proposal that can't fit lists the blockers of the channel that it was for.
  claim if fails Blocked { blockers } and action is :propose(_) | :approve(_) {
    if channel_asked_for(action, old @assignments, candidate.id) is some(channel) {
      1 <= channel <= band.channels
        and are_the_blockers(blockers, siting, @assignments, :only(channel))
    } else {
      are_the_blockers(blockers, siting, @assignments, :all_of(band))
    }
  }

  // An application is rejected only if no channel fits, and it's told who is in the way.
  claim if succeeds and @ruling != old @ruling and @ruling.outcome == :rejected {
    is_rightly_rejected(self, siting)
  }

  // A closed application holds no pair.
  claim if succeeds and @ruling.outcome is not none { not @assignments.has(candidate.id) }

  // An outcome is final.
  claim if (old @ruling).outcome is not none { fails }

  if @ruling.outcome is not none {
    fail error.conflict("That application is closed.", code: "already_decided")
  }

  lapse_overdue(edit @assignments, now)
  proof lapsing_keeps_order(band, old @assignments, @assignments, now)
  spec swept = @assignments

  id = siting.candidate.id
  match action {
    :propose(channel) => @assign(siting, channel, :pending, none)
    :approve(named) => {
      channel = named else @assignments.get(id).map(own => Int(own.pair.channel))
      @assign(siting, channel, :active, now + term)
    }
    :reject => @reject(siting)
    :renew => @renew(id, now)
    :withdraw => @withdraw(id)
    :correct(correction) => @correct(siting.candidate, correction)
  }

  @ruling.signatures.sign(action, by, now)
  proof one_change_keeps_order(band, swept, @assignments, candidate.id)
}

spec fn as_of(assignment: Assignment, now: Moment) -> Assignment {
  if assignment.state == :active and assignment.expires_at is some(end) and now >= end {
    Assignment { ..assignment, state: :lapsed }
  } else {
    assignment
  }
}

// It's none if the service is to choose, or if the action gives no pair.
spec fn channel_asked_for(action: Action, assignments: Assignments, id: Int) -> Int? {
  match action {
    :propose(some(channel)) | :approve(some(channel)) => channel
    :approve(none) => if assignments.get(id) is some(held) { held.pair.channel } else { none }
    else => none
  }
}

spec fn at_corrected_site(candidate: Candidate, was: Details, correction: Correction) -> Candidate {
  latitude = correction.latitude else was.latitude
  longitude = correction.longitude else was.longitude
  Candidate { ..candidate, position: geography.position_of(latitude, longitude) }
}

// It's queued or pending.
spec fn is_undecided(docket: Docket, id: Int) -> Bool {
  docket.ruling.outcome is none
    and if docket.assignments.get(id) is some(own) { own.state == :pending }
}

// Nobody else keeps the candidate off this channel. One whose term has ended doesn't count, even if
// its lapse hasn't been saved.
spec fn is_in_pool(
  siting: Siting,
  assignments: Assignments,
  channel: Channel,
  now: Moment,
) -> Bool {
  spacing.fits_neighbours(siting.band, siting.neighbours, channel, siting.candidate.position)
    and is_clear_of_ours(siting.candidate, assignments, channel, now)
}

spec fn is_clear_of_ours(
  candidate: Candidate,
  assignments: Assignments,
  channel: Channel,
  now: Moment,
) -> Bool {
  every id, other in assignments {
    id == candidate.id or not as_of(other, now).blocks(channel, candidate.position)
  }
}

spec fn has_room(siting: Siting, assignments: Assignments, now: Moment) -> Bool {
  any channel in 1..=siting.band.channels { is_in_pool(siting, assignments, channel, now) }
}

spec fn is_rightly_rejected(docket: Docket, siting: Siting) -> Bool {
  (named, assignments) = (docket.ruling.named(), docket.assignments)
  not named.is_empty()
    and are_the_blockers(named, siting, assignments, :all_of(siting.band))
    and every channel in 1..=siting.band.channels { not siting.is_open(assignments, channel) }
}

// The two ways in which a band changes. They're apart from Docket.apply to keep its proof quick.
proof fn lapsing_keeps_order(band: Band, before: Assignments, after: Assignments, now: Moment) {
  require every id: Int { after.get(id) == before.get(id).map(was => as_of(was, now)) }
  claim if spacing.is_coordinated(band, before) { spacing.is_coordinated(band, after) }
}

proof fn one_change_keeps_order(band: Band, before: Assignments, after: Assignments, id: Int) {
  require every other: Int { other == id or after.get(other) == before.get(other) }
  claim if spacing.is_coordinated(band, before) and spacing.is_in_order(band, after, id) {
    spacing.is_coordinated(band, after)
  }
}

// Nothing runs at the moment that an assignment expires. Its lapse is saved with the band's next
// decision, and until then access.assignments shows it as lapsed.
fn lapse_overdue(edit assignments: Assignments, now: Moment) {
  claim every id: Int {
    assignments.get(id) == (old assignments).get(id).map(was => as_of(was, now))
  }

  for _, edit assignment in assignments {
    if assignment.state == :active and assignment.expires_at is some(end) and end <= now {
      assignment.state = :lapsed
    }
  }
}

// The new term runs from now, so renewing many times doesn't add up.
fn Docket.renew(edit self, id: Int, now: Moment) {
  if edit @assignments.get(id) is some(own) and own.state == :active {
    end = own.expires_at else panic("a constraint gives each approved assignment an expiry")
    own.expires_at = max(end, now + term)
  } else {
    fail error.conflict("Only an active assignment can be renewed.", code: "not_active")
  }
}

fn Docket.withdraw(edit self, id: Int) {
  _ = @assignments.swap_remove(id)
  @ruling = Ruling { outcome: :withdrawn, details: @ruling.details, signatures: @ruling.signatures }
}

// A neighbour's repeater doesn't stop this. As after a load, it's listed as a conflict.
fn Docket.correct(edit self, candidate: Candidate, correction: Correction) {
  if @assignments.get(candidate.id) is some(own) and own.state == :lapsed {
    fail error.conflict("That assignment has already lapsed.", code: "already_decided")
  }

  var details = @ruling.details
  details.correct(correction)
  @move_assignment(Candidate { ..candidate, position: details.position() })
  @ruling.details = details
}

// An assignment has its own copy of the site, which is the one that the spacing rules go by. It
// keeps its pair, so it can only go where that fits.
fn Docket.move_assignment(edit self, moved: Candidate) {
  channel = @assignments.get(moved.id)?.pair.channel else return
  if not spacing.fits(@assignments, moved.id, channel, moved.position) {
    fail Blocked { blockers: our_blockers(moved, @assignments, :only(channel)) }
  }

  @assignments[moved.id].position = moved.position
}

fn Docket.refuse_if_approved(self, id: Int) {
  if @assignments.get(id) is some(own) and own.state != :pending {
    fail error.conflict("That application has already been approved.", code: "already_decided")
  }
}

fn Docket.assign(edit self, siting: Siting, channel: Int?, state: State, expires_at: Moment?) {
  Candidate { id, callsign, position, .. } = siting.candidate
  @refuse_if_approved(id)
  pair = choose_pair(siting, @assignments, channel)
  @assignments[id] = Assignment { callsign, position, pair, state, expires_at }
}

fn Docket.reject(edit self, siting: Siting) {
  claim if succeeds { is_rightly_rejected(self, siting) }

  @refuse_if_approved(siting.candidate.id)
  if siting.suggest(@assignments) is some(pair) {
    fail error.conflict("Channel {pair.channel} fits, so that can't be rejected.", code: "fits")
  }

  // They're listed first, since removing an assignment changes the order of the rest.
  blockers = all_blockers(siting, @assignments, :all_of(siting.band))
  _ = @assignments.swap_remove(siting.candidate.id)
  @ruling = Ruling { ..@ruling, outcome: :rejected, blockers: json.AsText(blockers) }
}

fn choose_pair(siting: Siting, assignments: Assignments, wanted: Int?) -> Pair {
  channel = wanted else {
    return siting.suggest(assignments)
      else fail Blocked { blockers: all_blockers(siting, assignments, :all_of(siting.band)) }
  }

  pair = error.check_field("channel", siting.band.pair(channel), "isn't in that band")
  siting.free_pair(assignments, channel)
    else fail Blocked { blockers: all_blockers(siting, assignments, :only(pair.channel)) }
}
