// What can happen to an application. These are plain functions on plain values, and ledger.stet
// saves what they do.

part promises

import error
import json
import sql { Row }
import ./band_plan { Band, Channel, Pair }
import ./blockers { Blocker, all_blockers, are_our_blockers, are_the_blockers, our_blockers }
import ./corrections { Correction, Details }
import ./geography
import ./siting { Candidate, Siting }
import ./spacing { Assignment, Assignments, State }

// How long an approval or a renewal lasts.
const term = 24h * 365

// Where an action names no channel, it's for the suggested one. But such an approval of a pending
// application is for the channel that it holds, even if that has since been blocked.
pub type Action = propose(Int?) | approve(Int?) | reject | renew | withdraw | correct(Correction)

// A proposal, an approval or a correction that can't fit.
pub data Blocked { blockers: List<Blocker> }

// How an application ended without an assignment.
pub type Outcome = rejected | withdrawn
pub Outcome is Row

// Who last proposed, approved or rejected an application, who last corrected it, who withdrew it,
// and when. Each is none until that happens, and for what happened before these were kept.
pub data Signatures is Row {
  decided_by: Text? = none,
  decided_at: Moment? = none,
  corrected_by: Text? = none,
  corrected_at: Moment? = none,
  withdrawn_by: Text? = none,
  withdrawn_at: Moment? = none,
}

fn Signatures.sign(edit self, action: Action, by: Str, now: Moment) {
  match action {
    :propose(_) | :approve(_) | :reject => self = Signatures {
      ..self,
      decided_by: by,
      decided_at: now,
    }
    :correct(_) => self = Signatures { ..self, corrected_by: by, corrected_at: now }
    :withdraw => self = Signatures { ..self, withdrawn_by: by, withdrawn_at: now }
    :renew => {}
  }
}

// What an action may change of the application's own row. The outcome is none for one that's
// queued, or has an assignment.
pub data Ruling is Row {
  outcome: Outcome? = none,
  blockers: json.AsText<List<Blocker>> = json.AsText([]),
  details: Details = Details {},
  signatures: Signatures = Signatures {},
}

pub fn Ruling.named(self) -> [Blocker] { @blockers.value }

// All that a decision on one application may change: its ruling, and its band's assignments.
pub data Docket { ruling: Ruling = Ruling {}, assignments: Assignments = Map() }

// `by` is the name of whoever is acting. These claims hold for every action, and promises.stet has
// each one's own.
pub fn Docket.apply(edit self, siting: Siting, action: Action, by: Str, now: Moment) {
  spec id = siting.candidate.id

  // The band stays in order. spacing.nobody_interferes says what that means for any two repeaters.
  claim if succeeds and spacing.is_coordinated(siting.band, old @assignments) {
    spacing.is_coordinated(siting.band, @assignments)
  }

  // Nobody else's assignment changes, except that it lapses once its time has come.
  claim every other: Int {
    if (succeeds or fails Blocked { .. }) and other != id {
      @assignments.get(other) == (old @assignments).get(other).map(was => as_of(was, now))
    }
  }

  // Unless it's withdrawn, an approved assignment never changes its pair or loses time that it was
  // given. Only a correction moves its site.
  claim if succeeds
      and action != :withdraw
      and (old @assignments).get(id) is some(before)
      and before.state == :active {
    @assignments.get(id) is some(after)
      and after == Assignment { ..before, position: after.position, expires_at: after.expires_at }
      and (after.position == before.position or action is :correct(_))
      and if before.expires_at is some(was) { after.expires_at is some(end) and end >= was }
  }

  // One that has lapsed can only be withdrawn, since its pair may have gone to someone else.
  claim if (old @assignments).get(id) is some(own) and as_of(own, now).state == :lapsed {
    fails or action == :withdraw
  }

  // Only a correction changes a detail, and a refused one doesn't.
  claim if fails or action is not :correct(_) { @ruling.details == (old @ruling).details }

  // Only a proposal, an approval or a correction can be blocked, and it names a blocker.
  claim if fails Blocked { blockers } {
    action is :propose(_) | :approve(_) | :correct(_) and not blockers.is_empty()
  }

  // Only a rejection or a withdrawal closes an application. It then holds no pair, and that's
  // final.
  claim if succeeds and action is not :reject | :withdraw {
    @ruling.outcome is none and @ruling.blockers == (old @ruling).blockers
  }

  claim if succeeds and @ruling.outcome is not none { not @assignments.has(id) }
  claim if (old @ruling).outcome is not none { fails }

  if @ruling.outcome is not none {
    fail error.conflict("That application is closed.", code: "already_decided")
  }

  lapse_overdue(edit @assignments, now)
  proof lapsing_keeps_order(siting.band, old @assignments, @assignments, now)
  spec swept = @assignments

  match action {
    :propose(channel) => @assign(siting, channel, :pending, none)
    :approve(named) => {
      channel = named else @assignments.get(siting.candidate.id).map(own => Int(own.pair.channel))
      @assign(siting, channel, :active, now + term)
    }
    :reject => @reject(siting)
    :renew => @renew(siting.candidate.id, now)
    :withdraw => @withdraw(siting.candidate.id)
    :correct(correction) => @correct(siting.candidate, correction)
  }

  @ruling.signatures.sign(action, by, now)
  proof one_change_keeps_order(siting.band, swept, @assignments, id)
}

// The docket that `apply` leaves. A claim can't call a function that edits, so it calls this.
pub fn Docket.applied(self, siting: Siting, action: Action, by: Str, now: Moment) -> Docket {
  var docket = self
  docket.apply(siting, action, by, now)
  docket
}

spec fn as_of(assignment: Assignment, now: Moment) -> Assignment {
  if assignment.state == :active and assignment.expires_at is some(end) and now >= end {
    Assignment { ..assignment, state: :lapsed }
  } else {
    assignment
  }
}

spec fn is_rightly_rejected(docket: Docket, siting: Siting) -> Bool {
  (named, assignments) = (docket.ruling.named(), docket.assignments)
  not named.is_empty()
    and are_the_blockers(named, siting, assignments, :all_of(siting.band))
    and every channel in 1..=siting.band.channels { not siting.is_open(assignments, channel) }
}

// The two ways in which a band changes. They're apart from Docket.apply to keep its proof quick.
proof fn lapsing_keeps_order(band: Band, before: Assignments, after: Assignments, now: Moment) {
  require every id: Int { after.get(id) == before.get(id).map(was => as_of(was, now)) }
  claim if spacing.is_coordinated(band, before) { spacing.is_coordinated(band, after) }
}

proof fn one_change_keeps_order(band: Band, before: Assignments, after: Assignments, id: Int) {
  require every other: Int { other == id or after.get(other) == before.get(other) }
  claim if spacing.is_coordinated(band, before) and spacing.is_in_order(band, after, id) {
    spacing.is_coordinated(band, after)
  }
}

// Nothing runs at the moment that an assignment expires. Its lapse is saved with the band's next
// decision, and until then access.assignments shows it as lapsed.
fn lapse_overdue(edit assignments: Assignments, now: Moment) {
  claim every id: Int {
    assignments.get(id) == (old assignments).get(id).map(was => as_of(was, now))
  }

  for _, edit assignment in assignments {
    if assignment.state == :active and assignment.expires_at is some(end) and end <= now {
      assignment.state = :lapsed
    }
  }
}

// The new term runs from now, so renewing many times doesn't add up.
fn Docket.renew(edit self, id: Int, now: Moment) {
  if edit @assignments.get(id) is some(own) and own.state == :active {
    end = own.expires_at else panic("a constraint gives each approved assignment an expiry")
    own.expires_at = max(end, now + term)
  } else {
    fail error.conflict("Only an active assignment can be renewed.", code: "not_active")
  }
}

fn Docket.withdraw(edit self, id: Int) {
  _ = @assignments.swap_remove(id)
  @ruling = Ruling { outcome: :withdrawn, details: @ruling.details, signatures: @ruling.signatures }
}

// A neighbour's repeater doesn't stop this. As after a load, it's listed as a conflict.
fn Docket.correct(edit self, candidate: Candidate, correction: Correction) {
  if @assignments.get(candidate.id) is some(own) and own.state == :lapsed {
    fail error.conflict("That assignment has already lapsed.", code: "already_decided")
  }

  var details = @ruling.details
  details.correct(correction)
  @move_assignment(Candidate { ..candidate, position: details.position() })
  @ruling.details = details
}

// An assignment has its own copy of the site, which is the one that the spacing rules go by. It
// keeps its pair, so it can only go where that fits.
fn Docket.move_assignment(edit self, moved: Candidate) {
  claim if fails Blocked { blockers } { not blockers.is_empty() }

  channel = @assignments.get(moved.id)?.pair.channel else return
  if not spacing.fits(@assignments, moved.id, channel, moved.position) {
    fail Blocked { blockers: our_blockers(moved, @assignments, :only(channel)) }
  }

  @assignments[moved.id].position = moved.position
}

fn Docket.refuse_if_approved(self, id: Int) {
  if @assignments.get(id) is some(own) and own.state != :pending {
    fail error.conflict("That application has already been approved.", code: "already_decided")
  }
}

fn Docket.assign(edit self, siting: Siting, channel: Int?, state: State, expires_at: Moment?) {
  Candidate { id, callsign, position, .. } = siting.candidate
  @refuse_if_approved(id)
  pair = choose_pair(siting, @assignments, channel)
  @assignments[id] = Assignment { callsign, position, pair, state, expires_at }
}

fn Docket.reject(edit self, siting: Siting) {
  claim if succeeds { is_rightly_rejected(self, siting) }

  @refuse_if_approved(siting.candidate.id)
  if siting.suggest(@assignments) is some(pair) {
    fail error.conflict("Channel {pair.channel} fits, so that can't be rejected.", code: "fits")
  }

  // They're listed first, since removing an assignment changes the order of the rest.
  blockers = all_blockers(siting, @assignments, :all_of(siting.band))
  _ = @assignments.swap_remove(siting.candidate.id)
  @ruling = Ruling { ..@ruling, outcome: :rejected, blockers: json.AsText(blockers) }
}

fn choose_pair(siting: Siting, assignments: Assignments, wanted: Int?) -> Pair {
  channel = wanted else {
    return siting.suggest(assignments)
      else fail Blocked { blockers: all_blockers(siting, assignments, :all_of(siting.band)) }
  }

  pair = error.check_field("channel", siting.band.pair(channel), "isn't in that band")
  siting.free_pair(assignments, channel)
    else fail Blocked { blockers: all_blockers(siting, assignments, :only(pair.channel)) }
}
