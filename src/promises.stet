// What each action promises, beyond the claims on Docket.apply that hold for them all.
//
// Nothing calls these functions. Each takes one kind of action on any docket, so its claims are
// claims about Docket.apply, with a heading of their own.
part of decisions

// ## A proposal or an approval

fn promises_of_a_pair(edit docket: Docket, siting: Siting, action: Action, by: Str, now: Moment) {
  require action is :propose(_) | :approve(_)
  spec band = siting.band
  spec candidate = siting.candidate
  spec before = (old docket).assignments
  spec was_undecided = is_undecided(old docket, candidate.id)
  spec asked_for = channel_asked_for(action, before, candidate.id)

  // Only a queued or pending application is given a pair, so a second approval can't add a term.
  claim if succeeds { was_undecided }

  // It can have any channel that's in the pool, and is told that any other is blocked.
  claim if was_undecided and asked_for is some(channel) and 1 <= channel <= band.channels {
    if is_in_pool(siting, before, channel, now) { succeeds } else { fails Blocked { .. } }
  }

  // If the service is to choose, it finds a channel whenever there is one.
  claim if was_undecided and asked_for is none {
    if has_room(siting, before, now) { succeeds } else { fails Blocked { .. } }
  }

  // One that can't fit lists the blockers of the channel that it was for.
  claim if fails Blocked { blockers } {
    if asked_for is some(channel) {
      1 <= channel <= band.channels
        and are_the_blockers(blockers, siting, docket.assignments, :only(channel))
    } else {
      are_the_blockers(blockers, siting, docket.assignments, :all_of(band))
    }
  }

  // The pair is held at the applicant's own site, and is the one that the coordinator named.
  claim if succeeds and action is :propose(wanted) | :approve(wanted) {
    docket.assignments.get(candidate.id) is some(own)
      and own.callsign == candidate.callsign
      and own.position == candidate.position
      and own.holds_pair()
      and if wanted is some(channel) { own.pair.channel == channel }
  }

  // It doesn't interfere with a neighbour's repeater.
  claim if succeeds {
    docket.assignments.get(candidate.id) is some(own) and every neighbour in siting.neighbours {
      spacing.is_clear_of(neighbour, band, own.pair, own.position)
    }
  }

  // Nobody is moved off the pair that they were proposed, unless a coordinator names another or a
  // neighbour blocks it.
  claim if action is :propose(none) | :approve(none)
      and was_undecided
      and spacing.is_coordinated(band, before)
      and before.get(candidate.id) is some(held)
      and held.position == candidate.position
      and spacing.fits_neighbours(band, siting.neighbours, held.pair.channel, held.position) {
    succeeds and docket.assignments.get(candidate.id)?.pair == held.pair
  }

  // Even then, an approval that names no channel doesn't move them.
  claim if succeeds and action == :approve(none) and before.get(candidate.id) is some(held) {
    docket.assignments.get(candidate.id)?.pair.channel == held.pair.channel
  }

  // Unless it holds one that's still in the pool, the service chooses its preferred channel, or
  // else the lowest.
  claim if succeeds
      and action is :propose(none) | :approve(none)
      and (if before.get(candidate.id) is some(held) {
        not is_in_pool(siting, before, held.pair.channel, now)
      })
      and docket.assignments.get(candidate.id) is some(own) {
    if candidate.preferred_channel is some(preferred)
        and 1 <= preferred <= band.channels
        and is_in_pool(siting, before, preferred, now) {
      own.pair.channel == preferred
    } else {
      every lower in 1..own.pair.channel { not is_in_pool(siting, before, lower, now) }
    }
  }

  // A proposal is only pending, and has no term. An approval is active, for 365 days.
  claim if succeeds {
    docket.assignments.get(candidate.id) is some(own)
      and if action is :propose(_) {
        own.state == :pending and own.expires_at is none
      } else {
        own.state == :active and own.expires_at == now + 24h * 365
      }
  }

  docket.apply(siting, action, by, now)
}

// ## A rejection

fn promises_of_a_rejection(edit docket: Docket, siting: Siting, by: Str, now: Moment) {
  // No application is left without an answer. A queued or pending one can be rejected exactly when
  // the service finds it no channel. Nothing else can be.
  claim succeeds
    == (is_undecided(old docket, siting.candidate.id)
      and not has_room(siting, old docket.assignments, now))

  // It's closed, and is told who is in the way.
  claim if succeeds {
    docket.ruling.outcome == :rejected and is_rightly_rejected(docket, siting)
  }

  docket.apply(siting, :reject, by, now)
}

// ## A renewal

fn promises_of_a_renewal(edit docket: Docket, siting: Siting, by: Str, now: Moment) {
  // An active assignment can be renewed until its term ends, and then lasts 365 days from now,
  // unless it already had longer. Nothing else can be renewed.
  claim if (old docket).ruling.outcome is none {
    if (old docket).assignments.get(siting.candidate.id) is some(held)
        and held.state == :active
        and held.expires_at is some(end)
        and now < end {
      succeeds
        and docket.assignments.get(siting.candidate.id)?.expires_at == max(end, now + 24h * 365)
    } else {
      fails
    }
  }

  // An applicant may renew, so it mustn't do what only a coordinator may.
  claim if succeeds { grants_nothing(old docket.assignments, docket.assignments) }

  docket.apply(siting, :renew, by, now)
}

// ## A withdrawal

fn promises_of_a_withdrawal(edit docket: Docket, siting: Siting, by: Str, now: Moment) {
  // Nobody has to stay in the directory or the download, which list only assignments. Anything that
  // isn't closed can be withdrawn, and then has none.
  claim if (old docket).ruling.outcome is none {
    succeeds and not docket.assignments.has(siting.candidate.id)
  }

  // It's closed, and names no blockers.
  claim if succeeds {
    docket.ruling.outcome == :withdrawn and docket.ruling.named().is_empty()
  }

  // An applicant may withdraw, so it mustn't do what only a coordinator may.
  claim if succeeds { grants_nothing(old docket.assignments, docket.assignments) }

  docket.apply(siting, :withdraw, by, now)
}

// ## A correction

fn promises_of_a_correction(
  edit docket: Docket,
  siting: Siting,
  correction: Correction,
  by: Str,
  now: Moment,
) {
  spec id = siting.candidate.id
  spec before = (old docket).assignments

  // Anything that hasn't ended can be corrected, unless another of ours blocks its pair at the new
  // site. Then it's told which. Neighbours don't count.
  claim if (old docket).ruling.outcome is none {
    moved = at_corrected_site(siting.candidate, (old docket).ruling.details, correction)
    if before.get(id) is some(own) {
      if as_of(own, now).state == :lapsed {
        fails error.Error { .. }
      } else if is_clear_of_ours(moved, before, own.pair.channel, now) {
        succeeds
      } else {
        fails Blocked { blockers }
          and are_our_blockers(blockers, moved, docket.assignments, :only(own.pair.channel))
      }
    } else {
      succeeds
    }
  }

  // It saves each detail that it gives, and keeps the rest.
  claim if succeeds {
    corrections.is_corrected(docket.ruling.details, (old docket).ruling.details, correction)
  }

  // It changes nothing of its own assignment but the site, which is then the one that its
  // application gives. It gives a queued application no assignment.
  claim if succeeds {
    site = geography.position_of(docket.ruling.details.latitude, docket.ruling.details.longitude)
    docket.assignments.get(id) == before.get(id).map(own => Assignment { ..own, position: site })
  }

  // It changes nobody's pair or term, and nobody's status, except to save a lapse that replies
  // already show.
  claim every anyone: Int {
    if succeeds {
      if before.get(anyone) is some(was) {
        docket.assignments.get(anyone) is some(after)
          and after.pair == was.pair
          and after.expires_at == was.expires_at
          and (after.state == was.state
            or after.state == :lapsed and was.expires_at is some(end) and end <= now)
      } else {
        not docket.assignments.has(anyone)
      }
    }
  }

  docket.apply(siting, :correct(correction), by, now)
}

// ## Whose name an action is saved under

fn promises_of_a_signature(
  edit docket: Docket,
  siting: Siting,
  action: Action,
  by: Str,
  now: Moment,
) {
  spec id = siting.candidate.id
  spec before = (old docket).assignments
  spec was = (old docket).ruling.signatures

  // A proposal, an approval or a rejection has its maker's name and its time. Nothing else changes
  // those, and the same goes for a correction's and a withdrawal's.
  claim (docket.ruling.signatures.decided_by, docket.ruling.signatures.decided_at)
    == if succeeds and action is :propose(_) | :approve(_) | :reject {
      (some(by), some(now))
    } else {
      (was.decided_by, was.decided_at)
    }

  claim (docket.ruling.signatures.corrected_by, docket.ruling.signatures.corrected_at)
    == if succeeds and action is :correct(_) {
      (some(by), some(now))
    } else {
      (was.corrected_by, was.corrected_at)
    }

  claim (docket.ruling.signatures.withdrawn_by, docket.ruling.signatures.withdrawn_at)
    == if succeeds and action == :withdraw {
      (some(by), some(now))
    } else {
      (was.withdrawn_by, was.withdrawn_at)
    }

  // Whatever the action is, the application's pair or status never changes under someone else's
  // name, or under none.
  claim if succeeds {
    if docket.ruling.outcome == :withdrawn {
      docket.ruling.signatures.withdrawn_by == by
    } else if docket.ruling.outcome == :rejected
        or docket.assignments.get(id)?.pair != before.get(id)?.pair
        or docket.assignments.get(id)?.state != before.get(id)?.state {
      docket.ruling.signatures.decided_by == by
    }
  }

  docket.apply(siting, action, by, now)
}

// ## The terms that these use

// It's none if the service is to choose, or if the action gives no pair.
spec fn channel_asked_for(action: Action, assignments: Assignments, id: Int) -> Int? {
  match action {
    :propose(some(channel)) | :approve(some(channel)) => channel
    :approve(none) => if assignments.get(id) is some(held) { held.pair.channel } else { none }
    else => none
  }
}

spec fn at_corrected_site(candidate: Candidate, was: Details, correction: Correction) -> Candidate {
  latitude = correction.latitude else was.latitude
  longitude = correction.longitude else was.longitude
  Candidate { ..candidate, position: geography.position_of(latitude, longitude) }
}

// It's queued or pending.
spec fn is_undecided(docket: Docket, id: Int) -> Bool {
  docket.ruling.outcome is none
    and if docket.assignments.get(id) is some(own) { own.state == :pending }
}

// Nobody else keeps the candidate off this channel. One whose term has ended doesn't count, even if
// its lapse hasn't been saved.
spec fn is_in_pool(
  siting: Siting,
  assignments: Assignments,
  channel: Channel,
  now: Moment,
) -> Bool {
  spacing.fits_neighbours(siting.band, siting.neighbours, channel, siting.candidate.position)
    and is_clear_of_ours(siting.candidate, assignments, channel, now)
}

spec fn is_clear_of_ours(
  candidate: Candidate,
  assignments: Assignments,
  channel: Channel,
  now: Moment,
) -> Bool {
  every id, other in assignments {
    id == candidate.id or not as_of(other, now).blocks(channel, candidate.position)
  }
}

spec fn has_room(siting: Siting, assignments: Assignments, now: Moment) -> Bool {
  any channel in 1..=siting.band.channels { is_in_pool(siting, assignments, channel, now) }
}

// Nobody has gained a pair or an approval.
spec fn grants_nothing(before: Assignments, after: Assignments) -> Bool {
  every id, assignment in after {
    before.get(id) is some(was)
      and assignment.pair == was.pair
      and (assignment.state == was.state or assignment.state == :lapsed)
  }
}
