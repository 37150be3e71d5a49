# Notes

## Open questions
- **What are the two distances?** SPEC.md gives none. They are 120 km for one channel and 40 km for
  adjacent channels, on every band. They aren't settings, because raising one would put assignments
  that were already made in breach.
- **Should antenna height change those distances?** SPEC.md speaks of just two distances, so the
  height is recorded and shown, and doesn't affect what fits.
- **What is the club's band plan?** SPEC.md gives none. The one here follows common North American
  practice, cut down to one run of channels and one offset for each band.
- **How long does an assignment last?** Here it's 365 days from its approval or its last renewal.
- **How does a coordinator turn down a bogus application?** A rejection has to name a blocking
  repeater, so it's only possible when no channel fits. For anything else a coordinator can withdraw
  the application, as its applicant can.
- **Who may download the full table?** It has exact sites and pending assignments, so only this
  club's coordinators may, and they pass it on. The public directory has the town but not the site.
- **Is a blocker's distance too much to tell?** It's given to 100 m, even of a pending repeater. So
  someone who has three applications rejected near one can work out where it is, to about 40 m,
  though the directory hides sites. The alternative is to show distances only to coordinators.
- **May the number of applications be public?** They're numbered in order, so the gaps between ids
  count the unpublished ones. They tell nothing else about them. The alternative is random ids.
- **Should anything limit how many applicants one person can be?** The quota is for each address,
  and ann+1@ and ann+2@ are two. So one mailbox can bury the queue, which a coordinator can only
  clear by withdrawing applications one at a time. The alternative is a way to bar an applicant.
- **Should the club have a record of who decided what?** None is kept. The log has the coordinator
  and the action, but not the application, and a withdrawal doesn't say whose choice it was.
- **Is "their address" an email address?** It's taken to be. No postal address is asked for.

## Rules that must always hold
1. A channel number and its frequency in kilohertz convert exactly, both ways.
2. My repeater's input is its output plus the band's offset.
3. Nobody holds my channel within the co-channel distance, or the channel next to mine within the
   adjacent distance, even when two coordinators approve at once.
4. If my application is rejected, I'm told at least one repeater that blocks it.
5. I keep my pair until I give it up or fail to renew it, or a coordinator withdraws it. Then it
   goes back into the pool.
6. No application enters the queue unless its applicant has confirmed their address.
7. The public sees only published assignments, and no other applicant can read or change my
   application.

## Other rules
- A mailed code works once, within an hour. A token lasts 30 days by the database's clock, or until
  its address is confirmed again. The case of an address's ASCII letters doesn't matter.
- One IP address can ask for 600 codes an hour, and try as many. An address is mailed 5 an hour, and
  further requests for it succeed and send nothing. Each copy of the server counts for itself.
- An applicant can apply 100 times in 30 days.
- A callsign has 3 to 16 letters, digits, slashes or hyphens, and is kept in capitals. It isn't
  checked against a licence, and needn't be unique.
- A town is one line of up to 100 characters. A search finds any part of it, in any case.
- An antenna's height is in whole metres above the ground, up to 1,000.
- An application can't be edited. To move a repeater, withdraw it and apply again.
- Exactly 120 km or 40 km is too close. A distance is the straight line between two sites at sea
  level, which at 120 km is 2 m less than over the ground.
- An applicant's own repeaters block each other, as anyone's do.
- A queued application holds no channel, even its preferred one. A pending one holds its pair until
  it's approved, proposed another or withdrawn, however long that takes.
- The service suggests the pair that an application already holds, or else its preferred one, or
  else the lowest that fits. It lists the channels that suit a site even if its application has
  ended.
- A blocker is shown with its id, callsign, channel, output frequency and distance, even if it's
  only pending, and with nothing else. A rejection keeps its blockers as they were then.
- A term ends by the database's clock. A renewal that's begun in time may be saved just after that,
  unless another decision on its band is saved first. Until it's saved, the assignment is shown as
  lapsed.
- There's no grace period, so the holder of a lapsed assignment has to apply again. A lapsed one
  stays in the directory, and a withdrawn one leaves it.
- Only codes are mailed. An applicant looks up a decision or an expiry for themselves.
