# Notes

## Open questions
- Does "it never blocks itself" cover one of our own repeaters that's also a row of a loaded table, as
  in a shared regional list? A row has nothing that ties it to an application, and callsigns needn't
  be unique. So it counts as a neighbour's, and can be a blocker in that application's own rejection,
  or one of its `clashes`.

## Rules that must always hold
1. A channel number and its frequency in kilohertz convert exactly, both ways.
2. My repeater's input is its output plus the band's offset.
3. Nobody that this club coordinates holds my channel within the co-channel distance, or the channel
   next to mine within the adjacent distance, even when two coordinators approve or correct at once.
4. If my application is rejected, I'm told every repeater that blocks it, which is at least one, and
   it holds no pair.
5. I keep my pair until I give it up or fail to renew it, or a coordinator withdraws it. While
   it's only pending, I can also lose it by a rejection, if no channel fits. Then it goes back into
   the pool.
6. No application enters the queue unless its applicant has confirmed their address.
7. The public sees only published assignments, and no other applicant can read or change my
   application.
8. No reply to another applicant tells them more of where my repeater is than its published town,
   and that it blocks them.
9. Every proposal, approval, rejection and withdrawal is saved together with the name of whoever
   really made it, even when two people act at once.
10. No proposal or approval gives a pair that a loaded neighbour's repeater blocks. If one races a
    load that would block it, it's either refused that pair or listed in that load's `conflicts`.
11. A neighbouring club's table is replaced whole or not at all, and loading or removing one never
    changes any of our applications.
12. Only coordinators learn more of a neighbour's repeater than its club, callsign and output, and
    that it blocks them.
13. A correction is saved whole or not at all, and never changes anyone's status, pair or term.
14. Only a coordinator can correct an application, and their name is saved with the correction.
15. Withdrawing or rejecting an application never takes a pair from anyone else, and no rejection
    ends an active assignment, even when two people act at once.
16. A correction's `clashes` is empty exactly when that correction leaves the application in no club's
    `conflicts`.

## Other rules
- The address that an applicant confirms is an email address. No postal address is asked for.
- A mailed code works once, within an hour. A token lasts 30 days by the database's clock, or until
  its address is confirmed again. The case of an address's ASCII letters doesn't matter.
- One IP address can ask for 600 codes an hour, and try as many. An address is mailed 5 an hour, and
  further requests for it succeed and send nothing. Each copy of the server counts for itself.
- An applicant can apply 100 times in 30 days. That's for each address, so ann+1@ and ann+2@ are two
  applicants.
- Applications are numbered in order, so the gaps between ids count the unpublished ones.
- A callsign has 3 to 16 letters, digits, slashes or hyphens, and is kept in capitals. It isn't
  checked against a licence, and needn't be unique.
- A town is one line of up to 100 characters, and is shown as it was written. A new or corrected
  one needs a visible letter or digit. An application that was saved without any can still be read
  and decided, and have its other details corrected.
- An antenna's height is in whole metres above the ground, up to 1,000.
- A coordinator can correct the town, site and antenna height of a queued, pending or active
  application. To change its callsign or band, withdraw it and apply again.
- A correction that gives the values already saved still counts, and is signed. Its body is checked
  before its application is, so a bad one gets 400 and not 404 or 409.
- A neighbour's repeater never stops a correction, and isn't among a refused one's blockers. An
  assignment that's moved into its range is in that club's `conflicts`, as if a load had blocked it.
- A correction that's repeated under its `Idempotency-Key` gets the `clashes` that it first had.
- The band plan follows common North American practice, cut down to one run of channels and one
  offset for each band.
- The co-channel distance is 120 km and the adjacent distance 40 km, on every band and whatever an
  antenna's height. Exactly that far is too close. A distance is the straight line between two sites
  at sea level, which at 120 km is 2 m less than over the ground.
- An applicant's own repeaters block each other, as anyone's do.
- A queued application holds no channel, even its preferred one. A pending one holds its pair until
  it's approved, proposed another, rejected or withdrawn, however long that takes.
- The service suggests the first that fits of the pair that an application already holds, its
  preferred one, and the rest from the lowest. It lists the channels that suit a site even if its
  application has ended.
- A bogus application is withdrawn by a coordinator, since a rejection has to name a blocker.
- An application shows who last proposed, approved or rejected it, who last corrected it, who
  withdrew it, and when. A renewal, a correction, a lapse or a withdrawal leaves its last decision as
  it was. A refused request, or a repeat that's answered under its `Idempotency-Key`, changes none of
  these.
- A blocker of ours is shown with its id, callsign, channel and output frequency, even if it's only
  pending. Neighbours' follow, by club and then in their table's order, each with its club, callsign
  and output. Only coordinators see a blocker's distance too, even if it's the applicant's own. A
  rejection keeps its blockers as they were then.
- A term is 365 days from an approval or the last renewal, and ends by the database's clock. A
  renewal that's begun in time may be saved just after that, unless a decision or a correction on
  its band is saved first. Until it's saved, the assignment is shown as lapsed.
- A renewal ignores `Idempotency-Key`.
- There's no grace period, so the holder of a lapsed assignment has to apply again. A lapsed one
  stays in the directory and the download until it's withdrawn, which is all that can be done to it.
- Only coordinators may download the full table, since it has sites and pending assignments.
- Only codes are mailed. An applicant looks up a decision or an expiry for themselves.
- A neighbour's repeater is co-channel if its output is less than one of our band's steps from a
  channel's, and adjacent from one step to less than two. It counts until its table is replaced or
  removed, whatever that says of its expiry. Neighbours' aren't checked against each other, and are
  never in our directory or download.
- A table loads even if it blocks one of our assignments. An active one then keeps its pair, and can
  be renewed. A pending one keeps holding its pair but can't be approved on it, and only a proposal
  or a named channel moves it.
- A club's name has 2 to 32 lowercase letters, digits or hyphens. Loading under any other gets 400,
  with `club` as the `field`. Clubs are ordered by their ASCII codes.
- A table's 5 MB is 5,000,000 bytes, and its lapsed rows count toward its 20,000. One that's too
  large gets 413 even if it also has a bad value.
- A table's column names, and `lapsed`, are in lower case, and no cell is trimmed. Every row needs as
  many cells as the header, but a lapsed row's aren't checked further. Only a column that's ignored
  may be repeated, or have text that isn't UTF-8.
- A bad `row` is numbered as in a spreadsheet, so a blank line below the header counts, and a line
  break inside quotes doesn't. Blank lines are otherwise ignored.
- Blank lines don't count as the row that a table needs below its header. A table with none gets
  `row` 2 and no `field`, unless its header is bad too, which is reported first.
- A saved table stays as it is until it's replaced or removed, even if it has no rows or an output
  that would now be refused.
- A ' that a download would put before a callsign or a coordinate, as in '-1-2, isn't part of it.
- Each row of a table is a repeater, even if another row is the same.
