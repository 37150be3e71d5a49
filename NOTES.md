# Notes

## Rules that must always hold
1. A channel number and its frequency in kilohertz convert exactly, both ways.
2. My repeater's input is its output plus the band's offset.
3. Nobody that this club coordinates holds my channel within the co-channel distance, or the channel
   next to mine within the adjacent distance, even when two coordinators approve or correct at once.
4. If my application is rejected, I'm told every repeater that blocks it, which is at least one, and
   it holds no pair.
5. I keep my pair until I give it up or fail to renew it, or a coordinator withdraws it. While it's
   only pending, I can also lose it by a rejection, if no channel fits. Then it goes back into the
   pool. Nobody else's withdrawal or rejection takes it from me, and no rejection ends an active
   assignment, even when two people act at once.
6. No application enters the queue unless its applicant has confirmed their address.
7. The public sees only published assignments, and no other applicant can read or change my
   application.
8. Only coordinators learn where someone else's repeater is. Of one of ours, a reply tells another
   applicant no more of that than its published town, and that it blocks them. Of a neighbour's, it
   tells them only its club, callsign and output, and that it blocks them.
9. Every proposal, approval, rejection, correction and withdrawal is saved together with the name of
   whoever really made it, even when two people act at once. Only a coordinator can make any of
   those but a withdrawal.
10. No proposal or approval gives a pair that a loaded neighbour's repeater blocks. If one races a
    load that would block it, it's either refused that pair or listed in that load's `conflicts`.
11. A neighbouring club's table is replaced whole or not at all, and loading or removing one never
    changes any of our applications.
12. A correction is saved whole or not at all, and never changes anyone's status, pair or term. Its
    `clashes` is empty exactly when it leaves the application in no club's `conflicts`.

## Other rules
These are the ones that neither SPEC.md nor README.md gives.

**Applicants**
- A mailed code works once, within an hour. A token lasts 30 days by the database's clock, or until
  its address is confirmed again. The case of an address's ASCII letters doesn't matter.
- One IP address can ask for 600 codes an hour, and try as many. An address is mailed 5 an hour, and
  further requests for it succeed and send nothing. Each copy of the server counts for itself.
- An applicant can apply 100 times in 30 days. Each address is an applicant of its own, so ann+1@ and
  ann+2@ are two.
- Only codes are mailed. An applicant looks up a decision or an expiry for themselves.

**Applications**
- Applications are numbered in order. Ids can skip when people apply at once, so a gap between two
  published ids shows only the most unpublished applications that there can be between them.
- A callsign has 3 to 16 letters, digits, slashes or hyphens, and is kept in capitals. It isn't
  checked against a licence, and needn't be unique.
- A town is one line of up to 100 characters with a visible letter or digit, and is shown as it was
  written, without any spaces around it.
- An antenna's height is in whole metres above the ground, up to 1,000.
- A correction that gives the values already saved still counts, and is signed. Its body is checked
  before its application is, so a bad one gets 400 and not 404 or 409.
- A request that's repeated under its `Idempotency-Key` gets its first reply, with the `clashes` that
  it had then, and isn't signed again.

**Spacing and blockers**
- The band plan follows common North American practice, cut down to one run of channels and one
  offset for each band.
- The two distances are the same on every band, whatever an antenna's height. A distance is the
  straight line between two sites at sea level, which at 120 km is 2 m less than over the ground.
- An applicant's own repeaters block each other, as anyone's do, and the applicant isn't shown the
  distance to their own either.
- A proposal never expires. A pending application holds its pair until it's approved, proposed
  another, rejected or withdrawn, however long that takes.
- A survey lists the channels that suit a site even if its application has ended.
- A pending repeater of ours is named as a blocker, though it isn't published. Neighbours' blockers
  are listed by club, and then in their table's order. A rejection keeps its blockers as they were
  then.

**Terms**
- A term ends by the database's clock, with no grace period. A renewal that's begun in time may be
  saved just after that, unless a decision or a correction on its band is saved first. Until it's
  saved, the assignment is shown as lapsed.

**Neighbours' tables**
- A neighbour's repeater counts until its table is replaced or removed, whatever that says of its
  expiry. Each row is a repeater, even if another row is the same. Neighbours' aren't checked against
  each other, and are never in our directory or download.
- A club's name has 2 to 32 lowercase letters, digits or hyphens. Loading under any other gets 400,
  with `club` as the `field`. Clubs are ordered by their ASCII codes.
- A table's 5 MB is 5,000,000 bytes. One that's too large gets 413 even if it also has a bad value.
- A table's column names, and `lapsed`, are in lower case, and no cell is trimmed. Every row needs as
  many cells as the header, but a lapsed row's aren't checked further. Only a column that's ignored
  may be repeated, or have text that isn't UTF-8.
- A bad `row` is numbered as in a spreadsheet, so a blank line below the header counts, and a line
  break inside quotes doesn't. Blank lines are otherwise ignored, so they aren't the row that a table
  needs. The refusal of a table with no rows has no `field`, and a bad header is reported before it.
- A ' that a download would put before a callsign or a coordinate, as in '-1-2, isn't part of it.
