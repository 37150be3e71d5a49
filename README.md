# Repeater frequency coordination

An HTTP service on Postgres, with which a radio club assigns repeater frequency pairs. Repeaters on
one channel are kept more than 120 km apart, and those on adjacent channels more than 40 km. New pairs
also keep clear of the neighbouring clubs' repeaters that coordinators have loaded. NOTES.md has the
rules that must always hold, and the smaller ones.

## Running it

Build it with `stet build`. It needs a database on Postgres 14 or later, and makes its own tables.
Any number of copies can share one. **A restored backup brings back a token that was replaced since,**
so someone who confirmed their address again because theirs had leaked has to do it once more. What
an earlier release saved stays as it is, even a town or a table that would be refused today. When you upgrade, stop the old copies first, since one that's
still serving goes on by its own rules. A build from before neighbours' tables can't start again
once this one has run.

    export DATABASE_URL=postgres://club@localhost/repeaters
    export PAT=$(openssl rand -hex 16)
    COORDINATOR_TOKENS=pat:$PAT MAIL_FROM=club@example.org SMTP=log tmp/main

| Setting | |
|-|-|
| `COORDINATOR_TOKENS` | `name:token` for each coordinator, separated by commas |
| `SMTP`, `SMTP_LOGIN` | The mail relay's `HOST:PORT`, and `user:password@HOST` if it needs a login. `SMTP=log` prints mail, for trying it out |
| `MAIL_FROM` | The address that codes are mailed from |
| `HOST`, `PORT`, `HOSTS` | Where it listens (127.0.0.1:8080), and the names that it answers to |
| `STET_BEHIND_PROXY` | Set it to `https` behind the proxy that provides TLS. Otherwise all callers count as one client, and a stranger can use up everyone's hourly allowance for confirming addresses |

An applicant confirms their address, with the code from the mail, and applies:

    curl 127.0.0.1:8080/email-codes --json '{"email": "ann@example.com"}'
    curl 127.0.0.1:8080/tokens --json '{"email": "ann@example.com", "code": "'$CODE'"}'
    curl 127.0.0.1:8080/applications -H "Authorization: Bearer $TOKEN" --json '{
      "callsign": "W1AW", "town": "Newington", "latitude": 41.7148, "longitude": -72.7272,
      "antenna_height_m": 30, "band": "2m", "preferred_channel": 23}'

A coordinator decides, and the repeater is then in the directory:

    curl 127.0.0.1:8080/queue -H "Authorization: Bearer $PAT"
    curl 127.0.0.1:8080/applications/1/propose -H "Authorization: Bearer $PAT" --json '{}'
    curl 127.0.0.1:8080/applications/1/approve -H "Authorization: Bearer $PAT" --json '{"channel": 23}'
    curl '127.0.0.1:8080/directory?band=2m&town=newington&status=active'

## Routes

| Who | Route | |
|-|-|-|
| Anyone | `GET /bands` | The band plan |
| | `GET /bands/:band/outputs/:khz` | The channel that has this output |
| | `GET /directory` | Active and lapsed assignments. It takes `band`, `town` and `status` |
| | `POST /email-codes`, `POST /tokens` | Mails a code, and exchanges it for a token |
| | `GET /healthz` | Whether the server is ready |
| An applicant | `GET /me` | Their address, and when their token expires |
| | `POST /applications` | Applies. `preferred_channel` is optional |
| Its applicant, or a coordinator | `GET /applications`, `GET /applications/:id` | Applications, each with its status, and its pair or its blockers |
| | `POST /applications/:id/renew` | Makes an active assignment last 365 days from now |
| | `POST /applications/:id/withdraw` | Ends a queued, pending, active or lapsed one. It frees any pair that it holds, and leaves the directory and the download |
| A coordinator | `GET /queue` | Queued and pending applications, oldest first |
| | `GET /applications/:id/channels` | The suggested pair, the free ones, and who blocks each of the rest |
| | `POST /applications/:id/propose` | Holds a pair, which makes it `pending` |
| | `POST /applications/:id/approve` | Makes a queued or pending one `active` |
| | `POST /applications/:id/reject` | Rejects a queued or pending one that no channel fits, records its blockers, and frees any pair that it holds |
| | `POST /applications/:id/correct` | Corrects a queued, pending or active one's town, site or antenna height |
| | `GET /assignments.csv` | The full table, with sites and pending assignments |
| | `PUT /neighbours/:club` | Replaces a neighbouring club's whole table, from CSV |
| | `GET /neighbours` | Each club's `club`, `repeaters`, `loaded_by`, `loaded_at` and `conflicts` |
| | `DELETE /neighbours/:club` | Removes its table |

`propose` and `approve` take `{"channel": 23}`, or `{}` to let the service choose. If that can't
fit, they answer 409 with the code `blocked` and a list of `blockers`. Only coordinators see a
blocker's `distance_km`.

An application's `decided_by` and `decided_at` say which coordinator last proposed, approved or
rejected it, and when. `corrected_by` and `corrected_at` say which last corrected it. `withdrawn_by`
is a coordinator's name or the applicant's address, and comes with `withdrawn_at`. Each is absent
until that has happened, and for what happened before they were kept.

`correct` takes one or more of `town`, `latitude`, `longitude` and `antenna_height_m`, with a new
application's rules, and leaves any that's missing or null as it was. The application keeps its place
in the queue, its status, its pair and its term. One that has ended gets 409 `already_decided`.
**A pending or active one can't be moved too close to another of ours,** and gets 409 `blocked` with
the `blockers`. Nothing changes, and decisions go on using the old site. So if the repeater really is
at the refused one, withdraw it.

One can be moved into a neighbour's range, and is then in that club's `conflicts`. So every correction
that succeeds also answers with `clashes`: the neighbours' repeaters that block the pair it holds at
its corrected site, in the form and order of blockers. That's `[]` if there are none, or if it's
queued. No other reply has `clashes`.

A search by `town` finds any part of a town. It compares only the letters and digits of both texts,
in any script, ignoring case and accents, so a search that has none narrows nothing.
- The stroke or hook of a letter such as ø, ł or đ counts as an accent, and ı, ß, æ and œ match i,
  ss, ae and oe.
- Every combining mark counts as an accent, including Japanese voicing marks and the vowel signs of
  Hindi or Thai. So a search in those scripts can find more than was meant.
- A word isn't respelled: `muenchen` doesn't find München, `th` doesn't find þ, and `moskva`
  doesn't find Москва.

A list has up to `limit` (100) `items`. If it has a `next`, pass that as `after` for the next page.
An application, a decision, a correction, a load or a removal can be retried safely under an
`Idempotency-Key` header. A renewal needs none, and ignores one: a retry just renews again, and terms
don't add up.

## Neighbouring clubs

    curl -X PUT 127.0.0.1:8080/neighbours/north -H "Authorization: Bearer $PAT" \
      -H 'Content-Type: text/csv' --data-binary @assignments.csv

Another club's download from this service loads as it is. Any other table needs the columns
`callsign`, `latitude`, `longitude` and `output_khz`, in any order. A row whose `status` is `lapsed`
is skipped, and other columns are ignored. A bad table changes nothing, and gets 400 with its first
bad `row`, and the column as `field` if there is one. More than 20,000 rows or 5 MB gets 413.
Lapsed rows count, so a download of over 20,000 rows can't be loaded, even if most have lapsed.

**Take our own rows out of a shared list before you load it.** A row of a loaded table is always a
neighbour's, even if it's one of our repeaters, which would then block itself.

A table with no row below its header gets 400 with `row` 2, even if it's an empty club's download. To
have no table, remove it. One whose rows have all lapsed still loads. An `output_khz` has to be from
28000 to 25000000, so a table in hertz or megahertz is refused. **Nothing notices a table that's cut
short after a whole row, or a wrong output that's in range,** so check the reply's `repeaters`.

A neighbour's repeater blocks by its output, and is listed with a `club` in place of an `id` and a
`channel`. **Inputs aren't compared,** so nothing notices a neighbour that transmits on one of our
inputs, or listens on one of our outputs.

`conflicts` has the ids of our pending and active assignments that the club's repeaters now block,
and each one's channel survey says who does. An active one keeps its pair. A pending one can't be
approved on it, even with `{}`. Propose it again with `{}` to move it, name a channel, or withdraw it.
If no channel fits, it can be rejected, which tells its applicant who blocks it. Otherwise a
rejection gets 409 `fits`.

## What's proved

Here a decision is a proposal, an approval, a rejection, a renewal or a withdrawal. The proofs are of
the rules that work out each decision and correction. The last list below says where they stop.

**Frequencies**
- Every channel in the band plan converts to a whole number of kilohertz and back, and no other
  frequency converts to a channel. No channel's output is on or next to any input.

**Spacing**
- No decision or correction breaks these rules on a band that keeps them: each input is its output
  plus the band's offset, no two pending or active assignments on a channel are within 120 km, and no
  two on adjacent channels are within 40 km. That's in a straight line between the sites on record.
- A queued or pending application can be given any channel that no other repeater blocks, ours or a
  neighbour's. An assignment whose term has ended blocks nothing.
- The service chooses the channel that an application holds if that fits, or else its preferred one,
  or else the lowest that fits.
- A pending application is moved to another pair only if a coordinator names one, or proposes again
  when a neighbour blocks the one that it holds.

**Neighbours**
- No proposal or approval gives an output less than one channel's step from a neighbour's within
  120 km, or less than two steps from one within 40 km. Finding the nearby neighbours is only tested.
  A later load or correction can still put an assignment that close.
- A club's conflicts on a band are exactly the pending and active assignments that its table blocks.
  Putting the bands together for a reply is only tested.
- No table is read as having an output outside 28000 to 25000000. That every output in that range is
  accepted, and that a table with no rows is refused, are only tested.

**Blockers**
- A proposal or an approval that can't fit, and a rejection, name at least one repeater. They list
  each that's in the way just once, and no others.
- A blocker has that repeater's callsign and output, its distance to the nearest 100 m, either its id
  and channel or its club, and nothing else. Neighbours follow ours, in the order they were read in.
- An applicant is shown no blocker's distance. Hiding it drops no blocker, and changes nothing else
  about one. Only a coordinator is answered `blocked`.
- A queued or pending application can be rejected exactly when no channel fits, counting the one that
  it holds. Its own assignment never blocks it. Once it's rejected it holds no pair. An active or
  lapsed one can't be rejected.

**Terms**
- A proposal is pending, with no term. An approval is active, for 365 days. Only a queued or
  pending application can be proposed or approved.
- An active assignment can be renewed until its term ends, and not after. It then lasts 365 days
  from the renewal.
- A decision changes no other assignment, except to lapse one that has expired.
- Unless it's withdrawn, an approved assignment never changes its pair or has its term cut. Only a
  correction moves its site.
- Anything that's queued, pending, active or lapsed can be withdrawn, and then has no assignment. That
  it then leaves the directory and the download is only tested.
- Once an assignment has lapsed, it can only be withdrawn. No decision that begins after a rejection
  or a withdrawal can undo it.

**Corrections**
- A queued application can always be corrected, and one that has ended never can. A pending or active
  one is refused exactly when others of ours block its pair at the new site, and the refusal lists
  just those.
- A correction saves each detail that it gives, keeps the rest, and moves its assignment to the new
  site. No decision changes a detail. That a search then finds the new town is only tested.
- It changes nobody's status, pair or term, except to save the lapse of a term that has already ended.
- It's saved with its time and the signed-in coordinator's name, which no decision changes. It leaves
  `decided_by` and `decided_at` alone.
- The clashes for a site and a channel are exactly the neighbours that block it, in the order they
  were read in. For a pending or active assignment, there are none exactly when those neighbours put it
  in no conflict. That a reply goes by the corrected site, the pair that's held and every club's
  nearby repeaters is only tested.

**Who decides**
- Only a caller who is signed in as a coordinator can propose, approve, reject or correct.
- Every decision goes by its application's own band and site.
- A renewal or a withdrawal gives nobody a pair, and makes nothing active that wasn't.
- A proposal, an approval or a rejection is saved with its time and the name of the coordinator who
  is signed in. A withdrawal is too, or with the application's address if the caller is an applicant.
  Neither changes the other's name or time, and a renewal or a refusal changes none of them.
- Confirming an address succeeds only if the check of its code has passed.

**Where the proofs stop.** The rules above rely on these, which are only tested:
- **The database.** That a band is read and saved whole, and that two coordinators who act at once
  take turns. That an applicant reaches only their own applications. That no other write, such as
  applying or loading a table, changes an assignment, a status or a repeater's details.
- **The routes.** That each passes its request to the rules, with the right action and time, and
  reports their answer. So where a rule says that something can be done, it isn't proved that the
  request succeeds, and any request might get a 500.
- **Positions.** Distances are proved between points in space. Working out a site's point from its
  latitude and longitude isn't.
- **Signing in.** Who a token belongs to, and which address a new one is saved for.
- **What's read and sent.** The JSON and CSV, and the channel survey's free and blocked lists.

## What's checked at run time

Postgres refuses a commit that leaves two assignments too close, a pair off its band's spacing or
offset, or a rejection with no blockers, whichever program makes it. The migration that adds the
spacing rules checks the saved assignments too, and the server won't start until they keep them.
Before each save, the server also checks the assignment that's being decided against the rest.
Neither check covers neighbours' repeaters, since a table may block an assignment that stays.

## What's only tested

- **Taking turns.** Two approvals, a renewal against a neighbour's approval as the term ends, a
  rejection against its blocker's withdrawal, and a proposal, approval or renewal against its own
  withdrawal are each tried with one stopped at every point in its transaction. So are two people
  who take the same action on one application, to see whose name is saved, a pending application's
  rejection against its approval, and a lapsed one's withdrawal against an approval on its pair. Two
  real servers are raced too.
- **Corrections at once.** A correction is stopped at every point against another, an approval, a
  withdrawal and a load, and two are raced on two real servers. One is also cut off by simulated
  faults, to see that it's saved whole or not at all.
- **Loading a table.** A load and a proposal or an approval are each stopped at every point while the
  other runs, and a load is raced against an approval on two real servers. Loads are also cut off by
  simulated faults. Reading CSV is tested by examples, on drawn outputs, and on tables that are cut at
  every byte or lose their line breaks. Blocking, conflicts and clashes are tested against a plain list.
- **Expiry in replies.** They agree with decisions on when a term ends, even if a server's clock is
  wrong.
- **Privacy.** No reply to the public or to another applicant depends on a site, an antenna, an
  address or an unpublished application, apart from what NOTES.md says of blockers and of ids. Which
  repeaters block an application, and the channels that coordinators assign, do depend on nearby
  sites. Nor does a reply depend on a neighbour's site, apart from whom it blocks. How long a reply
  takes isn't tested.
- **The replies, the directory and the download,** by examples and against a plain list of repeaters.
- **Town searches,** on drawn towns and spellings, and on towns that an earlier release saved. Each
  start checks the saved search keys. With 100,000 to correct, that took 6 s once, and then 0.4 s.
- **Storage.** Repeating a write adds no rows to the database once its limit is reached, and a
  renewal adds none at all.
- Mailed codes, tokens, and who may read what.

A decision or a correction reads its whole band, and took about 0.1 s on one of 10,800 assignments.
Beside 2,000 assignments, a table of 20,000 repeaters loaded in 0.3 s, and a decision then took under
0.1 s. With 100 such tables, a decision took 0.4 s and listing them 3 s.

- A load starts again if a decision or a correction overlaps it, and may then hold other writes up.
  Beside hundreds of decisions a second, one of the largest tables took up to 1.4 s. With two such
  loads at once, one took 13 s, and 2 of 8,638 decisions got 503. If a single try takes over 2 s,
  constant decisions can make the load get 503. Nothing is saved by either, so send it again.
- A reply lists every blocker. A rejection with 200,000 worked, and one with 400,000 ran out of
  memory. A page of many very large rejections may need a smaller `limit`. A correction lists every
  clash, and took 2 s with 400,000.
