# Repeater frequency coordination

A repeater is a radio station that listens on one frequency and retransmits on another. Two that are
close together interfere if their frequencies are close too, so a regional radio club decides who
may use which. This is that club's HTTP service, which keeps its data in Postgres.

An **applicant** confirms their email address and applies for a repeater. One of the club's
**coordinators** gives it frequencies that are clear of the repeaters nearby, and it then appears in
a public directory.

## How it works

The **band plan** divides each band, such as 2m, into numbered **channels**. A channel stands for a
**pair** of frequencies: the **output** that a repeater transmits on, and the **input** that it
listens on, which is the output plus the band's offset. The record that an application has a pair is
its **assignment**.

The service keeps two repeaters on one channel more than 120 km apart, and two on adjacent channels
more than 40 km apart. A repeater that's too close to a site **blocks** that channel there, and is
called a **blocker**. A channel that nothing blocks **fits**. Coordinators can also load the tables of
other clubs, called **neighbours**, so that new pairs keep clear of their repeaters too.

An application always has one of these statuses:

| Status | What it means |
|-|-|
| `queued` | It's waiting for a coordinator, and holds no pair. |
| `pending` | A coordinator has proposed a pair, which is held for it but isn't published. |
| `active` | A coordinator has approved it. It's in the directory, and holds its pair for a **term** of 365 days, which can be renewed. |
| `lapsed` | Its term ended, so its pair is free and its holder has to apply again. It stays in the directory until it's withdrawn. |
| `rejected` | No channel fitted, and it names the repeaters that blocked it. |
| `withdrawn` | Its applicant or a coordinator ended it. |

A **decision** is a proposal, an approval, a rejection, a renewal or a withdrawal. A coordinator can
also make a **correction** to an application's town, site or antenna height.

NOTES.md lists the rules that must always hold, and the smaller ones that aren't given here.

## Trying it

This takes one repeater from an empty database to the directory. It needs Stet, Postgres 14 or later,
`openssl` and curl 7.82 or later. Run it all in one shell, from the project's top folder.

First build the server and start it, with one coordinator, Pat. With no `DATABASE_URL`,
`with-database` gives it a new, empty database. `SMTP=log` puts mail in the log instead of sending it.

```sh
stet build
unset DATABASE_URL
PAT=$(openssl rand -hex 16)
COORDINATOR_TOKENS=pat:$PAT MAIL_FROM=club@example.org SMTP=log DATA=$(mktemp -d) \
  kit/bin/with-database tmp/main > server.log 2>&1 &
until curl -sf 127.0.0.1:8080/healthz > /dev/null; do sleep 1; done
```

Ann asks for a code, reads it from her mail, and exchanges it for a token. That reply is
`{"token":"…"}`.

```sh
curl -s 127.0.0.1:8080/email-codes --json '{"email": "ann@example.com"}'
until grep -q 'coordination is: ' server.log; do sleep 1; done
CODE=$(sed -n 's/.*coordination is: \([a-z0-9-]*\).*/\1/p' server.log)
TOKEN=$(curl -s 127.0.0.1:8080/tokens --json '{"email": "ann@example.com", "code": "'$CODE'"}' |
  cut -d '"' -f 4)
```

She applies, and her application is queued. The replies here are wrapped, and your times will differ.

```sh
curl -s 127.0.0.1:8080/applications -H "Authorization: Bearer $TOKEN" --json '{
  "callsign": "W1AW", "town": "Newington", "latitude": 41.7148, "longitude": -72.7272,
  "antenna_height_m": 30, "band": "2m", "preferred_channel": 23}'
```
```json
{"id":1,"email":"ann@example.com","callsign":"W1AW","town":"Newington","latitude":41.7148,
 "longitude":-72.7272,"antenna_height_m":30,"band":"2m","preferred_channel":23,
 "applied_at":"2027-01-07T19:00:00.000Z","status":"queued","blockers":[]}
```

Pat finds it in the queue, has the service propose a pair, and approves that. The proposal's reply has
the status `pending` and channel 23, since the one that she prefers fits. This is the approval's.

```sh
curl -s 127.0.0.1:8080/queue -H "Authorization: Bearer $PAT"
curl -s 127.0.0.1:8080/applications/1/propose -H "Authorization: Bearer $PAT" --json '{}'
curl -s 127.0.0.1:8080/applications/1/approve -H "Authorization: Bearer $PAT" --json '{}'
```
```json
{"id":1,"email":"ann@example.com","callsign":"W1AW","town":"Newington","latitude":41.7148,
 "longitude":-72.7272,"antenna_height_m":30,"band":"2m","preferred_channel":23,
 "applied_at":"2027-01-07T19:00:00.000Z","status":"active","channel":23,"output_khz":146940,
 "input_khz":146340,"expires_at":"2028-01-07T19:01:00.000Z","blockers":[],"decided_by":"pat",
 "decided_at":"2027-01-07T19:01:00.000Z"}
```

Now anyone can find the repeater in the directory.

```sh
curl -s '127.0.0.1:8080/directory?band=2m&town=newington&status=active'
```
```json
{"items":[{"id":1,"callsign":"W1AW","town":"Newington","band":"2m","channel":23,
 "output_khz":146940,"input_khz":146340,"status":"active",
 "expires_at":"2028-01-07T19:01:00.000Z"}]}
```

When you've finished, stop the server and its database.

```sh
kill $!
```

## Running it for a club

Run `tmp/main` with these settings. It makes its own tables, and any number of copies can share one
database.

| Setting | What it is |
|-|-|
| `DATABASE_URL` | The database, such as `postgres://club@localhost/repeaters`. |
| `COORDINATOR_TOKENS` | A `name:token` for each coordinator, separated by commas. |
| `SMTP`, `SMTP_LOGIN` | The mail relay's `HOST:PORT`, and `user:password@HOST` if it needs a login. |
| `MAIL_FROM` | The address that codes are mailed from. |
| `HOST`, `PORT`, `HOSTS` | Where it listens, which is 127.0.0.1:8080 by default, and the names that it answers to. |
| `STET_BEHIND_PROXY` | Set it to `https` behind the proxy that provides TLS. Otherwise all callers count as one client, and a stranger can use up everyone's hourly allowance for confirming addresses. |

When you upgrade, stop the old copies first, since one that's still serving goes on by its own rules.
A build from before neighbours' tables can't start again once this one has run. What an earlier
release saved can still be used, even a town or a table that would be refused today.

**A restored backup brings back a token that has since been replaced.** So someone who confirmed their
address again because their token had leaked has to do it once more.

## Using it

| Who may call | Route | What it does |
|-|-|-|
| Anyone | `GET /bands` | Shows the band plan. |
| | `GET /bands/:band/outputs/:khz` | Finds the channel that has this output. |
| | `GET /directory` | Lists active and lapsed assignments. It takes `band`, `town` and `status`. |
| | `POST /email-codes`, `POST /tokens` | Mails a code, and exchanges it for a token. |
| | `GET /healthz` | Says whether the server is ready. |
| An applicant | `GET /me` | Shows their address, and when their token expires. |
| | `POST /applications` | Applies for a repeater. `preferred_channel` is optional. |
| Its applicant, or a coordinator | `GET /applications`, `GET /applications/:id` | Shows each application with its status, and its pair or its blockers. |
| | `POST /applications/:id/renew` | Makes an active assignment last 365 days from now. |
| | `POST /applications/:id/withdraw` | Ends a queued, pending, active or lapsed one. It frees any pair that it holds, and leaves the directory and the download. |
| A coordinator | `GET /queue` | Lists queued and pending applications, oldest first. |
| | `GET /applications/:id/channels` | Surveys its band, giving the suggested pair, the free ones, and who blocks each of the rest. |
| | `POST /applications/:id/propose` | Holds a pair for a queued or pending one, which makes it `pending`. |
| | `POST /applications/:id/approve` | Makes a queued or pending one `active`. |
| | `POST /applications/:id/reject` | Rejects a queued or pending one that no channel fits, records its blockers, and frees any pair that it holds. |
| | `POST /applications/:id/correct` | Corrects a queued, pending or active one's town, site or antenna height. |
| | `GET /assignments.csv` | Downloads the full table, with sites and pending assignments. |
| | `PUT /neighbours/:club` | Replaces a neighbour's whole table, from CSV. |
| | `GET /neighbours` | Lists each neighbour's `club`, `repeaters`, `loaded_by`, `loaded_at` and `conflicts`. |
| | `DELETE /neighbours/:club` | Removes its table. |

A list has up to `limit` (100) `items`. If it has a `next`, pass that as `after` for the next page.

A request that applies, proposes, approves, rejects, withdraws, corrects, loads or removes can be
retried safely under an `Idempotency-Key` header. A renewal needs none, and ignores one, since a retry
just renews again and terms don't add up.

### Deciding an application

`propose` and `approve` take `{"channel": 23}`, or `{}` to let the service choose. It chooses the
first that fits of the channel that the application holds, its preferred one, and the rest from the
lowest. But approving a pending application with `{}` only ever gives it the channel that it holds.

If the channel doesn't fit, or none does, the answer is 409 with the code `blocked` and a list of
`blockers`. Each has a `callsign` and an `output_khz`. One of ours also has its `id` and `channel`, and
a neighbour's has its `club`. Only coordinators see a blocker's `distance_km`.

An application can be rejected only when no channel fits, and its applicant is then told who blocks
it. Otherwise a rejection gets 409 `fits`. So to be rid of a bogus application, withdraw it.

An application's `decided_by` and `decided_at` say which coordinator last proposed, approved or
rejected it, and when. `corrected_by` and `corrected_at` say which last corrected it. `withdrawn_by`
is a coordinator's name or the applicant's address, and comes with `withdrawn_at`. Nothing else
changes these, and nor does a request that's refused. Each is absent until that has happened, and for
what happened before they were kept.

### Loading a neighbour's table

```
curl -X PUT 127.0.0.1:8080/neighbours/north -H "Authorization: Bearer $PAT" \
  -H 'Content-Type: text/csv' --data-binary @assignments.csv
```

Another club's download from this service loads as it is. Any other table needs the columns
`callsign`, `latitude`, `longitude` and `output_khz`, in any order. A row whose `status` is `lapsed`
is skipped, and other columns are ignored.

**Take our own rows out of a shared list before you load it.** A row of a loaded table is always a
neighbour's, even if it's one of our repeaters, which would then block itself.

A table that's refused changes nothing:
- A bad table gets 400 with its first bad `row`, and the column as `field` if there is one.
- An `output_khz` has to be from 28000 to 25000000, so a table in hertz or megahertz is refused.
- A table with no row below its header gets 400 with `row` 2, even if it's an empty club's download.
  To have no table, remove it. One whose rows have all lapsed still loads.
- A table of more than 20,000 rows or 5 MB gets 413. Lapsed rows count, so a download of over 20,000
  rows can't be loaded, even if most have lapsed.

**Nothing notices a table that's cut short after a whole row, or a wrong output that's in range,** so
check the reply's `repeaters`.

A neighbour may have another band plan, so its repeaters block by their outputs. One counts as on our
channel if its output is less than the step between two channels from that channel's, and as adjacent
if it's less than two steps away. **Inputs aren't compared,** so nothing notices a neighbour that
transmits on one of our inputs, or listens on one of our outputs.

A table loads even if it blocks a pair that one of ours already holds. The club's `conflicts` has the
ids of the pending and active assignments that it now blocks, and each one's survey says which
repeaters do. An active one keeps its pair, and can be renewed. A pending one goes on holding its pair
but can't be approved on it, even with `{}`. Propose it again with `{}` to move it, name a channel, or
withdraw it. If no channel fits, it can be rejected.

### Correcting an application

`correct` takes one or more of `town`, `latitude`, `longitude` and `antenna_height_m`, with a new
application's rules, and leaves any that's missing or null as it was. The application keeps its place
in the queue, its status, its pair and its term. One that has ended gets 409 `already_decided`. To
change a callsign or a band, withdraw the application and apply again.

**A pending or active one can't be moved too close to another of ours.** That gets 409 `blocked`, with
just our repeaters as the `blockers`. Nothing changes, and decisions go on using the old site. So if
the repeater really is at the refused one, withdraw it.

A neighbour never stops a correction. An assignment that's moved into its range is then in that club's
`conflicts`. So a correction that succeeds also answers with `clashes`, which lists the neighbours'
repeaters that block its pair at the corrected site, in the form and order of blockers. That's `[]` if
there are none, or if it's queued. No other reply has `clashes`.

### Searching by town

A search by `town` finds any part of a town. It compares only the letters and digits of both texts,
in any script, ignoring case and accents, so a search that has none narrows nothing.
- Only some strokes and hooks count as accents. Those of the commoner Latin letters, such as ø, ł and
  đ, do. But `hill` doesn't find ɦill, and `Талгар` doesn't find Талғар.
- The letters ı, ß, æ and œ match i, ss, ae and oe.
- Every combining mark counts as an accent, including Japanese voicing marks and the vowel signs of
  Hindi or Thai. So a search in those scripts can find more than was meant.
- A word isn't respelled, so `muenchen` doesn't find München, `th` doesn't find þ, and `moskva`
  doesn't find Москва.

## How much it can handle

A decision or a correction reads its whole band, and took about 0.1 s on one of 10,800 assignments.
Beside 2,000 assignments, a table of 20,000 repeaters loaded in 0.3 s, and a decision then took under
0.1 s. With 100 such tables, a decision took 0.4 s and listing them 3 s.

A load starts again if a decision or a correction overlaps it, and may then hold other writes up.
Beside hundreds of decisions a second, one of the largest tables took up to 1.4 s. With two such loads
at once, one took 13 s, and 2 of 8,638 decisions got 503. If a single try takes over 2 s, constant
decisions can make the load get 503. Such a request saves nothing, so send it again.

A reply lists every blocker. Making a rejection with 200,000 blockers worked, but reading it can get
500 on a busy machine. Making one with 400,000 ran out of memory. A page of many very large rejections
may need a smaller `limit`. A correction lists every clash, and took 2 s with 400,000.

Each start checks the keys that towns are searched by. With 100,000 to correct, that took 6 s once,
and then 0.4 s.

## What's proved

`stet prove` shows that the rules below hold for every input, and not just for those that a test
tries. The proofs are of the code that works out each decision and correction, and the last list says
where they stop.

**Frequencies**
- Every channel in the band plan converts to a whole number of kilohertz and back, and no other
  frequency converts to a channel. No channel's output is on or next to any input.

**Spacing**
- No decision or correction breaks these rules on a band that keeps them: each input is its output
  plus the band's offset, no two pending or active assignments on a channel are within 120 km, and no
  two on adjacent channels are within 40 km. That's in a straight line between the sites on record.
- A queued or pending application can be given any channel that no other repeater blocks, ours or a
  neighbour's. An assignment whose term has ended blocks nothing.
- The service chooses the channel that an application holds if that fits, or else its preferred one,
  or else the lowest that fits.
- A pending application is moved to another pair only if a coordinator names one, or proposes again
  when a neighbour blocks the one that it holds.

**Neighbours**
- No proposal or approval gives an output less than one channel's step from a neighbour's within
  120 km, or less than two steps from one within 40 km. Finding the nearby neighbours is only tested.
  A later load or correction can still put an assignment that close.
- A club's conflicts on a band are exactly the pending and active assignments that its table blocks.
  Putting the bands together for a reply is only tested.
- No table is read as having an output outside 28000 to 25000000. That every output in that range is
  accepted, and that a table with no rows is refused, are only tested.

**Blockers**
- A proposal or an approval that can't fit, and a rejection, name at least one repeater. They list
  each that's in the way just once, and no others.
- A blocker has that repeater's callsign and output, its distance to the nearest 100 m, either its id
  and channel or its club, and nothing else. Neighbours follow ours, in the order they were read in.
- An applicant is shown no blocker's distance. Hiding it drops no blocker, and changes nothing else
  about one. Only a coordinator is answered `blocked`, or is sent `clashes`.
- A queued or pending application can be rejected exactly when no channel fits, counting the one that
  it holds. Its own assignment never blocks it. Once it's rejected it holds no pair. An active or
  lapsed one can't be rejected.

**Terms**
- A proposal is pending, with no term. An approval is active, for 365 days. Only a queued or
  pending application can be proposed or approved.
- An active assignment can be renewed until its term ends, and not after. It then lasts 365 days
  from the renewal.
- A decision changes no other assignment, except to lapse one that has expired.
- Unless it's withdrawn, an approved assignment never changes its pair or has its term cut. Only a
  correction moves its site.
- Anything that's queued, pending, active or lapsed can be withdrawn, and then has no assignment. That
  it then leaves the directory and the download is only tested.
- Once an assignment has lapsed, it can only be withdrawn. No decision that begins after a rejection
  or a withdrawal can undo it.

**Corrections**
- A queued application can always be corrected, and one that has ended never can. A pending or active
  one is refused exactly when others of ours block its pair at the new site, and the refusal lists
  just those.
- A correction saves each detail that it gives, keeps the rest, and moves its assignment to the new
  site. No decision changes a detail. That a search then finds the new town is only tested.
- It changes nobody's status, pair or term, except to save the lapse of a term that has already ended.
- It's saved with its time and the signed-in coordinator's name, which no decision changes. It leaves
  `decided_by` and `decided_at` alone.
- The clashes for a site and a channel are exactly the neighbours that block it, in the order they
  were read in. For a pending or active assignment, there are none exactly when those neighbours put it
  in no conflict. That a reply goes by the corrected site, the pair that's held and every club's
  nearby repeaters is only tested.

**Who decides**
- Only a caller who is signed in as a coordinator can propose, approve, reject or correct.
- Every decision goes by its application's own band and site.
- A renewal or a withdrawal gives nobody a pair, and makes nothing active that wasn't.
- A proposal, an approval or a rejection is saved with its time and the name of the coordinator who
  is signed in. A withdrawal is too, or with the application's address if the caller is an applicant.
  Neither changes the other's name or time, and a renewal or a refusal changes none of them.
- Confirming an address succeeds only if the check of its code has passed.

**Where the proofs stop.** The rules above rely on the following, which are only tested:
- **The database** reads and saves a band whole, and has two coordinators who act at once take turns.
  An applicant reaches only their own applications. No other write, such as applying or loading a
  table, changes an assignment, a status or a repeater's details.
- **Each route** passes its request to the rules, with the right action and time, and reports their
  answer. So where a rule says that something can be done, it isn't proved that the request succeeds,
  and any request might get a 500.
- **A site's position** is worked out correctly from its latitude and longitude. Distances are proved
  only between points in space.
- **Signing in** finds who a token belongs to, and a new token is saved for the right address.
- **The JSON and CSV** are read and written correctly, and so are a survey's free and blocked lists.

## What's checked at run time

Postgres refuses a commit that leaves two assignments too close, a pair off its band's spacing or
offset, or a rejection with no blockers, whichever program makes it. The migration that adds the
spacing rules checks the saved assignments too, and the server won't start until they keep them.
Before each save, the server also checks the assignment that's being decided against the rest.
Neither check covers neighbours' repeaters, since a table may block an assignment that stays.

## What's only tested

`stet test --scripts` runs these tests. Most run the real server on a simulated network and clock, and
the scripts in test/ run the built program.

- **People who act at once take turns.** In each of these races, one request is stopped at every point
  in its transaction while the other runs. Approvals, corrections, a rejection and a load are also
  raced on two real servers.
  - An approval races another approval, a renewal as the term ends, a lapsed assignment's withdrawal,
    and its own pending application's rejection.
  - A withdrawal races a proposal, an approval or a renewal of the same application, and a rejection
    that names it as a blocker.
  - Two people take the same action on one application, to see whose name is saved.
  - A correction races another correction, an approval, a withdrawal and a load.
  - A load races a proposal and an approval.
- **A correction or a load is saved whole or not at all,** when it's cut off by simulated faults.
- **Tables are read correctly.** That's tested by examples, on random outputs, and on tables that are
  cut at every byte or lose their line breaks.
- **The replies, the directory and the download are right.** They're tested by examples and against a
  plain list of repeaters, and so are blocking, conflicts and clashes.
- **Replies agree with decisions on when a term ends,** even if a server's clock is wrong.
- **Private details stay private.** No reply to the public or to another applicant depends on a site,
  an antenna, an address or an unpublished application, apart from what NOTES.md says of blockers and
  of ids. Which repeaters block an application, and the channels that coordinators assign, do depend
  on nearby sites. Nor does a reply depend on a neighbour's site, apart from whom it blocks. How long
  a reply takes isn't tested.
- **A search finds the right towns.** That's tested on random towns and spellings.
- **What earlier releases saved still works,** including their towns, rejections, tokens and the
  replies that they kept for a retry.
- **Repeating a write doesn't fill the database.** It adds no rows once its limit is reached, and a
  renewal adds none at all.
- **Mailed codes and tokens work only for their owners, until they expire.** Each caller can read only
  what they may.
