# Repeater frequency coordination

An HTTP service on Postgres, with which a radio club assigns repeater frequency pairs. Repeaters on
one channel are kept more than 120 km apart, and those on adjacent channels more than 40 km.
NOTES.md has the open questions, and the smaller rules.

## Running it

Build it with `stet build`. It needs a database on Postgres 14 or later, and makes its own tables.
Any number of copies can share one.

    export DATABASE_URL=postgres://club@localhost/repeaters
    export PAT=$(openssl rand -hex 16)
    COORDINATOR_TOKENS=pat:$PAT MAIL_FROM=club@example.org SMTP=log tmp/main

| Setting | |
|-|-|
| `COORDINATOR_TOKENS` | `name:token` for each coordinator, separated by commas |
| `SMTP`, `SMTP_LOGIN` | The mail relay's `HOST:PORT`, and `user:password@HOST` if it needs a login. `SMTP=log` prints mail, for trying it out |
| `MAIL_FROM` | The address that codes are mailed from |
| `HOST`, `PORT`, `HOSTS` | Where it listens (127.0.0.1:8080), and the names that it answers to |

An applicant confirms their address, with the code from the mail, and applies:

    curl 127.0.0.1:8080/email-codes --json '{"email": "ann@example.com"}'
    curl 127.0.0.1:8080/tokens --json '{"email": "ann@example.com", "code": "'$CODE'"}'
    curl 127.0.0.1:8080/applications -H "Authorization: Bearer $TOKEN" --json '{
      "callsign": "W1AW", "town": "Newington", "latitude": 41.7148, "longitude": -72.7272,
      "antenna_height_m": 30, "band": "2m", "preferred_channel": 23}'

A coordinator decides, and the repeater is then in the directory:

    curl 127.0.0.1:8080/queue -H "Authorization: Bearer $PAT"
    curl 127.0.0.1:8080/applications/1/propose -H "Authorization: Bearer $PAT" --json '{}'
    curl 127.0.0.1:8080/applications/1/approve -H "Authorization: Bearer $PAT" --json '{"channel": 23}'
    curl '127.0.0.1:8080/directory?band=2m&town=newington&status=active'

## Routes

| Who | Route | |
|-|-|-|
| Anyone | `GET /bands` | The band plan |
| | `GET /bands/:band/outputs/:khz` | The channel that has this output |
| | `GET /directory` | Active and lapsed assignments. It takes `band`, `town` and `status` |
| | `POST /email-codes`, `POST /tokens` | Mails a code, and exchanges it for a token |
| | `GET /healthz` | Whether the server is ready |
| An applicant | `GET /me` | Their address, and when their token expires |
| | `POST /applications` | Applies. `preferred_channel` is optional |
| Its applicant, or a coordinator | `GET /applications`, `GET /applications/:id` | Applications, each with its status, and its pair or its blockers |
| | `POST /applications/:id/renew` | Makes an active assignment last 365 days from now |
| | `POST /applications/:id/withdraw` | Ends a queued, pending or active one, and frees its pair |
| A coordinator | `GET /queue` | Queued and pending applications, oldest first |
| | `GET /applications/:id/channels` | The suggested pair, the free ones, and who blocks each of the rest |
| | `POST /applications/:id/propose` | Holds a pair, which makes it `pending` |
| | `POST /applications/:id/approve` | Makes a queued or pending one `active` |
| | `POST /applications/:id/reject` | Rejects one that no channel fits, and records its blockers |
| | `GET /assignments.csv` | The full table, with sites and pending assignments |

`propose` and `approve` take `{"channel": 23}`, or `{}` to let the service choose. If that can't
fit, they answer 409 with the code `blocked` and a list of `blockers`.

A list has up to `limit` (100) `items`. If it has a `next`, pass that as `after` for the next page.
An application or a decision can be retried safely under an `Idempotency-Key` header.

## What's proved

- Every channel in the band plan converts to a whole number of kilohertz and back, and no other
  frequency converts to a channel. No channel's output is on or next to any input.
- If a band's assignments keep these rules, they still do after any decision: each input is its
  output plus the band's offset, no two pending or active ones on a channel are within 120 km, and no
  two on adjacent channels are within 40 km. That's the straight line between the sites' stored
  positions. Working out a position from its latitude and longitude is only tested.
- A queued application can be given any channel that fits, and a proposal that can't fit has at
  least one blocker.
- An application is rejected only if no channel fits. The rejection names at least one repeater, and
  each that it names really is in the way.
- A decision changes nobody else's assignment, except to lapse one that has expired. Unless it's
  withdrawn, an approved assignment never moves or has its term cut. A lapse, a rejection or a
  withdrawal is final.

## What's checked at run time, or only tested

Those proofs are about one decision at a time. Loading and saving a band under its lock, so that two
coordinators take turns, is tested in simulation and by racing two real servers. Before each save,
the assignment that's being decided is checked once more against the rest, and the database refuses
a rejection with no blockers. Nothing checks rows that another program writes.

Confirming an address, who may see and do what, the choice of a suggested channel, the length of a
term, the replies, the directory and the download are only tested.

A decision reads its whole band, and took about 0.1 s on one of 10,800 assignments.
