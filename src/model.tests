// Takes generated steps on the server and on a plain list that's written from SPEC.md and NOTES.md.
// This covers what the proofs leave out: the routes, the loading and saving, and the replies.
import csv
import json
import sim
import server/scenarios { Reply, TestClient, anonymous, day, move_clock }
import ./scenes {
  act, applicant, application_body, coordinator, correct, each_field, each_line, submit, table_of,
  upload, with_server,
}

type Index = Int where 0 <= it <= 4
type Channel = Int where 1 <= it <= 4  // They're all on 10 m.

type Step =
  | propose(Index, Channel?)
  | approve(Index, Channel?)
  | reject(Index)
  | renew(Index)
  | withdraw(Index)
  | correct(Index, Site)
  | wait_200_days
  | load(Club, Table)
  | remove(Club)

// A correction moves a repeater to where one of them began, or out of everyone's range.
const latitudes = [41.0, 41.1, 41.3, 41.9, 42.3, 45.0]
type Site = Int where 0 <= it <= 5

type Club = east | north

// A neighbour's site is so many quarters of a degree from 41 north, and its output so many half
// steps from channel 1's.
type Quarters = Int where -2 <= it <= 8
type HalfSteps = Int where -4 <= it <= 10
type Table = List<(Quarters, HalfSteps)> where it.size <= 3
type Tables = Map<Club, Table>

type Steps = List<Step> where it.size <= 20

data Repeater {
  latitude: F64,
  preferred: Int? = none,
  status: Text = "queued",
  channel: Int = 0,
  days_left: Int = 0,
  decided_by: Text? = none,
  corrected_by: Text? = none,
  withdrawn_by: Text? = none,
}

data Person { client: TestClient, name: Text }

fn some_coordinator() -> Person {
  name = sim.one_of(["pat", "sam", "1"])
  Person { client: coordinator(name), name }
}

// The callsigns of this club's repeaters that block any of these channels.
fn theirs_in_the_way(tables: Tables, club: Club, latitude: F64, channels: [Int]) -> List<Text> {
  var callsigns = List<Text>()
  for i, (quarters, half_steps) in tables.get(club) else return [] {
    km = (41.0 + F64(quarters) / 4.0 - latitude).abs() * 111.0
    apart = channels.map(channel => (half_steps - 2 * (channel - 1)).abs())
    if apart.any(halves => halves < 2 and km <= 120.0 or halves < 4 and km <= 40.0) {
      callsigns.push("{club.name.upper_ascii()}{i}")
    }
  }

  callsigns
}

fn is_free(all: [Repeater], tables: Tables, at: Int, channel: Int) -> Bool {
  in_the_way(all, at, channel).is_empty()
    and Club.all.all(
      club => theirs_in_the_way(tables, club, all[at].latitude, [channel]).is_empty()
    )
}

fn in_the_way(all: [Repeater], at: Int, channel: Int) -> List<Int> {
  List.filled_by(all.size, i => i).filter(i => {
    km = (all[i].latitude - all[at].latitude).abs() * 111.0
    apart = (all[i].channel - channel).abs()
    i != at
      and all[i].status is "pending" | "active"
      and (apart == 0 and km <= 120.0 or apart == 1 and km <= 40.0)
  })
}

fn suggestion(all: [Repeater], tables: Tables, at: Int) -> Int? {
  in_order: List<Int> = [all[at].channel, all[at].preferred else 0, 1, 2, 3, 4]
  in_order.first_where(channel => channel != 0 and is_free(all, tables, at, channel))
}

fn expect_blockers(reply: Reply, all: [Repeater], tables: Tables, at: Int, channels: [Int]) {
  theirs = Club.all.flat_map(club => theirs_in_the_way(tables, club, all[at].latitude, channels))
  ours = reply.int_at("blockers.size") - theirs.size
  expect each_field(reply, "blockers", "callsign")[ours..] == theirs

  // Only ours have an id.
  named = List.filled_by(ours, i => reply.int_at("blockers.{i}.id") - 1)
  expect named.size == Set.of(named).size
  expect Set.of(named) == Set.of(channels.flat_map(channel => in_the_way(all, at, channel)))
}

fn assign(
  edit all: List<Repeater>,
  tables: Tables,
  at: Int,
  action: Str,
  named: Int?,
  status: Str,
) {
  by = some_coordinator()
  reply = act(by.client, at + 1, action, named)
  is_confirming = action == "approve" and named is none and all[at].status == "pending"
  wanted = if is_confirming { some(all[at].channel) } else { named }
  if all[at].status is not "queued" | "pending" {
    expect reply.text_at("code") == "already_decided"
  } else if (wanted else suggestion(all, tables, at)) is some(channel)
      and is_free(all, tables, at, channel) {
    expect reply.status() == 200
    all[at] = Repeater { ..all[at], status, channel, days_left: 365, decided_by: by.name }
  } else if wanted is some(channel) {
    expect_blockers(reply, all, tables, at, [channel])
  } else {
    expect_blockers(reply, all, tables, at, [1, 2, 3, 4])
  }
}

fn expect_clashes(reply: Reply, all: [Repeater], tables: Tables, at: Int) {
  held: List<Int> = if all[at].status == "queued" { [] } else { [all[at].channel] }
  named = each_field(reply, "clashes", "callsign")
  expect named == Club.all.flat_map(club => theirs_in_the_way(tables, club, all[at].latitude, held))

  // No correction leaves a conflict without saying so.
  expect named.is_empty() == Club.all.all(club => not conflicts(all, tables, club).has(at + 1))
}

fn move_repeater(edit all: List<Repeater>, tables: Tables, at: Int, latitude: F64) {
  by = some_coordinator()
  reply = correct(by.client, at + 1, json.object().put("latitude", latitude).finish())
  var moved = all
  moved[at] = Repeater { ..all[at], latitude, corrected_by: by.name }
  if all[at].status is not "queued" | "pending" | "active" {
    expect reply.text_at("code") == "already_decided"
  } else if all[at].status == "queued" or in_the_way(moved, at, all[at].channel).is_empty() {
    expect reply.status() == 200
    all = moved
    expect_clashes(reply, all, tables, at)
  } else {
    // Neighbours have no say in it.
    expect_blockers(reply, moved, Tables(), at, [all[at].channel])
  }
}

fn take_step(edit all: List<Repeater>, edit tables: Tables, step: Step) {
  match step {
    :propose(at, wanted) => assign(edit all, tables, at, "propose", wanted, "pending")
    :approve(at, wanted) => assign(edit all, tables, at, "approve", wanted, "active")
    :reject(at) => {
      by = some_coordinator()
      reply = act(by.client, at + 1, "reject")
      if all[at].status is not "queued" | "pending" {
        expect reply.status() == 409 and reply.text_at("code") == "already_decided"
      } else if suggestion(all, tables, at) is none {
        expect_blockers(reply, all, tables, at, [1, 2, 3, 4])
        all[at] = Repeater { ..all[at], status: "rejected", channel: 0, decided_by: by.name }
      } else {
        expect reply.status() == 409 and reply.text_at("code") == "fits"
      }
    }
    :renew(at) => {
      is_active = all[at].status == "active"
      expect act(coordinator(), at + 1, "renew").status() == if is_active { 200 } else { 409 }
      if is_active { all[at].days_left = 365 }
    }
    :withdraw(at) => {
      is_open = all[at].status is "queued" | "pending" | "active" | "lapsed"
      by = some_coordinator()
      expect act(by.client, at + 1, "withdraw").status() == if is_open { 200 } else { 409 }
      if is_open {
        all[at] = Repeater { ..all[at], status: "withdrawn", channel: 0, withdrawn_by: by.name }
      }
    }
    :correct(at, site) => move_repeater(edit all, tables, at, latitudes[site])
    :load(club, rows) => {
      sheet = table_of(List.filled_by(rows.size, i => {
        ("{club.name}{i}", 41.0 + F64(rows[i].0) / 4.0, 29_620 + 10 * rows[i].1)
      }))

      reply = upload(coordinator(), club.name, sheet)
      if rows.is_empty() {
        expect reply.status() == 400 and reply.int_at("row") == 2
      } else {
        tables[club] = rows
        expect reply.json_at("conflicts") == json.encode(conflicts(all, tables, club))
      }
    }
    :remove(club) => expect coordinator().delete("/neighbours/{club.name}").status()
      == if tables.swap_remove(club) is none { 404 } else { 204 }
    :wait_200_days => {
      move_clock(day * 200)
      for edit repeater in all {
        repeater.days_left -= 200
        if repeater.status == "active" and repeater.days_left <= 0 { repeater.status = "lapsed" }
      }
    }
  }
}

// Each as its id, status, channel, output and input.
fn expected_lines(all: [Repeater], statuses: [Str]) -> List<Text> {
  List.filled_by(all.size, i => i).filter(i => statuses.has(all[i].status)).map(i => {
    output_khz = 29_600 + 20 * all[i].channel
    "{i + 1} {all[i].status} {all[i].channel} {output_khz} {output_khz - 100}"
  })
}

fn conflicts(all: [Repeater], tables: Tables, club: Club) -> List<Int> {
  List.filled_by(all.size, i => i + 1).filter(id => {
    own = all[id - 1]
    own.status is "pending" | "active"
      and not theirs_in_the_way(tables, club, own.latitude, [own.channel]).is_empty()
  })
}

fn expect_same(all: [Repeater], tables: Tables) {
  entries = coordinator().get("/neighbours")
  expect entries.int_at("items.size") == tables.size
  for i, club in Club.all.filter(club => tables.has(club)) {
    expect entries.json_at("items.{i}.conflicts") == json.encode(conflicts(all, tables, club))
  }

  listed = coordinator().get("/applications")
  for i, repeater in all {
    item = json.parse(listed.json_at("items.{i}"))
    expect item.at("status").text() == repeater.status
    expect item.at("latitude").float() == repeater.latitude
    expect item.at("decided_by").opt_text() == repeater.decided_by
    expect item.at("corrected_by").opt_text() == repeater.corrected_by
    expect item.at("withdrawn_by").opt_text() == repeater.withdrawn_by
  }

  fields: [Str] = ["id", "status", "channel", "output_khz", "input_khz"]
  published = each_line(anonymous().get("/directory"), "items", fields)
  expect published.sorted() == expected_lines(all, ["active", "lapsed"])

  rows = csv.rows(coordinator().get("/assignments.csv").body, ',')
  downloaded = rows[1..].map(row => "{row[0]} {row[10]} {row[7]} {row[8]} {row[9]}")
  expect downloaded.sorted() == expected_lines(all, ["pending", "active", "lapsed"])
}

test "the server agrees with a plain list of repeaters" (steps: Steps) with scenarios {
  set_time_limit(5m)
  with_server(() => {
    // They're 0, 11, 33, 100 and 144 km from the first.
    var all: List<Repeater> = [
      Repeater { latitude: 41.0 },
      Repeater { latitude: 41.1, preferred: 3 },
      Repeater { latitude: 41.3 },
      Repeater { latitude: 41.9, preferred: 4 },
      Repeater { latitude: 42.3 },
    ]

    ann = applicant("ann")
    for repeater in all {
      _ = submit(ann, application_body(repeater.latitude, "10m", repeater.preferred))
    }

    // These leave the third no room, so that a short run can reach a rejection or a lapse.
    opening: List<Step> = [:approve(0, none), :wait_200_days, :propose(1, none)]
    var tables = Tables()
    for step in opening + steps {
      take_step(edit all, edit tables, step)
      expect_same(all, tables)
    }
  })
}
