import error
import sql
import server/scenarios { anonymous }
import server/test_db
import ./band_plan { Band, Pair }
import ./spacing { State }
import ./main
import ./scenes {
  act, applicant, application_body, coordinator, correct, each_line, submit, with_server,
}

with scenarios

test "the database refuses a rejection that names nobody" {
  with_server(() => {
    _ = submit(applicant("ann"))
    with db.Pool = db.new_pool(), db.Db = test_db.of_scene() {
      expect db.transaction(
        tx => tx.execute("update application set outcome = 'rejected'")
      ) fails error.Error { cause: :constraint("rejection_names_a_blocker"), .. }
    }
  })
}

// Makes a write as another program would, with no lock and none of the server's checks.
fn write_directly(statement: sql.Statement) {
  with db.Pool = db.new_pool(), db.Db = test_db.of_scene() {
    db.transaction(tx => tx.execute(statement))
  }
}

fn add(id: Int, band: Band, pair: Pair, at_cm: (Int, Int, Int), state: State = :active) {
  write_directly("""
    insert into assignment values (
      {id}, {band}, 'W1AW', {at_cm.0}, {at_cm.1}, {at_cm.2}, {pair.channel}, {pair.output_khz},
      {pair.input_khz}, {state}, case when {state != :pending} then now() end)
    """)
}

fn pair_of(band: Band, channel: Int) -> Pair { band.pair(channel) else panic("it's in the band") }

test "the database refuses an assignment at the limit, and takes one a centimetre beyond it" {
  with_server(() => {
    ann = applicant("ann")
    (first, second, state) = (submit(ann), submit(ann), each(State.pending, State.active))
    add(first, :m2, pair_of(:m2, 5), (0, 0, 0), state)
    for (channel, km) in [
      (5, spacing.co_channel_km),
      (4, spacing.adjacent_km),
      (6, spacing.adjacent_km),
    ] {
      // 9, 12 and 20 make a diagonal of 25.
      (x, y, z) = (km * 36_000, km * 48_000, km * -80_000)
      expect add(second, :m2, pair_of(:m2, channel), (x, y, z), state) fails error.Error {
        reason: "it broke the rule added_keeps_its_distance",
        ..,
      }

      add(second, :m2, pair_of(:m2, channel), (x + 1, y, z), state)
      expect write_directly("update assignment set x_cm = 1 where id = {first}") fails error.Error {
        reason: "it broke the rule changed_keeps_its_distance",
        ..,
      }

      write_directly("delete from assignment where id = {second}")
    }
  })
}

test "the database lets a site have other channels, other bands and lapsed assignments" {
  with_server(() => {
    ann = applicant("ann")
    site = (637_813_700, 0, 0)
    add(submit(ann), :m2, pair_of(:m2, 5), site, :lapsed)
    add(submit(ann), :m2, pair_of(:m2, 5), site)
    add(submit(ann), :m2, pair_of(:m2, 5), site, :lapsed)
    add(submit(ann), :m2, pair_of(:m2, 5), (-637_813_700, 0, 0))
    add(submit(ann), :m2, pair_of(:m2, 3), site)
    add(submit(ann), :m2, pair_of(:m2, 7), site)
    add(submit(ann), :m6, pair_of(:m6, 5), site)
    expect write_directly("update assignment set state = 'active' where id = 1") fails error.Error {
      reason: "it broke the rule changed_keeps_its_distance",
      ..,
    }
  })
}

test "the database takes each band's pairs, and none that's a kilohertz off" {
  with_server(() => {
    ann = applicant("ann")
    for band in Band.all {
      for channel in [1, band.channels] {
        (id, pair) = (submit(ann), pair_of(band, channel))
        for (output_off_by, input_off_by) in [(0, 1), (1, 0), (1, 1)] {
          wrong = Pair {
            ..pair,
            output_khz: pair.output_khz + output_off_by,
            input_khz: pair.input_khz + input_off_by,
          }

          expect add(id, band, wrong, (0, 0, 0)) fails error.Error {
            cause: :constraint("pair_is_in_band_plan"),
            ..,
          }
        }

        add(id, band, pair, (0, 0, 0))
      }
    }
  })
}

// The migrations of the release before the one that added `name`. A step doesn't show its own name,
// so this is one from its statement.
fn release_before(name: Str) -> List<db.Step> {
  added_at =
    Migrations.steps.find_where(step => step.statement().with_placeholders().contains(name))
  copy Migrations.steps[..(added_at else panic("a step's statement has that name"))]
}

// Two assignments for one channel, which are 120 km apart.
const too_close: Sql = """
  insert into applicant values (1, 'ann@example.com', '', now());
  insert into application
    select id, 1, 'W1AW', 'York', 'york', 0, 0, 30, '2m' from generate_series(1, 2) id;
  insert into assignment
    select id, band, callsign, id * 12000000, 0, 0, 1, 146610, 146010, 'pending' from application
  """

test "the spacing rules can be added to a database only if its assignments keep them" {
  (steps, settings) = (release_before("pair_is_in_band_plan"), scenes.settings())
  if each(true, false) {
    test_db.run(
      main.main,
      steps,
      autostart: false,
      settings: settings,
      inserts: [too_close],
      () => {
        failed = scenarios.run_command("")
        expect failed.exit_code == 2 and failed.stderr.contains("changed_keeps_its_distance")
      },
    )
  } else {
    inserts: [Sql] = [too_close, "update assignment set y_cm = id"]
    test_db.run(main.main, steps, settings: settings, inserts: inserts, () => {
      expect coordinator().get("/queue").int_at("items.size") == 2
    })
  }
}

// What was saved before blockers' distances were hidden, towns had their present keys or decisions
// were signed: an active repeater, a rejection that it blocked, and a queued application whose town
// is invisible.
const saved_earlier: Sql = """
  insert into applicant (email, token_hash, token_expires_at) values ('ann@example.com', '', now());
  insert into application (applicant_id, callsign, town, town_key, latitude, longitude,
      antenna_height_m, band, outcome, blockers)
    values
      (1, 'W1AA', 'Montréal', 'montréal', 41, -72, 30, '10m', null, '[]'),
      (1, 'W1AB', 'York', 'york', 41.1, -72, 30, '10m', 'rejected', jsonb_build_array(
        jsonb_build_object(
          'id', 1, 'callsign', 'W1AA', 'channel', 1, 'output_khz', 29620, 'distance_km', 11.1))),
      (1, 'W1AC', chr(8203), chr(8203), 41, -72, 30, '10m', null, '[]');
  insert into assignment
    values (1, '10m', 'W1AA', 0, 0, 0, 1, 29620, 29520, 'active', now() + interval '300 days')
  """

test "what an earlier release saved can be searched, read and decided" {
  (steps, settings) = (release_before("hide_blocker_distances"), scenes.settings())
  test_db.run(main.main, steps, settings: settings, inserts: [saved_earlier], () => {
    (ann, pat) = (applicant("ann"), coordinator())
    found = anonymous().get("/directory?town=montreal")
    expect found.int_at("items.size") == 1 and found.text_at("items.0.town") == "Montréal"

    blockers = `[{"id":1,"callsign":"W1AA","channel":1,"output_khz":29620}]`
    expect ann.get("/applications/2").json_at("blockers") == blockers
    expect pat.get("/applications/2").json_at("blockers")
      == blockers.replace(`}`, `,"distance_km":11.1}`)

    expect pat.get("/queue").text_at("items.0.town") == "\u{200b}"
    expect not pat.get("/applications").contains("decided_")
    withdrawn = act(ann, 1, "withdraw")
    expect withdrawn.text_at("withdrawn_by") == "ann@example.com"
    expect not withdrawn.contains("decided_")

    expect not pat.get("/applications").contains("corrected_")
    expect correct(pat, 3, `{"latitude":45}`).text_at("town") == "\u{200b}"

    action = each("propose", "approve", "withdraw")
    expect act(pat, 3, action).status() == 200
  })
}

// An earlier release took a table with no rows, and any output from 28000 up. These repeaters are
// on the equator at longitude 0.
const tables_saved_earlier: Sql = """
  insert into neighbour_club values
    ('empty', 0, 'pat', '2027-01-01Z'), ('hertz', 1, 'sam', '2027-01-02Z'),
    ('mixed', 2, 'pat', '2027-01-03Z');
  insert into neighbour values
    ('hertz', 0, 'VE2AA', 637813700, 0, 0, 146610000),
    ('mixed', 0, 'VE2BB', 637813700, 0, 0, 9223372036854775807),
    ('mixed', 1, 'VE2CC', 637813700, 0, 0, 146610)
  """

test "a saved table that couldn't be loaded today is still listed, and still blocks" {
  (steps, settings) = (Migrations.steps, scenes.settings())
  test_db.run(main.main, steps, settings: settings, inserts: [tables_saved_earlier], () => {
    pat = coordinator()
    id = submit(applicant("ann"), application_body(latitude: 0.0, longitude: 0.0))
    expect act(pat, id, "approve", channel: 1).json_at("blockers")
      == `[{"club":"mixed","callsign":"VE2CC","output_khz":146610,"distance_km":0.0}]`
    expect act(pat, id, "approve").int_at("channel") == 3

    fields: [Str] = ["club", "repeaters", "loaded_by", "loaded_at", "conflicts.size"]
    expect each_line(pat.get("/neighbours"), "items", fields) == [
      "empty 0 pat 2027-01-01T00:00:00.000Z 0",
      "hertz 1 sam 2027-01-02T00:00:00.000Z 0",
      "mixed 2 pat 2027-01-03T00:00:00.000Z 0",
    ]
  })
}
