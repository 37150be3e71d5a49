// The routes with which coordinators load, list and remove neighbouring clubs' tables. These take
// Staff and not Coordinator, so that anyone else is refused before a large body is read.
import error
import json { Json }
import sql { Row }
import server/db { Page, Tx }
import server/http { Staff }
import server/row
import server/row_ids { Id }
import server/verbs { Verbs }
import ./access { Clubs }
import ./band_plan { Band }
import ./conflicts { ids_blocked }
import ./ledger
import ./neighbour_csv { BadRow, Repeater }
import ./paging { Paging }
import ./spacing { Assignments, Neighbour }

pub fn add_routes(edit router: http.Router<Text>) {
  // Going through the largest tables can take more than a request's usual 250 ms.
  router.with(http.Options { cpu: 10s }, slow => {
    slow.query("GET /neighbours", list)
    slow.with(
      http.Options { max_body: neighbour_csv.max_bytes },
      large => large.change("PUT /neighbours/:club", load),
    )
  })

  router.change("DELETE /neighbours/:club", remove)
}

fn is_club_name(text: Str) -> Bool {
  2 <= text.size <= 32 and text.bytes.all(c => c is 'a'..='z' | '0'..='9' | '-')
}

// A path that doesn't fit its type gets 404, which suits a removal, since no club has such a name.
// A load is choosing the name, so it takes any text, and answers 400 with what's wrong.
type ClubName = Text where is_club_name(it)

data Club is Row { club: Id<Clubs>, repeaters: Int, loaded_by: Text, loaded_at: Moment }

data Entry is Json {
  club: Id<Clubs>,
  repeaters: Int,
  loaded_by: Text,
  loaded_at: Moment,
  conflicts: List<Int>,
}

type Bands = List<(Band, Assignments)>

fn look_at_bands(edit tx: Tx) -> Bands { Band.all.map(band => (band, ledger.look(edit tx, band))) }

// Conflicts aren't saved, since they change with our own decisions and lapses.
fn entry_for(coordinator: Staff<Text>, edit tx: Tx, loaded: Club, bands: Bands) -> Entry {
  Club { club, repeaters, loaded_by, loaded_at } = loaded
  theirs =
    tx.all<Neighbour>("select * from {access.clubs_repeaters(coordinator)} where club = {club}")
  conflicts = bands.flat_map(((band, ours)) => ids_blocked(band, ours, theirs).keys())
  Entry { club, repeaters, loaded_by, loaded_at, conflicts: conflicts.sorted() }
}

// `place` keeps the table's order.
data SavedRepeater is Row { club: Text, place: Int, repeater: Repeater }

fn load(coordinator: Staff<Text>, edit tx: Tx, club: Str, body: http.Body) -> Loading {
  _ = error.check_field(
    "club",
    ClubName.of(club),
    "must be 2 to 32 lowercase letters, digits or hyphens",
  )
  repeaters = neighbour_csv.read(body.bytes) catch BadRow(bad) { return :refused(bad) }

  loaded = row.required(tx.execute_one<Club>("""
    insert into {access.clubs(coordinator)} (club, repeaters, loaded_by, loaded_at)
    values ({club}, {repeaters.size}, {access.name_of(coordinator)}, now())
    on conflict (club) do update
    set repeaters = excluded.repeaters, loaded_by = excluded.loaded_by,
      loaded_at = excluded.loaded_at
    returning *
    """))

  saved = access.clubs_repeaters(coordinator)
  tx.execute("delete from {saved} where club = {club}")
  _ = tx.insert_all(saved, List.filled_by(repeaters.size, place => SavedRepeater {
    club,
    place,
    repeater: repeaters[place],
  }))

  // Reading the assignments in this transaction is what keeps a racing decision from being missed.
  bands = look_at_bands(edit tx)
  :loaded(entry_for(coordinator, edit tx, loaded, bands))
}

type Loading = loaded(Entry) | refused(BadRow)
Loading is row_ids.Searchable

Loading is http.Reply {
  fn respond(take self) -> http.Response {
    match self {
      :loaded(entry) => http.json(200, json.encode(entry))
      :refused(bad) => http.json(400, json.encode(bad))
    }
  }
}

fn list(coordinator: Staff<Text>, edit tx: Tx, paging: Paging) -> Page<Entry> {
  page = tx.page<Club>(access.clubs(coordinator), "club", paging.page())
  bands = look_at_bands(edit tx)
  Page {
    items: page.items.map(club => entry_for(coordinator, edit tx, club, bands)),
    next: page.next,
  }
}

// Its repeaters are deleted with it.
fn remove(coordinator: Staff<Text>, edit tx: Tx, club: ClubName) {
  tx.must_change("delete from {access.clubs(coordinator)} where club = {club}")
}
