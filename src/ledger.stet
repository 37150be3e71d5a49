// The one way to change an assignment, an outcome or a repeater's details. It locks the band, so
// decisions on one band take turns, and each is checked against all that came before it.

import server/db { Db, Tx }
import server/db_group
import server/row
import ./access { CurrentAssignment }
import ./band_plan { Band }
import ./decisions { Action, Blocked, Docket }
import ./geography { Position }
import ./siting { Candidate, Siting }
import ./spacing { Assignment, Assignments, Neighbour }

// The caller has to have checked that this user may take this action. `by` is their name.
pub fn record(edit tx: Tx, band: Band, candidate: Candidate, action: Action, by: Str) {
  // All that's saved is what the last closure below leaves, so its claims cover every route.
  claim never uses Db.write except [db_group.update_several]
  claim db_group.update_several.calls.size <= 1
  claim if succeeds { db_group.update_several returned _ }

  claim if fails Blocked { .. } { action is :propose(_) | :approve(_) | :correct(_) }

  // A pair is given, or an application rejected, against the neighbours that were read for its
  // site.
  claim before Docket.apply(_, given, _, _, _) {
    given.band == band
      and given.candidate == candidate
      and (action is :renew | :withdraw | :correct(_)
        or any neighbours_near(_, read_band, site) returned near {
          read_band == band and site == candidate.position and given.neighbours == near
        })
  }

  now = database_time(edit tx)

  // A load doesn't take the band's lock, but it reads the assignments and this reads the tables. So
  // if they overlap, Postgres has one of them run again.
  //
  // No neighbour can stop a renewal, a withdrawal or a correction. The clashes in a correction's
  // reply are for its new site, so review.decide reads those once this has saved it.
  siting = if action is :renew | :withdraw | :correct(_) {
    Siting { band, candidate, neighbours: [] }
  } else {
    siting_of(edit tx, band, candidate)
  }

  _ = db_group.update_several(
    edit tx,
    Docket {},
    (docket, groups) => {
      groups.add(
        db_group.key(["{band}"]),
        edit docket.assignments,
        (assignments, tables) => tables.rows("assignment (band, id)", edit assignments),
        // Checking every two would take seconds on a large band, and Docket.apply is proved to keep
        // the others in order. So this checks only the one that's being decided.
        assignments => spacing.is_in_order(band, assignments, candidate.id),
      )

      // The table's own constraint says that a rejection names a blocker.
      groups.add(
        db_group.key(["{band}", "{candidate.id}"]),
        edit docket.ruling,
        (ruling, tables) => {
          tables.lock_by(["band"])
          tables.required_row("application (band, id)", edit ruling)
        },
        _ => true,
      )
    },
    docket => {
      // What's saved is exactly what Docket.apply leaves, so all of its claims hold of that.
      claim if succeeds {
        identical(docket, (old docket).applied(siting, action, by, now))
      }

      // It's the one decision that was asked for.
      claim if succeeds { Docket.apply(_, siting, action, by, now) returned _ }
      claim Docket.apply.calls.size <= 1

      docket.apply(siting, action, by, now)
    },
  )
}

// This is the time that access.assignments goes by, so a decision and a reply agree on what has
// lapsed, whatever each server's own clock says.
fn database_time(edit tx: Tx) -> Moment { row.required(tx.one<Moment>("select now()")) }

// The band as a decision would find it now. This takes no lock, so it's not for deciding.
pub fn look(edit tx: Tx, band: Band) -> Assignments {
  rows = tx.all<CurrentAssignment>(
    "select * from {access.assignments()} where band = {band} order by id"
  )
  Map.of(rows, row => (row.id, row.assignment))
}

pub fn siting_of(edit tx: Tx, band: Band, candidate: Candidate) -> Siting {
  Siting { band, candidate, neighbours: neighbours_near(edit tx, band, candidate.position) }
}

// By club, and then in each table's order. This leaves out only those that are too far from the
// band or from the site to block anything.
fn neighbours_near(edit tx: Tx, band: Band, site: Position) -> List<Neighbour> {
  (lowest, highest) = spacing.outputs_near(band)
  reach_cm = spacing.co_channel_km * geography.cm_per_km
  tx.all<Neighbour>("""
    select * from {access.all_neighbours()}
    where output_khz between {lowest} and {highest}
      and abs(x_cm - {site.x_cm}) <= {reach_cm}
      and abs(y_cm - {site.y_cm}) <= {reach_cm}
      and abs(z_cm - {site.z_cm}) <= {reach_cm}
    order by club, place
    """)
}
