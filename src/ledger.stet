// The one way to change assignments. It locks the band, so decisions on one band take turns, and
// each is checked against all that came before it.

import server/db { Tx }
import server/db_group
import ./band_plan { Band }
import ./decisions { Action, Docket }
import ./spacing { Candidate }

// The caller has to have checked that this user may take this action.
pub fn record(edit tx: Tx, band: Band, candidate: Candidate, action: Action) {
  now = Clock.now()
  _ = db_group.update(
    edit tx,
    db_group.key(["{band}"]),
    Docket {},
    (docket, tables) => tables.rows("assignment (band, id)", edit docket.assignments),
    docket => spacing.is_coordinated(band, docket.assignments),
    docket => docket.apply(band, candidate, action, now),
  )
}
