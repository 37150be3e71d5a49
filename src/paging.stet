// What every route that lists things reads from its query: `limit`, and `after` for a later page.
import server/owned

pub type Paging = owned.Wanted<100>
