// An applicant applies for a repeater, and follows their applications. Coordinators see everyone's.
import error
import json { Json }
import sql { Row }
import server/db { Page, Tx }
import server/http { Created, MaybeStaff }
import server/row
import server/row_ids { Id }
import server/verbs { Verbs }
import ./access { Applicant, Applications, Coordinator }
import ./band_plan { Band }
import ./blockers { Blocker }
import ./details { AntennaHeight, Callsign, Town }
import ./geography { Latitude, Longitude }
import ./paging { Paging }
import ./siting { Candidate }

const max_applications_in_30_days = 100

pub fn add_routes(edit router: http.Router<Text>) {
  router.change("POST /applications", apply)
  router.read("GET /applications", list)
  router.query("GET /applications/:id", show)
}

pub type Status = queued | pending | active | lapsed | rejected | withdrawn
pub Status is Json, Row

pub data Application is Json, Row {
  id: Id<Applications>,
  email: Text,
  callsign: Text,
  town: Text,
  latitude: Latitude,
  longitude: Longitude,
  antenna_height_m: Int,
  band: Band,
  preferred_channel: Int?,
  applied_at: Moment,
  status: Status,
  channel: Int?,
  output_khz: Int?,
  input_khz: Int?,
  expires_at: Moment?,
  blockers: json.AsText<List<Blocker>>,  // empty unless it was rejected
  decided_by: Text?,
  decided_at: Moment?,
  corrected_by: Text?,
  corrected_at: Moment?,
  withdrawn_by: Text?,
  withdrawn_at: Moment?,
}

// The blockers are stored in the application's own row.
pub Application is row_ids.Searchable { skip blockers }

pub fn Application.candidate(self) -> Candidate {
  // review.decide's claim calls this too, so a slip here wouldn't show there.
  claim result.id == @id.value and result.position == geography.position_of(@latitude, @longitude)
  claim result.callsign == @callsign and result.preferred_channel == @preferred_channel

  Candidate {
    id: @id.value,
    callsign: @callsign,
    position: geography.position_of(@latitude, @longitude),
    preferred_channel: @preferred_channel,
  }
}

// A few distances from known sites would locate a repeater, which may be at someone's home.
fn Application.redact_for(edit self, user: MaybeStaff<Text>) {
  claim if user.staff is none { has_no_distances(self) } else { identical(self, old self) }

  // Every blocker is still named.
  claim @blockers.value.size == (old @blockers).value.size
  claim every i, was in (old @blockers).value {
    Blocker { ..@blockers.value[i], distance_km: was.distance_km } == was
  }

  if user.staff is not none { return }
  for edit blocker in @blockers.value { blocker.distance_km = none }
}

// The pattern has every field, so a new one won't compile until it's been considered here.
spec fn has_no_distances(application: Application) -> Bool {
  every blocker in application.blockers.value {
    blocker
      is Blocker { whose: :ours(_, _) | :theirs(_), callsign: _, output_khz: _, distance_km: none }
  }
}

// The applications that this caller may see, with all that's known of each. It's private, since
// they have to be redacted before an applicant is sent them.
fn visible_to(user: MaybeStaff<Text>) -> sql.Rows<Application> {
  """
    select application.*, applicant.email, channel, output_khz, input_khz, expires_at,
      coalesce(outcome, assignment.state, 'queued') as status
    from {access.visible_applications(user)}
    join {access.visible_applicants(user)} on applicant.id = application.applicant_id
    left join {access.assignments()} assignment on assignment.id = application.id
    """
}

// Someone else's application gets 404, as if it didn't exist.
pub fn show(user: MaybeStaff<Text>, edit tx: Tx, id: Int) -> Application {
  claim if succeeds and user.staff is none { has_no_distances(result) }

  var found = error.found(tx.one<Application>("select * from {visible_to(user)} where id = {id}"))
  found.redact_for(user)
  found
}

fn list(user: MaybeStaff<Text>, paging: Paging) -> Page<Application> {
  claim if succeeds and user.staff is none {
    every application in result.items { has_no_distances(application) }
  }

  var page = db.page<Application>(visible_to(user), "id", paging.page())
  for edit application in page.items { application.redact_for(user) }
  page
}

// Oldest first.
pub fn list_queue(coordinator: Coordinator, paging: Paging) -> Page<Application> {
  waiting = visible_to(coordinator.user).where("status in ('queued', 'pending')")
  db.page<Application>(waiting, "id", paging.page())
}

data NewApplication is Json {
  callsign: Callsign,
  town: Town,
  latitude: Latitude,
  longitude: Longitude,
  antenna_height_m: AntennaHeight,
  band: Band,
  preferred_channel: Int?,
}

fn apply(applicant: Applicant, edit tx: Tx, new: NewApplication) -> Created<Application> {
  if new.preferred_channel is some(channel) {
    _ = error.check_field("preferred_channel", new.band.pair(channel), "isn't in that band")
  }

  own = access.own_applications(applicant)
  recent =
    row.required(tx.one<Int>("select count(*) from {own} where applied_at > now() - {24h * 30}"))
  if recent >= max_applications_in_30_days {
    fail error.new(429, "That's too many applications in 30 days.", code: "over_quota")
  }

  (town, town_key) = details.town_and_key(new.town)
  id = row.required(tx.execute_one<Int>("""
    insert into {own}
      (callsign, town, town_key, latitude, longitude, antenna_height_m, band, preferred_channel)
    values (
      {new.callsign}, {town}, {town_key}, {new.latitude},
      {new.longitude}, {new.antenna_height_m}, {new.band}, {new.preferred_channel})
    returning id
    """))
  Created(show(applicant.user, edit tx, id))
}
