// An applicant applies for a repeater, and follows their applications. Coordinators see everyone's.
import error
import json { Json }
import sql { Row }
import unicode
import server/db { Page, Tx }
import server/http { Created, MaybeStaff }
import server/owned
import server/row
import server/row_ids { Id }
import server/verbs { Verbs }
import ./access { Applicant, Applications }
import ./band_plan { Band }
import ./decisions { Blockers }
import ./geography { Latitude, Longitude }
import ./spacing { Candidate }

const max_applications_in_30_days = 100

pub fn add_routes(edit router: http.Router<Text>) {
  router.change("POST /applications", apply)
  router.read("GET /applications", list)
  router.query("GET /applications/:id", show)
}

pub type Status = queued | pending | active | lapsed | rejected | withdrawn
pub Status is Json, Row

pub data Application is Json, Row {
  id: Id<Applications>,
  email: Text,
  callsign: Text,
  town: Text,
  latitude: Latitude,
  longitude: Longitude,
  antenna_height_m: Int,
  band: Band,
  preferred_channel: Int?,
  applied_at: Moment,
  status: Status,
  channel: Int?,
  output_khz: Int?,
  input_khz: Int?,
  expires_at: Moment?,
  blockers: json.AsText<Blockers>,  // empty unless it was rejected
}

// The blockers are stored in the application's own row.
pub Application is row_ids.Searchable { skip blockers }

pub fn Application.candidate(self) -> Candidate {
  // review.decide's claim calls this too, so a slip here wouldn't show there.
  claim result.id == @id.value and result.position == geography.position_of(@latitude, @longitude)
  claim result.callsign == @callsign and result.preferred_channel == @preferred_channel

  Candidate {
    id: @id.value,
    callsign: @callsign,
    position: geography.position_of(@latitude, @longitude),
    preferred_channel: @preferred_channel,
  }
}

// The applications that this caller may see, with all that's known of each.
pub fn visible_to(user: MaybeStaff<Text>) -> sql.Rows<Application> {
  """
    select application.*, applicant.email, channel, output_khz, input_khz, expires_at,
      coalesce(outcome, assignment.state, 'queued') as status
    from {access.visible_applications(user)}
    join {access.visible_applicants(user)} on applicant.id = application.applicant_id
    left join {access.assignments()} assignment on assignment.id = application.id
    """
}

// Someone else's application gets 404, as if it didn't exist.
pub fn show(user: MaybeStaff<Text>, edit tx: Tx, id: Int) -> Application {
  error.found(tx.one<Application>("select * from {visible_to(user)} where id = {id}"))
}

pub type Paging = owned.Wanted<100>

fn list(user: MaybeStaff<Text>, paging: Paging) -> Page<Application> {
  db.page<Application>(visible_to(user), "id", paging.page())
}

fn is_callsign(text: Str) -> Bool {
  3 <= text.size <= 16 and text.bytes.all(c => c.is_letter() or c.is_digit() or c is '/' | '-')
}

fn is_town(text: Str) -> Bool {
  text.char_count() <= 100
    and not unicode.trim(text).is_empty()
    and not text.char_list().any(c => c.is_unsafe_to_print())
}

type Callsign = Text where is_callsign(it), "must be 3 to 16 letters, digits, slashes or hyphens"
type Town = Text where is_town(it), "must be one line of 1 to 100 characters"
type AntennaHeight = Int where 0 <= it <= 1_000  // above the ground

data NewApplication is Json {
  callsign: Callsign,
  town: Town,
  latitude: Latitude,
  longitude: Longitude,
  antenna_height_m: AntennaHeight,
  band: Band,
  preferred_channel: Int?,
}

fn apply(applicant: Applicant, edit tx: Tx, new: NewApplication) -> Created<Application> {
  if new.preferred_channel is some(channel) {
    _ = error.check_field("preferred_channel", new.band.pair(channel), "isn't in that band")
  }

  own = access.own_applications(applicant)
  recent =
    row.required(tx.one<Int>("select count(*) from {own} where applied_at > now() - {24h * 30}"))
  if recent >= max_applications_in_30_days {
    fail error.new(429, "That's too many applications in 30 days.", code: "over_quota")
  }

  town = unicode.trim(new.town)
  id = row.required(tx.execute_one<Int>("""
    insert into {own}
      (callsign, town, town_key, latitude, longitude, antenna_height_m, band, preferred_channel)
    values (
      {new.callsign.upper_ascii()}, {town}, {unicode.name_key(town)}, {new.latitude},
      {new.longitude}, {new.antenna_height_m}, {new.band}, {new.preferred_channel})
    returning id
    """))
  Created(show(applicant.user, edit tx, id))
}
