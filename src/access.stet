// Who is calling, and which rows they may reach. A statement takes each table from one of these
// functions, so a handler can't forget whose rows it may use.

import error
import sql { Row }
import server/auth
import server/config
import server/db
import server/http { MaybeStaff, SignedIn, Staff }
import server/row_ids
import server/tables
import server/verbs
import ./band_plan { Band }
import ./spacing { Assignment, State }

// ## Callers

// In order of rank, since the library knows a role by its number.
pub type Role = applicant | coordinator

// This keeps a coordinator whose name is a number apart from the applicant with that id.
const coordinator_prefix = "coordinator:"

// A coordinator's token is a setting. An applicant's is stored, as its hash.
pub fn sign_in(request: http.SignInRequest, coordinators: config.Tokens) -> auth.SignIn<Text> {
  proof = auth.verify_token(request.bearer(), coordinators)
  if proof is not none {
    return auth.by_proof_lookup(proof, known => {
      :found("{coordinator_prefix}{known.id}", Int(Role.coordinator))
    })
  }

  auth.by_hash(request.bearer(), hash => {
    signed_in = all_applicants().read_only().where("token_expires_at > now()")
    id = db.one<Int>("select id from {signed_in} where token_hash = {hash}") else return :unknown
    :found("{id}", Int(Role.applicant))
  })
}

// Their name in COORDINATOR_TOKENS, or none for an applicant.
pub fn coordinator_name(user: MaybeStaff<Text>) -> Text? {
  claim if user.staff is some(staff) {
    result is some(name) and staff.id == coordinator_prefix + name
  } else {
    result is none
  }

  name_of(try user.staff)
}

pub fn name_of(coordinator: Staff<Text>) -> Text {
  coordinator.id.strip_prefix(coordinator_prefix)
    else panic("sign_in gives each coordinator the prefix")
}

// Someone who has confirmed their address. A coordinator's token has no address behind it.
pub check Applicant { pub readonly user: MaybeStaff<Text> }

pub Applicant is verbs.Caller<Text> {
  checks = ["confirmed address"]

  fn admit(take by: MaybeStaff<Text>, _given: (), edit _tx: verbs.NoDatabase) -> Applicant {
    if by.staff is not none { fail error.forbidden("Only an applicant can do that.") }
    Applicant { user: by }
  }
}

// This is `Staff`, in the form that the functions below take.
pub check Coordinator { pub readonly user: MaybeStaff<Text> } where user.staff is not none

pub Coordinator is verbs.Caller<Text> {
  checks = ["coordinator"]

  fn admit(take by: MaybeStaff<Text>, _given: (), edit _tx: verbs.NoDatabase) -> Coordinator {
    if by.staff is none { fail error.forbidden("Only a coordinator can do that.") }
    Coordinator { user: by }
  }
}

// ## Tables

pub type Applicants {}

Applicants is tables.OfMember {
  name = "applicant"
  member_column = "id"
}

pub type Applications {}

Applications is tables.OfMember {
  name = "application"
  member_column = "applicant_id"
}

pub Applications is row_ids.Table {
  Key = Int
  fn column() -> row_ids.Column { Applications.whole().ids_in("id") }
}

// Only ledger.stet writes these.
type Assignments {}
Assignments is tables.Shared { name = "assignment" }

// The neighbouring clubs whose tables are loaded.
pub type Clubs {}
Clubs is tables.Shared { name = "neighbour_club" }

pub Clubs is row_ids.Table {
  fn column() -> row_ids.Column { Clubs.whole().ids_in("club") }
}

pub type ClubsRepeaters {}
ClubsRepeaters is tables.Shared { name = "neighbour" }

pub fn clubs(_: Staff<Text>) -> sql.Writable<Clubs, sql.Everyone> { Clubs.rows() }

pub fn clubs_repeaters(_: Staff<Text>) -> sql.Writable<ClubsRepeaters, sql.Everyone> {
  ClubsRepeaters.rows()
}

// Every club's, whoever is calling. package.stet lets only ledger.stet call this.
pub fn all_neighbours() -> sql.Rows<ClubsRepeaters> { ClubsRepeaters.rows().read_only() }

pub fn own_account(applicant: Applicant) -> sql.Writable<Applicants> {
  Applicants.writable(applicant.user.caller.owner())
}

// Everyone's, for a caller who isn't signed in yet. package.stet lets no other module but
// applicants.stet call this.
pub fn all_applicants() -> sql.Writable<Applicants, sql.Everyone> { Applicants.whole().shared() }

pub fn own_applications(applicant: Applicant) -> sql.Writable<Applications> {
  Applications.writable(applicant.user.caller.owner())
}

// Everyone's that are in the directory, or may yet be. package.stet lets only towns.stet call this.
pub fn publishable_applications() -> sql.Writable<Applications, sql.Everyone> {
  Applications.whole().shared().where("outcome is null")
}

// Coordinators see everyone's, and an applicant only their own.
pub fn visible_applications(user: MaybeStaff<Text>) -> sql.Rows<Applications> {
  if user.staff is some(staff) { return Applications.whole().for_staff(staff).read_only() }
  Applications.readable(user.caller.owner())
}

pub fn visible_applicants(user: MaybeStaff<Text>) -> sql.Rows<Applicants> {
  if user.staff is some(staff) { return Applicants.whole().for_staff(staff).read_only() }
  Applicants.readable(user.caller.owner())
}

pub data CurrentAssignment is Row { id: Int, band: Band, assignment: Assignment }

// Everyone's, with any that has expired shown as lapsed, whether or not that has been saved yet.
pub fn assignments() -> sql.Rows<CurrentAssignment> {
  """
    select id, band, callsign, x_cm, y_cm, z_cm, channel, output_khz, input_khz, expires_at,
      case when expires_at <= now() then 'lapsed' else state end as state
    from {Assignments.rows()}
    """
}

// An assignment, with what its application says of the repeater, and nothing of the applicant.
pub data Listing is Row {
  id: Int,
  callsign: Text,
  town: Text,
  town_key: Text,
  latitude: F64,
  longitude: F64,
  antenna_height_m: Int,
  band: Band,
  channel: Int,
  output_khz: Int,
  input_khz: Int,
  status: State,
  expires_at: Moment?,
}

// Everyone's, published or not. package.stet lets only directory.stet call this.
pub fn listings() -> sql.Rows<Listing> {
  """
    select application.id, application.callsign, town, town_key, latitude, longitude,
      antenna_height_m, application.band, channel, output_khz, input_khz, state as status,
      expires_at
    from {assignments()} assignment
    join {Applications.whole().shared().read_only()} on application.id = assignment.id
    """
}
