// Who is calling, and which rows they may reach. A statement takes each table from one of these
// functions. Anyone who is signed in may read the map, but it takes a Staff to change it.

import codec
import error
import json { Json }
import keys
import sql { Row }
import server/auth
import server/db { Tx }
import server/http { MaybeStaff, SignedIn, Staff }
import server/row_ids
import server/tables
import ./arms { Arm }
import ./destinations { Destination }
import ./junctions { Junction }
import ./posts { Post }
import ./walkways { Walkway }

// ## Callers

// In order of rank, since the library knows a role by its number.
pub type Role = volunteer | staff
pub Role is Json
pub Role is Row

// The first migration adds this account, which is staff.
pub const admin_id = 1

data TokenOwner is Row { id: Int, role: Role }

// The admin's token is a setting. Every other is stored, as its hash. A caller's `id` has that
// hash after a colon, for `accounts_to_change`, so use their `owner()` to say which account it is.
pub fn sign_in(request: http.SignInRequest, admin_token: keys.Key) -> auth.SignIn<Text> {
  proof = auth.verify_key("ADMIN_TOKEN", request.bearer(), admin_token) catch e {
    return auth.key_unavailable(e)
  }

  if proof is not none {
    return auth.by_proof_lookup(proof, _ => :found("{admin_id}", Int(Role.staff)))
  }

  auth.by_hash_with_id<Text>(
    request.bearer(),
    hash => {
      owner = Accounts.whole().find_by_token<TokenOwner>("token_hash", hash) else return :unknown
      :found("{owner.id}:{codec.hex(hash)}", Int(owner.role))
    },
    caller => caller.cut(':').0,
  )
}

// ## Accounts

pub type Accounts {}

Accounts is tables.OfMember {
  name = "account"
  member_column = "id"
}

pub fn accounts_for_staff(staff: Staff<Text>) -> sql.Rows<Accounts> {
  Accounts.whole().for_staff(staff).read_only()
}

// A caller signs in before their transaction begins, and can hold a request open in between. So
// this looks at their token again, or they could use one that's just been ended to get another.
pub fn accounts_to_change(staff: Staff<Text>, edit tx: Tx) -> sql.Writable<Accounts, sql.Everyone> {
  accounts = Accounts.whole().for_staff(staff)
  if staff.id.cut(':').1 is some(hash)
      and tx.one<Int>("select id from {accounts} where token_hash = decode({hash}, 'hex')")
        is none {
    fail error.new(401, "That token has been ended.", code: "token_ended")
  }

  accounts
}

// ## Junctions

pub type Junctions {}

Junctions is tables.Unowned {
  name = "junction"
  Public = Junction
}

pub Junctions is row_ids.Table {
  Key = Int
  fn column() -> row_ids.Column { Junctions.whole().ids_in("id") }
}

pub fn all_junctions() -> sql.Rows<Junction> { Junctions.readable() }

pub fn junctions_for_staff(staff: Staff<Text>) -> sql.Writable<Junctions, sql.Everyone> {
  Junctions.whole().for_staff(staff)
}

// ## Walkways

pub type Walkways {}

Walkways is tables.Unowned {
  name = "walkway"
  Public = Walkway
}

pub fn all_walkways() -> sql.Rows<Walkway> { Walkways.readable() }

pub fn walkways_for_staff(staff: Staff<Text>) -> sql.Writable<Walkways, sql.Everyone> {
  Walkways.whole().for_staff(staff)
}

// ## Destinations

pub type Destinations {}

Destinations is tables.Unowned {
  name = "destination"
  Public = Destination
}

pub Destinations is row_ids.Table {
  Key = Int
  fn column() -> row_ids.Column { Destinations.whole().ids_in("id") }
}

pub fn all_destinations() -> sql.Rows<Destination> { Destinations.readable() }

pub fn destinations_for_staff(staff: Staff<Text>) -> sql.Writable<Destinations, sql.Everyone> {
  Destinations.whole().for_staff(staff)
}

// ## Posts

pub type Posts {}

Posts is tables.Unowned {
  name = "post"
  Public = Post
}

pub fn all_posts() -> sql.Rows<Post> { Posts.readable() }

pub fn posts_for_staff(staff: Staff<Text>) -> sql.Writable<Posts, sql.Everyone> {
  Posts.whole().for_staff(staff)
}

// ## Arms

pub type Arms {}

Arms is tables.Unowned {
  name = "arm"
  Public = Arm
}

pub fn all_arms() -> sql.Rows<Arm> { Arms.readable() }

pub fn arms_for_staff(staff: Staff<Text>) -> sql.Writable<Arms, sql.Everyone> {
  Arms.whole().for_staff(staff)
}

// With `trust_reports`, these are the arms that would be left if each open report were confirmed.
// Any signed-in caller may learn which arms have one, though not whose it is.
pub fn standing_arms(trust_reports: Bool) -> sql.Rows<Arm> {
  if not trust_reports { return all_arms() }
  reports = Reports.whole().shared()

  // With `not in`, Postgres scans the reports for each arm once they outgrow its work_mem.
  all_arms().where(
    "not exists (select 1 from {reports} where report.arm_id = arm.id and report.status = 'open')"
  )
}

pub fn reported_arms(staff: Staff<Text>) -> sql.Rows<Arm> {
  reports = reports_for_staff(staff).read_only()
  all_arms().where(
    "exists (select 1 from {reports} where report.arm_id = arm.id and report.status = 'open')"
  )
}

// ## Reports

pub type Reports {}

Reports is tables.OfMember {
  name = "report"
  member_column = "reporter_id"
}

pub Reports is row_ids.Table {
  Key = Int
  fn column() -> row_ids.Column { Reports.whole().ids_in("id") }
}

pub fn own_reports(user: SignedIn<Text>) -> sql.Writable<Reports> { Reports.writable(user.owner()) }

pub fn reports_for_staff(staff: Staff<Text>) -> sql.Writable<Reports, sql.Everyone> {
  Reports.whole().for_staff(staff)
}

// Staff see everyone's reports, and a volunteer only their own.
pub fn visible_reports(user: MaybeStaff<Text>) -> sql.Rows<Reports> {
  if user.staff is some(staff) { return reports_for_staff(staff).read_only() }
  Reports.readable(user.caller.owner())
}
