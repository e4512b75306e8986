// Who is calling, and which rows they may reach. A statement takes each table from one of these
// functions, and the library adds the owner's condition, so a handler can't forget it.

import json { Json }
import keys
import sql { Row }
import server/auth
import server/http { MaybeStaff, SignedIn, Staff }
import server/tables
import server/verbs

// ## Callers

// The library knows a role by its number, and treats the last as staff.
pub type Role = guide | warden | manager
pub Role is Json
pub Role is Row

pub type Manager = Staff<Text>

// A warden or a manager. The number is `Int(Role.warden)`.
pub type Warden = verbs.HasRole<Text, 1>

// The first migration adds this account, which is a manager.
const admin_id: Str = "1"

data TokenOwner is Row { id: Int, role: Role }

// The admin's token is a setting. Every other is stored, as its hash.
pub fn sign_in(request: http.SignInRequest, admin_token: keys.Key) -> auth.SignIn<Text> {
  proof = auth.verify_key("ADMIN_TOKEN", request.bearer(), admin_token) catch e {
    return auth.key_unavailable(e)
  }

  if proof is not none {
    return auth.by_proof_lookup(proof, _ => :found(copy admin_id, Int(Role.manager)))
  }

  auth.by_hash(request.bearer(), hash => {
    owner = Accounts.whole().find_by_token<TokenOwner>("token_hash", hash) else return :unknown
    :found("{owner.id}", Int(owner.role))
  })
}

// ## Tables

pub type Accounts {}

Accounts is tables.OfMember {
  name = "account"
  member_column = "id"
}

pub fn accounts(manager: Manager) -> sql.Writable<Accounts, sql.Everyone> {
  Accounts.whole().for_staff(manager)
}

pub type Places {}
Places is tables.Shared { name = "place" }

pub fn places() -> sql.Rows<Places> { Places.rows().read_only() }
pub fn places_to_map(_: Manager) -> sql.Writable<Places, sql.Everyone> { Places.rows() }
pub fn places_to_report_on(_: Warden) -> sql.Writable<Places, sql.Everyone> { Places.rows() }

// A saved route is a list of trails, so a trail's ends never change.
pub type Trails {}

Trails is tables.Shared {
  name = "trail"
  fixed = ["from_id", "to_id"]
}

pub fn trails() -> sql.Rows<Trails> { Trails.rows().read_only() }
pub fn trails_to_map(_: Manager) -> sql.Writable<Trails, sql.Everyone> { Trails.rows() }
pub fn trails_to_report_on(_: Warden) -> sql.Writable<Trails, sql.Everyone> { Trails.rows() }

pub type Bands {}
Bands is tables.Shared { name = "band" }

pub fn bands() -> sql.Rows<Bands> { Bands.rows().read_only() }
pub fn bands_to_set(_: Manager) -> sql.Writable<Bands, sql.Everyone> { Bands.rows() }

pub type Gaps {}
Gaps is tables.Shared { name = "gap" }

pub fn gaps() -> sql.Rows<Gaps> { Gaps.rows().read_only() }
pub fn gaps_to_report(_: Warden) -> sql.Writable<Gaps, sql.Everyone> { Gaps.rows() }

pub type Outings {}

Outings is tables.OfMember {
  name = "outing"
  member_column = "guide_id"
}

pub fn own_outings(guide: SignedIn<Text>) -> sql.Writable<Outings> {
  Outings.writable(guide.owner())
}

// Managers see everyone's outings, and others only their own.
pub fn visible_outings(user: MaybeStaff<Text>) -> sql.Rows<Outings> {
  if user.staff is some(manager) { return Outings.whole().for_staff(manager).read_only() }
  Outings.readable(user.caller.owner())
}
