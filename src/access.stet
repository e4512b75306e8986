// Who is calling, and which rows they may reach. A statement takes each table from one of these
// functions, and the library adds the owner's condition, so a handler can't forget it.

import error
import json { Json }
import keys
import sql { Row }
import server/auth
import server/db { Tx }
import server/http { MaybeStaff, SignedIn, Staff }
import server/tables
import server/verbs

// ## Callers

// The library knows a role by its number, and treats the last as staff.
pub type Role = guide | warden | manager
pub Role is Json
pub Role is Row

// The first migration adds this account, which is a manager.
pub const admin_id = 1

// The account that a request signed in to, with which token, and when. The admin's has no hash.
pub type Login { account_id: Int, token_hash: [u8; 32]?, began_at: Moment }

data TokenOwner is Row { id: Int, role: Role }

// The admin's token is a setting. Every other is stored, as its hash.
pub fn sign_in(request: http.SignInRequest, admin_token: keys.Key) -> auth.SignIn<Login> {
  // This is the first that we see of a request: its headers have arrived, but maybe not its body.
  // The library may call this again later, but the handler is given the first Login.
  began_at = Clock.now()
  proof = auth.verify_key("ADMIN_TOKEN", request.bearer(), admin_token) catch e {
    return auth.key_unavailable(e)
  }

  if proof is not none {
    return auth.by_proof_lookup_with_id(
      proof,
      _ => :found(Login { account_id: admin_id, token_hash: none, began_at }, Int(Role.manager)),
      login => "{login.account_id}",
    )
  }

  auth.by_hash_with_id(
    request.bearer(),
    hash => {
      owner = Accounts.whole().find_by_token<TokenOwner>("token_hash", hash) else return :unknown
      :found(Login { account_id: owner.id, token_hash: hash, began_at }, Int(owner.role))
    },
    login => "{login.account_id}",
  )
}

// A token can be ended after `sign_in` has accepted it. So each kind of caller below looks again,
// in the handler's own transaction.
fn check_token(caller: SignedIn<Login>, edit tx: Tx) {
  hash = caller.id.token_hash else return
  own = Accounts.readable(caller.owner())
  if tx.one<Int>("select id from {own} where token_hash = {hash}") is none {
    fail error.new(401, "sign in to do this")
  }
}

// Anyone who has an account.
pub check User { by: MaybeStaff<Login> }

pub User is verbs.Caller<Login> {
  checks = ["token"]
  fn admit(take by: MaybeStaff<Login>, _given: (), edit tx: Tx) -> User {
    check_token(by.caller, edit tx)
    User { by }
  }
}

// A warden or a manager.
pub check Warden { pub readonly request_began_at: Moment }

pub Warden is verbs.Caller<Login> {
  checks = ["token"]
  role = Int(Role.warden)
  fn admit(take by: SignedIn<Login>, _given: (), edit tx: Tx) -> Warden {
    check_token(by, edit tx)
    Warden { request_began_at: by.id.began_at }
  }
}

pub check Manager { by: Staff<Login> }

pub Manager is verbs.Caller<Login> {
  checks = ["token"]
  fn admit(take by: Staff<Login>, _given: (), edit tx: Tx) -> Manager {
    check_token(http.caller_of_staff(by), edit tx)
    Manager { by }
  }
}

// ## Tables

pub type Accounts {}

Accounts is tables.OfMember {
  name = "account"
  member_column = "id"
}

pub fn accounts(manager: Manager) -> sql.Writable<Accounts, sql.Everyone> {
  Accounts.whole().for_staff(manager.by)
}

pub type Places {}
Places is tables.Shared { name = "place" }

pub fn places() -> sql.Rows<Places> { Places.rows().read_only() }
pub fn places_to_map(_: Manager) -> sql.Writable<Places, sql.Everyone> { Places.rows() }
pub fn places_to_report_on(_: Warden) -> sql.Writable<Places, sql.Everyone> { Places.rows() }

// A saved route is a list of trails, so a trail's ends never change.
pub type Trails {}

Trails is tables.Shared {
  name = "trail"
  fixed = ["from_id", "to_id"]
}

pub fn trails() -> sql.Rows<Trails> { Trails.rows().read_only() }
pub fn trails_to_map(_: Manager) -> sql.Writable<Trails, sql.Everyone> { Trails.rows() }
pub fn trails_to_report_on(_: Warden) -> sql.Writable<Trails, sql.Everyone> { Trails.rows() }

pub type Bands {}
Bands is tables.Shared { name = "band" }

pub fn bands() -> sql.Rows<Bands> { Bands.rows().read_only() }
pub fn bands_to_set(_: Manager) -> sql.Writable<Bands, sql.Everyone> { Bands.rows() }

pub type Gaps {}
Gaps is tables.Shared { name = "gap" }

pub fn gaps() -> sql.Rows<Gaps> { Gaps.rows().read_only() }
pub fn gaps_to_report(_: Warden) -> sql.Writable<Gaps, sql.Everyone> { Gaps.rows() }

pub type Outings {}

Outings is tables.OfMember {
  name = "outing"
  member_column = "guide_id"
}

pub fn own_outings(guide: User) -> sql.Writable<Outings> {
  Outings.writable(guide.by.caller.owner())
}

// Managers see everyone's outings, and others only their own.
pub fn visible_outings(user: User) -> sql.Rows<Outings> {
  if user.by.staff is some(manager) { return Outings.whole().for_staff(manager).read_only() }
  Outings.readable(user.by.caller.owner())
}

pub type TurnBacks {}

TurnBacks is tables.OfParent {
  Parent = Outings
  name = "turn_back"
  parent_column = "outing_id"
}

pub fn own_turn_backs(guide: User) -> sql.Writable<TurnBacks, sql.Children> {
  TurnBacks.under(own_outings(guide).as_parents()).writable()
}

pub fn visible_turn_backs(user: User) -> sql.Rows<TurnBacks> {
  manager = user.by.staff else return own_turn_backs(user).read_only()
  TurnBacks.under(Outings.whole().for_staff(manager).as_parents()).readable()
}

pub type CutOffs {}

CutOffs is tables.OfParent {
  Parent = Outings
  name = "cut_off"
  parent_column = "outing_id"
}

pub fn own_cut_offs(guide: User) -> sql.Writable<CutOffs, sql.Children> {
  CutOffs.under(own_outings(guide).as_parents()).writable()
}

pub fn visible_cut_offs(user: User) -> sql.Rows<CutOffs> {
  manager = user.by.staff else return own_cut_offs(user).read_only()
  CutOffs.under(Outings.whole().for_staff(manager).as_parents()).readable()
}

pub type Tallies {}

Tallies is tables.OfMember {
  name = "tally"
  member_column = "guide_id"
}

pub fn own_tally(guide: User) -> sql.Writable<Tallies> { Tallies.writable(guide.by.caller.owner()) }
