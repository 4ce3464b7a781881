// Who is calling, and which rows they may reach.
import json { Json }
import sql
import client/new_token { NewToken }
import server/api_keys_sql
import server/auth
import server/db { Tx }
import server/http
import server/members
import server/members_sql
import server/row
import server/tables
import server/verbs
import ./database { accounts }
import ./library_tables

const editor_rank = 10

// Each role may do all that those before it may. Accounts store the rank, so never renumber one.
pub table Role | rank: Int {
  help_desk    | 0
  editor       | editor_rank
  admin        | 20
}

pub Role is Json

// An admin can only manage those of a lower rank, so this one can also manage the other admins.
pub const first_admin_rank = Role.admin.rank + 1

pub fn Role.of_rank(rank: Int) -> Role {
  if rank >= Role.admin.rank {
    :admin
  } else if rank >= Role.editor.rank {
    :editor
  } else {
    :help_desk
  }
}

// A handler's first parameter is one of these, and says who may call it.
pub type Member = http.SignedIn<Text>
pub type Editor = verbs.HasRole<Text, editor_rank>
pub type Admin = http.Staff<Text>

// Only for choosing what a page offers. A route that edits takes an Editor.
pub fn may_edit(member: Member) -> Bool { member.role >= editor_rank }

// A laptop's agent. Its key is refused on every route that isn't under `agents_only`. The field is
// private, so a handler can't pass an agent off as a Member.
pub check Agent { caller: http.SignedIn<Text> }
pub const agents_only = http.Options { caller_kinds: ["device"] }

pub Agent is verbs.Caller<Text> {
  checks = []

  fn admit(take by: http.SignedIn<Text>, _given: (), edit _tx: verbs.NoDatabase) -> Agent {
    Agent { caller: by }
  }
}

pub fn identify(request: http.SignInRequest) -> auth.SignIn<Text> {
  if request.bearer() is not none {
    return api_keys_sql.by_api_key(request.bearer(), members_sql.account_of)
  }

  members_sql.identify_caller(request, accounts)
}

// ## Tables
// The whole team shares every row. A statement can only get a table from one of these functions,
// and each takes the kind of caller that it's for.

pub type Policies {}
Policies is tables.Shared { name = "policy" }

pub fn policies(_: Member) -> sql.Rows<Policies> { Policies.rows().read_only() }
pub fn policies_to_edit(_: Editor) -> sql.Writable<Policies, sql.Everyone> { Policies.rows() }

pub type Versions {}
Versions is tables.Shared { name = "policy_version" }

pub fn versions(_: Member) -> sql.Rows<Versions> { Versions.rows().read_only() }
pub fn versions_to_publish(_: Editor) -> sql.Writable<Versions, sql.Everyone> { Versions.rows() }

pub type Devices {}
Devices is tables.Shared { name = "device" }

pub fn devices(_: Member) -> sql.Rows<Devices> { Devices.rows().read_only() }
pub fn devices_to_manage(_: Editor) -> sql.Writable<Devices, sql.Everyone> { Devices.rows() }

pub type Invitations {}
Invitations is tables.Shared { name = "invitation" }

pub fn invitations(_: Admin) -> sql.Writable<Invitations, sql.Everyone> { Invitations.rows() }

// An agent reaches only the versions of its own laptop's policy. That's read once, so that a
// lookup stays in one policy even if the laptop is reassigned meanwhile.
pub fn own_versions(agent: Agent) -> sql.Rows<Versions> {
  device_id =
    api_keys_sql.device_of(agent.caller).to_int() else panic("a key is made for a row's id")
  policy_id =
    row.required(db.one<Int>("select policy_id from {Devices.rows()} where id = {device_id}"))
  Versions.rows().read_only().where("policy_id = {policy_id}")
}

// ## Exceptions to rank

// Any admin may withdraw an invitation, whatever its role.
pub fn disable_member(admin: Admin, edit tx: Tx, id: Str) {
  if not library_tables.is_invited(edit tx, id) {
    return members.disable(edit tx, id, members.as_staff(admin), accounts)
  }

  // The library would still send this mail if the member were enabled.
  library_tables.cancel_password_mail(edit tx, id)
  members.disable(edit tx, id, members.allowed_by_app(), accounts)
}

// Makes every earlier first admin an ordinary one, in the transaction that adds their successor.
pub fn take_over(edit tx: Tx, successor: members.NewMember) {
  for id in library_tables.others_of_rank(edit tx, first_admin_rank, successor.id) {
    members.set_role(edit tx, id, Role.admin.rank, members.allowed_by_app(), accounts)
  }
}

// ## Laptops' keys
// A key belongs to its device's row, and not to the editor who made it, so it works after they
// leave.

pub fn add_device_key(editor: Editor, edit tx: Tx, device_id: Int, key: NewToken) {
  options = api_keys_sql.Options { sessions: accounts.sessions() }
  rights = api_keys_sql.device_key_rights("{device_id}")
  _ = api_keys_sql.add(edit tx, editor.caller, "agent", key, options, rights)
}

pub fn revoke_device_key(_: Editor, edit tx: Tx, device_id: Int) {
  api_keys_sql.revoke_device_keys(edit tx, "{device_id}")
}
