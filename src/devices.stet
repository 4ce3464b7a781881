// Editors enroll laptops, assign each a policy, and revoke those that are lost.
import error
import json { Json }
import sql { Row }
import server/account { Password }
import server/auth
import server/db { Page, Tx }
import server/http { Request, Response }
import server/members
import server/owned
import server/verbs { Verbs }
import ./access { Devices, Editor, Member }
import ./database { accounts }
import ./names { Name, Sought }
import ./policies

pub fn add_routes(edit router: http.Router<Text>) {
  router.read("GET /api/devices", list)
  router.change("PUT /api/devices/:id/policy", assign)
  router.change("POST /api/devices/:id/revoke", revoke)
  router.with(
    members.slow,
    group => group.change_after("POST /api/devices", confirm_password, enroll),
  )
}

pub data Device {
  id: Int,
  name: Text,
  policy_id: Int,
  enrolled_by: Text,
  enrolled_at: Moment,
  revoked_at: Moment?,
}

pub Device is Row
pub Device is Json { writes_null = true }

data Filter is http.Query { name: Sought? = none }

fn list(member: Member, filter: Filter, paging: owned.Wanted<100>) -> Page<Device> {
  rows = if filter.name is some(name) { named(member, name) } else { access.devices(member) }
  db.page<Device>(rows, "id", paging.page())
}

pub fn named(member: Member, name: Str) -> sql.Rows<Devices> {
  access.devices(member).where("{names.is_same_as(name)}")
}

data Enrollment is Json { name: Name, policy_id: Int, password: Password }
data NewDevice { name: Name, policy_id: Int }
data Enrolled is Json, Row { id: Int }

// A key outlasts the session that creates it, so a stolen session mustn't be enough.
fn confirm_password(
  editor: Editor,
  take _key: http.CallKey,
  request: Request,
  given: Enrollment,
) -> NewDevice {
  members.confirm_password(request, editor.caller, given.password, accounts)
  NewDevice { name: given.name, policy_id: given.policy_id }
}

// Only the key's hash is stored, so this reply is the one place where it's shown.
fn enroll(editor: Editor, edit tx: Tx, new: NewDevice) -> Response {
  policies.check_exists(editor.caller, edit tx, new.policy_id)
  rivals = access.devices(editor.caller).where("revoked_at is null")
  device = names.add_if_free(edit tx, new.name, rivals, "laptop", same => {
    same.execute_one<Enrolled>("""
      insert into {access.devices_to_manage(editor)} (name, policy_id, enrolled_by)
      values ({new.name}, {new.policy_id}, {editor.caller.id})
      on conflict do nothing returning id
      """)
  })

  key = auth.new_prefixed_token("device_")
  access.add_device_key(editor, edit tx, device.id, key)
  http.json(201, json.encode(device)).with_token("key", key)
}

data Assignment is Json { policy_id: Int }

fn assign(editor: Editor, edit tx: Tx, id: Int, to: Assignment) {
  devices = access.devices_to_manage(editor)
  device = error.found(tx.find_for_update<Device>(devices, id))
  if device.revoked_at is not none {
    fail error.conflict("that laptop was revoked", code: "revoked")
  }

  policies.check_exists(editor.caller, edit tx, to.policy_id)
  version = tx.one<Int>(
    "select number from {access.versions(editor.caller)} where policy_id = {to.policy_id} limit 1"
  )
  if version is none {
    fail error.conflict("that policy has no published version", code: "not_published")
  }

  tx.must_change("update {devices} set policy_id = {to.policy_id} where id = {id}")
}

// The row stays, as a record. A laptop that turns up again is enrolled again, with a new key.
fn revoke(editor: Editor, edit tx: Tx, id: Int) {
  tx.must_change(
    "update {access.devices_to_manage(editor)} set revoked_at = coalesce(revoked_at, now()) where id = {id}"
  )
  access.revoke_device_key(editor, edit tx, id)
}
