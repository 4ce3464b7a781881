// Admins add colleagues, give them roles and shut them out. Nothing here sets a password or an
// address, so an admin can't sign in as someone else.
import json { Json }
import server/db { Tx }
import server/http { Created }
import server/members
import server/members_sql
import server/password_reset
import server/row_ids
import server/verbs { Verbs }
import ./access { Admin, Role }
import ./database { accounts }

pub fn add_routes(edit router: http.Router<Text>) {
  router.read("GET /api/members", list)
  router.change("POST /api/members", invite)
  router.change("PUT /api/members/:id/role", set_role)
  router.change("POST /api/members/:id/disable", disable)
  router.change("POST /api/members/:id/enable", enable)
}

type Status = invited | active | disabled
data Colleague { id: Text, email: Text, role: Role, status: Status }
data Colleagues is Json { items: List<Colleague> }

fn list(_: Admin) -> Colleagues {
  Colleagues {
    items: members_sql.list().items.map(member => Colleague {
      id: member.id,
      email: member.name,
      role: Role.of_rank(member.role),
      status: if member.disabled { :disabled } else if member.invited { :invited } else { :active },
    }),
  }
}

data Invitation is Json { email: Text, role: Role }
data Invited is Json { id: Text }
Invited is row_ids.Searchable { skip id }  // Members are never deleted, so a repeat may show it.

// Inviting someone who hasn't chosen a password yet ends their old link, and mails a new one. The
// database refuses the link once whoever sent it has stopped being an admin.
fn invite(admin: Admin, edit tx: Tx, invitation: Invitation) -> Created<Invited> {
  member = password_reset.invite(edit tx, invitation.email, members.as_staff(admin), accounts)
  members.set_role(edit tx, member.id, invitation.role.rank, members.as_staff(admin), accounts)
  tx.execute("""
    insert into {access.invitations(admin)} (member_id, sent_by) values ({member.id}, {admin.id})
    on conflict (member_id) do update set sent_by = excluded.sent_by
    """)
  Created(Invited { id: member.id })
}

data NewRole is Json { role: Role }

fn set_role(admin: Admin, edit tx: Tx, id: Str, new: NewRole) {
  members.set_role(edit tx, id, new.role.rank, members.as_staff(admin), accounts)
}

fn disable(admin: Admin, edit tx: Tx, id: Str) { access.disable_member(admin, edit tx, id) }

fn enable(admin: Admin, edit tx: Tx, id: Str) {
  members.enable(edit tx, id, members.as_staff(admin), accounts)
}
