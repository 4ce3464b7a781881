// Who is calling, and which rows they may reach.
import json { Json }
import server/auth
import server/http
import server/members_sql
import ./database { accounts }

// Each role may do all that those before it may. Accounts store the rank, so never renumber one.
pub table Role | rank: Int {
  help_desk    | 0
  editor       | 10
  admin        | 20
}

pub Role is Json

// An admin can only manage those of a lower rank, so this one can also manage the other admins.
pub const first_admin_rank = Role.admin.rank + 1

pub fn Role.of_rank(rank: Int) -> Role {
  if rank >= Role.admin.rank {
    :admin
  } else if rank >= Role.editor.rank {
    :editor
  } else {
    :help_desk
  }
}

// A handler's first parameter is one of these, and says who may call it.
pub type Member = http.SignedIn<Text>
pub type Admin = http.Staff<Text>

pub fn identify(request: http.SignInRequest) -> auth.SignIn<Text> {
  members_sql.identify_caller(request, accounts)
}
