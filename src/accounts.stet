// What people do with their own accounts.
import json { Json }
import server/account { Password }
import server/http { Anyone, NoLimit, Request, Response }
import server/members
import server/verbs { Verbs }
import ./access { Role }
import ./database { accounts }

// The library limits attempts at a password itself, so these routes need no limit of their own.
pub fn add_routes(edit router: http.Router<Text>) {
  router.with(members.slow, group => group.write("POST /api/session", sign_in))
}

data Credentials is Json { email: Text, password: Password }
data Identity is Json { id: Text, email: Text, role: Role }

fn sign_in(_: Anyone<NoLimit>, request: Request, given: Credentials) -> Response {
  members.log_in(request, members.Login(given.email, given.password), accounts, (_, member) => {
    identity = Identity { id: member.id, email: member.name, role: Role.of_rank(member.role) }
    http.json(200, json.encode(identity))
  })
}
