// What people do with their own accounts.
import json { Json }
import server/account { Password }
import server/http { Anyone, NoLimit, Request, Response }
import server/members
import server/password_reset
import server/verbs { Verbs }
import ./access { Member, Role }
import ./database { accounts }

// The library limits attempts at a password itself, so these routes need no limit of their own.
pub fn add_routes(edit router: http.Router<Text>) {
  router.write("DELETE /api/session", sign_out)
  router.write("POST /api/password-links", request_link)
  router.with(members.slow, group => {
    group.write("POST /api/session", sign_in)
    group.write("POST /api/password", choose_password)
  })
}

data Credentials is Json { email: Text, password: Password }
data Identity is Json { id: Text, email: Text, role: Role }

fn sign_in(_: Anyone<NoLimit>, request: Request, given: Credentials) -> Response {
  members.log_in(request, members.Login(given.email, given.password), accounts, (_, member) => {
    identity = Identity { id: member.id, email: member.name, role: Role.of_rank(member.role) }
    http.json(200, json.encode(identity))
  })
}

fn sign_out(member: Member, request: Request) -> Response {
  members.log_out(request, member, accounts)
}

data LinkRequest is Json { email: Text }

// The reply is the same for every address, so it doesn't show who has an account.
fn request_link(_: Anyone<NoLimit>, request: Request, given: LinkRequest) -> Response {
  password_reset.request_code(request, given.email, accounts)
  http.empty(202)
}

data NewPassword is Json { code: Text, password: Password }

fn choose_password(_: Anyone<NoLimit>, request: Request, given: NewPassword) -> Response {
  password_reset.finish(request, given.code, given.password, accounts, (_, _) => http.empty(204))
}
