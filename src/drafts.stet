// Reads a stored draft. One that was edited in the database may not be a policy at all, so it's
// read as strictly as a request is, and no part of it is ever skipped.
import error
import json { Json }
import sql { Row }
import server/db
import server/http { Response }
import ./access { Member }
import ./policy { Policy }

// The content is private, so the only way to it is `read`.
pub type StoredDraft { pub readonly revision: Int, content: Text }
pub StoredDraft is Row

pub const columns: Sql = "revision, draft::text as content"

pub fn find(member: Member, id: Int) -> StoredDraft {
  error.found(
    db.one<StoredDraft>("select {columns} from {access.policies(member)} where id = {id}")
  )
}

// Fails with 400 and the place of the fault.
pub fn StoredDraft.read(self) -> Policy {
  json.decode_strict<Policy>(@content) catch e {
    fail error.with_field(
      error.bad_request(e.reason_as_sentence(), code: "unreadable_draft"),
      if e.path.is_empty() { "policy" } else { "policy.{e.path}" },
    )
  }
}

// The API's usual error, with the revision that an editor needs to save over the draft.
data Unreadable is Json { error: Text, code: Text, field: Text?, revision: Int }

// Responds with what `answer` makes of the draft's policy, or with 409 if that can't be read.
pub fn StoredDraft.respond<T: Json>(
  self,
  answer: fn(take Policy) -> T fails error.Error,
) -> Response {
  policy = @read() catch e {
    return http.json(409, json.encode(Unreadable {
      error: "the draft, at revision {@revision}, can't be read: {e.public_message()}",
      code: e.client_code(),
      field: error.field_of(e),
      revision: @revision,
    }))
  }

  http.json(200, json.encode(answer(policy)))
}
