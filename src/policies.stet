// Editors write each policy in a draft.
import error
import json { Json }
import sql { Row }
import server/db { Page, Tx }
import server/http { Created, Response }
import server/owned
import server/verbs { Verbs }
import ./access { Editor, Member }
import ./drafts
import ./names { Name }
import ./policy { Policy }
import ./policy_rows { Saved }
import ./storable
import ./unseen

pub fn add_routes(edit router: http.Router<Text>) {
  router.read("GET /api/policies", list)
  router.read("GET /api/policies/:id/draft", show_draft)

  router.with(http.Options { max_body: storable.max_request_bytes }, group => {
    group.change("POST /api/policies", add)
    group.change("PUT /api/policies/:id/draft", replace_draft)
  })
}

pub data PolicyName { id: Int, name: Text }
pub PolicyName is Json, Row

fn list(member: Member, paging: owned.Wanted<100>) -> Page<PolicyName> {
  db.page<PolicyName>(access.policies(member), "id", paging.page())
}

// Each save raises the revision. An editor sends back the one that they last saw.
data Draft is Json { revision: Int, policy: Policy }

fn show_draft(member: Member, id: Int) -> Response {
  stored = drafts.find(member, id)
  stored.respond(policy => Draft { revision: stored.revision, policy })
}

data NewPolicy is Json { name: Name, policy: Policy }

fn add(editor: Editor, edit tx: Tx, sent: SentJson, body: http.Later<NewPolicy>) -> Created<Saved> {
  new = read_body(sent, body)
  Created(policy_rows.add(editor, edit tx, new.name, storable.check(new.policy)))
}

fn replace_draft(
  editor: Editor,
  edit tx: Tx,
  id: Int,
  sent: SentJson,
  body: http.Later<Draft>,
) -> Saved {
  draft = read_body(sent, body)
  policy_rows.replace_draft(editor, edit tx, id, draft.revision, storable.check(draft.policy))
}

type SentJson = http.Later<json.Doc>

// An application with a control character can't be read at all, and that error wouldn't say which
// character it was.
fn read_body<T: http.Input>(sent: SentJson, body: http.Later<T>) -> T {
  body.read() catch e {
    doc = sent.read() catch _ { fail e }
    for at, override in doc.at("policy").at("overrides").as_list() else fail e {
      if override.at("application").as_text() is some(name) {
        unseen.check_override(at, name.trim())
      }
    }

    fail e
  }
}

pub fn check_exists(member: Member, edit tx: Tx, id: Int) {
  _ = error.found(tx.find<PolicyName>(access.policies(member), id))
}
