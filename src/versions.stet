// Editors publish a policy's draft as its next version, which then never changes.
import error
import json { Json }
import sql { Row }
import server/db { Page, Tx }
import server/http { Created }
import server/owned
import server/verbs { Verbs }
import ./access { Editor, Member }
import ./policies
import ./policy { Policy }

pub fn add_routes(edit router: http.Router<Text>) {
  router.change("POST /api/policies/:id/versions", publish)
  router.query("GET /api/policies/:id/versions", list)
  router.read("GET /api/policies/:id/versions/:number", show)
}

data Reviewed is Json { revision: Int }
data Published is Json, Row { number: Int }

// The draft's lock makes publishers take turns, so the numbers have no gaps.
fn publish(editor: Editor, edit tx: Tx, id: Int, reviewed: Reviewed) -> Created<Published> {
  policies.check_revision(editor, edit tx, id, reviewed.revision)
  versions = access.versions_to_publish(editor)
  Created(
    tx.execute_one<Published>("""
      insert into {versions} (policy_id, number, revision, content, published_by)
      values (
        {id},
        (select coalesce(max(number), 0) + 1 from {versions} earlier where earlier.policy_id = {id}),
        {reviewed.revision},
        (select policy.draft from {access.policies(editor.caller)} where policy.id = {id}),
        {editor.caller.id})
      on conflict (policy_id, revision) do nothing returning number
      """)
      else fail error.conflict("that revision is already published", code: "already_published")
  )
}

data Summary is Json, Row { number: Int, revision: Int, published_by: Text, published_at: Moment }

fn list(member: Member, edit tx: Tx, id: Int, paging: owned.Wanted<100>) -> Page<Summary> {
  policies.check_exists(member, edit tx, id)
  tx.page<Summary>(access.versions(member).where("policy_id = {id}"), "number desc", paging.page())
}

data Version is Json { number: Int, policy: Policy }

fn show(member: Member, id: Int, number: Int) -> Version {
  content = error.found(
    db.one<json.AsText<Policy>>(
      "select content from {access.versions(member)} where policy_id = {id} and number = {number}"
    )
  )
  Version { number, policy: content.value }
}
