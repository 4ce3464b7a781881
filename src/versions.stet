// Editors publish a policy's draft as its next version, which then never changes.
import error
import json { Json }
import sql { Row }
import server/db { Page, Tx }
import server/http { Created }
import server/owned
import server/verbs { Verbs }
import ./access { Editor, Member }
import ./policies
import ./policy { Policy }
import ./policy_rows { Published }
import ./stored_versions

pub fn add_routes(edit router: http.Router<Text>) {
  router.change("POST /api/policies/:id/versions", publish)
  router.query("GET /api/policies/:id/versions", list)
  router.read("GET /api/policies/:id/versions/:number", show)
}

data Reviewed is Json { revision: Int }

fn publish(editor: Editor, edit tx: Tx, id: Int, reviewed: Reviewed) -> Created<Published> {
  Created(policy_rows.publish(editor, edit tx, id, reviewed.revision))
}

data Summary is Json, Row { number: Int, revision: Int, published_by: Text, published_at: Moment }

fn list(member: Member, edit tx: Tx, id: Int, paging: owned.Wanted<100>) -> Page<Summary> {
  policies.check_exists(member, edit tx, id)
  tx.page<Summary>(access.versions(member).where("policy_id = {id}"), "number desc", paging.page())
}

data ShownVersion is Json { number: Int, policy: Policy }

fn show(member: Member, id: Int, number: Int) -> ShownVersion {
  stored = stored_versions.find(access.versions(member), id, number)
  ShownVersion { number, policy: stored.policy() }
}
