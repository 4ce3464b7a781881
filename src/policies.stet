// Editors write each policy in a draft.
import error
import json { Json }
import sql { Row }
import server/db { Page, Tx }
import server/http { Created }
import server/owned
import server/row
import server/verbs { Verbs }
import ./access { Editor, Member }
import ./names { Name }
import ./policy { Policy }

pub fn add_routes(edit router: http.Router<Text>) {
  router.read("GET /api/policies", list)
  router.read("GET /api/policies/:id/draft", show_draft)

  // This has room for about 40,000 rules.
  router.with(http.Options { max_body: 2_000_000 }, group => {
    group.change("POST /api/policies", add)
    group.change("PUT /api/policies/:id/draft", replace_draft)
  })
}

data Summary is Json, Row { id: Int, name: Text }

fn list(member: Member, paging: owned.Wanted<100>) -> Page<Summary> {
  db.page<Summary>(access.policies(member), "id", paging.page())
}

// Each save raises the revision. An editor sends back the one that they last saw.
data Draft is Json { revision: Int, policy: Policy }
data StoredDraft is Row { id: Int, revision: Int, draft: json.AsText<Policy> }

fn show_draft(member: Member, id: Int) -> Draft {
  stored = error.found(db.find<StoredDraft>(access.policies(member), id))
  Draft { revision: stored.revision, policy: stored.draft.value }
}

data NewPolicy is Json { name: Name, policy: Policy }
data Saved is Json, Row { id: Int, revision: Int }

fn add(editor: Editor, edit tx: Tx, new: NewPolicy) -> Created<Saved> {
  Created(
    tx.execute_one<Saved>("""
      insert into {access.policies_to_edit(editor)} (name, draft)
      values ({new.name}, {to_store(new.policy)})
      on conflict do nothing returning id, revision
      """)
      else fail error.conflict("another policy has that name", code: "name_taken")
  )
}

fn replace_draft(editor: Editor, edit tx: Tx, id: Int, draft: Draft) -> Saved {
  check_revision(editor, edit tx, id, draft.revision)
  row.required(tx.execute_one<Saved>("""
    update {access.policies_to_edit(editor)}
    set draft = {to_store(draft.policy)}, revision = revision + 1
    where id = {id} returning id, revision
    """))
}

pub fn check_exists(member: Member, edit tx: Tx, id: Int) {
  _ = error.found(tx.find<Summary>(access.policies(member), id))
}

data Revision is Row { id: Int, revision: Int }

// Locks the draft, and fails unless it's still the one that the editor saw.
pub fn check_revision(editor: Editor, edit tx: Tx, id: Int, seen: Int) {
  stored = error.found(tx.find_for_update<Revision>(access.policies_to_edit(editor), id))
  if stored.revision != seen {
    fail error.conflict("the draft is now at revision {stored.revision}", code: "stale_revision")
  }
}

fn to_store(policy: Policy) -> json.AsText<Policy> {
  match policy.find_conflict() {
    none => json.AsText(policy)
    some(:rule(at)) => fail error.with_field(
      error.bad_request("its prefix is also marked include", code: "ambiguous"),
      "policy.rules[{at}]",
    )
    some(:override(at)) => fail error.with_field(
      error.bad_request("its application is also sent through the tunnel", code: "ambiguous"),
      "policy.overrides[{at}]",
    )
  }
}
