// Every statement that writes a draft or a version. package.stet keeps other modules from writing
// those tables, so only a Storable is stored, and no editor replaces or publishes a draft that they
// haven't seen.
import error
import json { Json }
import sql { Row }
import server/db { Tx }
import server/row
import ./access { Editor }
import ./drafts { StoredDraft }
import ./names { Name }
import ./policy { Policy, current_matching }
import ./storable { Storable }

fn as_column(content: Storable) -> json.AsText<Policy> { json.AsText(content.checked.policy) }

pub data Saved { id: Int, revision: Int }
pub Saved is Json, Row

pub fn add(editor: Editor, edit tx: Tx, name: Name, draft: Storable) -> Saved {
  rivals = access.policies(editor.caller)
  names.add_if_free(edit tx, name, rivals, "policy", same => same.execute_one<Saved>("""
    insert into {access.policies_to_edit(editor)} (name, draft) values ({name}, {as_column(draft)})
    on conflict do nothing returning id, revision
    """))
}

pub fn replace_draft(editor: Editor, edit tx: Tx, id: Int, seen: Int, draft: Storable) -> Saved {
  check_revision(editor, edit tx, id, seen)
  row.required(tx.execute_one<Saved>("""
    update {access.policies_to_edit(editor)}
    set draft = {as_column(draft)}, revision = revision + 1
    where id = {id} returning id, revision
    """))
}

pub data Published { number: Int }
pub Published is Json, Row

// The draft's lock makes publishers take turns, so the numbers have no gaps.
pub fn publish(editor: Editor, edit tx: Tx, id: Int, seen: Int) -> Published {
  check_revision(editor, edit tx, id, seen)

  // A version can never be mended, so it isn't taken on trust that this program wrote the draft.
  draft = row.required(
    tx.one<StoredDraft>(
      "select {drafts.columns} from {access.policies(editor.caller)} where id = {id}"
    )
  )
  content = storable.check(draft.read())
  versions = access.versions_to_publish(editor)
  tx.execute_one<Published>("""
    insert into {versions} (policy_id, number, revision, content, matching, published_by)
    values (
      {id},
      (select coalesce(max(number), 0) + 1 from {versions} earlier where earlier.policy_id = {id}),
      {seen},
      {as_column(content)},
      {current_matching},
      {editor.caller.id})
    on conflict (policy_id, revision) do nothing returning number
    """)
    else fail error.conflict("that revision is already published", code: "already_published")
}

data Revision is Row { id: Int, revision: Int }

// Locks the draft, and fails unless it's still the one that the editor saw.
fn check_revision(editor: Editor, edit tx: Tx, id: Int, seen: Int) {
  stored = error.found(tx.find_for_update<Revision>(access.policies_to_edit(editor), id))
  if stored.revision != seen {
    fail error.conflict("the draft is now at revision {stored.revision}", code: "stale_revision")
  }
}
