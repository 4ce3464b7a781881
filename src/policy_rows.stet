// Every statement that writes a draft or a version. package.stet keeps other modules from writing
// those tables, so whatever is stored is unambiguous, has no unseen character and can be sent
// again, and no editor replaces or publishes a draft that they haven't seen.
import error
import json { Json }
import sql { Row }
import server/account
import server/db { Tx }
import server/row
import ./access { Editor }
import ./drafts { StoredDraft }
import ./names { Name }
import ./policy { Conflict, Policy, Unambiguous, current_matching }

// This has room for about 40,000 rules.
pub const max_request_bytes = 2_000_000

// What a request has beside its policy.
const envelope_bytes = `{"revision":9223372036854775807,"policy":}`.size

pub type Storable { checked: Unambiguous }
  // The harm: an editor is never shown a draft or a version that's too large to send back.
  claim json.encode(@checked.policy).size <= max_request_bytes - envelope_bytes

  // The harm: no new override fails to match because of a character that its editor can't see.
  claim every override in @checked.policy.overrides {
    account.is_visible_name(Text(override.application))
  }

// Fails with the place of the fault, for the editor who sent the policy.
pub fn check(take policy: Policy) -> Storable {
  for at, override in policy.overrides { check_visible(at, Text(override.application)) }

  checked = Unambiguous.check(policy) catch conflict {
    fail match conflict {
      :rule(at) => error.with_field(
        error.bad_request("its prefix is also marked include", code: "ambiguous"),
        "policy.rules[{at}]",
      )
      :override(at) => error.with_field(
        error.bad_request("its application is also sent through the tunnel", code: "ambiguous"),
        "policy.overrides[{at}]",
      )
    }
  }

  // The request's own size doesn't settle this, since a policy may be written back longer.
  if json.encode(checked.policy).size > max_request_bytes - envelope_bytes {
    fail error.new(413, "the policy is too large once it's written out in full", code: "too_large")
  }

  Storable { checked }
}

// This isn't a rule of Application, since lookups and old versions may have such a name.
pub fn check_visible(at: Int, application: Str) {
  require application == application.trim()

  if account.is_visible_name(application) { return }
  unseen = names.first_unseen(application) else panic("a trimmed name has no other fault")
  fail error.with_field(
    error.bad_request("has the unseen character {number_of(unseen)}", code: "unseen_character"),
    "policy.overrides[{at}].application",
  )
}

const hex_digits: [Literal; 16] = [
  "0", "1", "2", "3", "4", "5", "6", "7", "8", "9", "A", "B", "C", "D", "E", "F",
]

// Such as U+00A0. An error's sentence can only be built from literals.
fn number_of(char: Char) -> error.Sentence {
  var number: error.Sentence = "U+"
  for digit in Int(char).hex(4).bytes {
    number = "{number}{hex_digits[digit.to_digit(16) else panic("it's a hex digit")]}"
  }

  number
}

fn as_column(storable: Storable) -> json.AsText<Policy> { json.AsText(storable.checked.policy) }

pub data Saved { id: Int, revision: Int }
pub Saved is Json, Row

pub fn add(editor: Editor, edit tx: Tx, name: Name, draft: Storable) -> Saved {
  taken = error.conflict("another policy has that name", code: "name_taken")
  namesakes = access.policies(editor.caller).where("{names.is_same_as(Text(name))}")
  if tx.one<Int>("select id from {namesakes} limit 1") is not none { fail taken }

  tx.execute_one<Saved>("""
    insert into {access.policies_to_edit(editor)} (name, draft) values ({name}, {as_column(draft)})
    on conflict do nothing returning id, revision
    """)
    else fail taken
}

pub fn replace_draft(editor: Editor, edit tx: Tx, id: Int, seen: Int, draft: Storable) -> Saved {
  check_revision(editor, edit tx, id, seen)
  row.required(tx.execute_one<Saved>("""
    update {access.policies_to_edit(editor)}
    set draft = {as_column(draft)}, revision = revision + 1
    where id = {id} returning id, revision
    """))
}

pub data Published { number: Int }
pub Published is Json, Row

// The draft's lock makes publishers take turns, so the numbers have no gaps.
pub fn publish(editor: Editor, edit tx: Tx, id: Int, seen: Int) -> Published {
  check_revision(editor, edit tx, id, seen)

  // A version can never be mended, so it isn't taken on trust that this program wrote the draft.
  draft = row.required(
    tx.one<StoredDraft>(
      "select {drafts.columns} from {access.policies(editor.caller)} where id = {id}"
    )
  )
  content = check(draft.read())
  versions = access.versions_to_publish(editor)
  tx.execute_one<Published>("""
    insert into {versions} (policy_id, number, revision, content, matching, published_by)
    values (
      {id},
      (select coalesce(max(number), 0) + 1 from {versions} earlier where earlier.policy_id = {id}),
      {seen},
      {as_column(content)},
      {current_matching},
      {editor.caller.id})
    on conflict (policy_id, revision) do nothing returning number
    """)
    else fail error.conflict("that revision is already published", code: "already_published")
}

data Revision is Row { id: Int, revision: Int }

// Locks the draft, and fails unless it's still the one that the editor saw.
fn check_revision(editor: Editor, edit tx: Tx, id: Int, seen: Int) {
  stored = error.found(tx.find_for_update<Revision>(access.policies_to_edit(editor), id))
  if stored.revision != seen {
    fail error.conflict("the draft is now at revision {stored.revision}", code: "stale_revision")
  }
}
