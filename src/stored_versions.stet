// Reads a published version. Every route reads it here, so it's shown and compared as it answers.
import error
import json
import sql { Row }
import server/db
import ./access { Versions }
import ./policy { Matching, Policy }

// This isn't parsed yet, so that a comparison can do that on another thread. The text is private,
// so the only ways to it are below.
pub type StoredVersion { pub readonly number: Int, matching: Text, content: Text }
pub StoredVersion is Row

pub fn find(versions: sql.Rows<Versions>, policy_id: Int, number: Int) -> StoredVersion {
  error.found(db.one<StoredVersion>("""
    select number, matching, content from {versions}
    where policy_id = {policy_id} and number = {number}
    """))
}

// Unlike a draft, a version may have a field that this build doesn't know, which is skipped. An
// earlier build could publish one, and its answers mustn't change.
pub fn StoredVersion.policy(self) -> Policy {
  json.decode<Policy>(@content) catch e { fail error.other("a stored policy is damaged: {e}") }
}

pub data Version { matching: Matching, policy: Policy }

// For a comparison. A version can be shown without knowing how it matches, so `policy` doesn't ask.
pub fn StoredVersion.read(self) -> Version {
  matching = Matching.from_name(@matching) else fail error.other("a stored matching is unknown")
  Version { matching, policy: @policy() }
}
