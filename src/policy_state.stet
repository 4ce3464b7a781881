// Reads where a policy stands, which is what a comparison starts from.
import error
import sql { Row }
import server/db
import ./access { Member }
import ./drafts { StoredDraft }

pub data PolicyState {
  name: Text,
  draft: StoredDraft,
  current_version: Int?,
  published_as: Int?,  // The version that was made from this revision of the draft.
  laptops: Int,
}

pub PolicyState is Row

// This is one statement, so it sees one moment even if a colleague is saving or publishing.
// Versions never change, so they can be read afterward.
pub fn find(member: Member, id: Int) -> PolicyState {
  error.found(db.one<PolicyState>("""
    select name, {drafts.columns},
      (select max(number) from {access.versions(member)} where policy_id = {id}) as current_version,
      (select number from {access.versions(member)}
        where policy_id = {id} and policy_version.revision = policy.revision) as published_as,
      (select count(*) from {access.devices(member)} where policy_id = {id} and revoked_at is null)
        as laptops
    from {access.policies(member)} where id = {id}
    """))
}
