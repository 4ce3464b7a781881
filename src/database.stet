// The tables, and how accounts are kept in them.
import sql
import server/api_keys_sql
import server/db
import server/db_rules
import server/idempotency_sql
import server/jobs_sql
import server/members
import server/members_sql
import server/session_sql

// The session is a cookie, so that one sign-in serves both the pages and the API.
pub const accounts = members_sql.Accounts {
  options: members.Options { names: :emails, token_transport: :cookie },
}

// The library's name for its queue of password mail in st_call, quoted for a statement.
pub const password_mail_queue: Sql = "'st_password_reset/'"

pub type Migrations {}

// At startup the server runs any of these that it hasn't run before, in this order. To change a
// table, add a group at the end, and never edit or move a step that has run.
//
// Each step since the first release says what becomes of an older build that lacks it. With
// `.ignorable()`, that build still works, so a deploy may go back to it. With `.block_rollback()`,
// it refuses to start. Neither changes what the step does (`stet doc MIGRATIONS.back`).
pub Migrations is db.Schema {
  steps = first_release
    + revocation_rules
    + revision_rules
    + invitation_senders
    + version_matching
    + move_rules
    + name_indexes
    + restore_cleanup
}

// All that the first release's databases have. Tests of upgrades start from these, so add none
// here.
pub const first_release: List<db.Step> = [
  db.app_id("7b19b11c7bfe2b36"),
  members_sql.create_table,
  session_sql.create_table,
  idempotency_sql.create_table,
  jobs_sql.create_calls_table,
  members_sql.create_reset_table,
  db.step(
    "create_policy",
    """
      create table policy (
        id bigserial primary key,
        name text not null,
        draft jsonb not null,
        revision bigint not null default 1);
      create unique index policy_by_name on policy (lower(name))
      """,
  ),
  // A version is one row, so that nothing can be added to it afterward.
  db.step(
    "create_policy_version",
    """
      create table policy_version (
        policy_id bigint not null references policy,
        number bigint not null check (number >= 1),
        revision bigint not null,
        content jsonb not null,
        published_by text not null references st_member,
        published_at timestamptz not null default now(),
        primary key (policy_id, number),
        unique (policy_id, revision))
      """,
  ),
  db_rules.on_update("version_never_changes", "policy_version", "false"),
  db_rules.on_delete("version_is_never_deleted", "policy_version", "false"),
  api_keys_sql.create_table,
  db.step(
    "create_device",
    """
      create table device (
        id bigserial primary key,
        name text not null,
        policy_id bigint not null references policy,
        enrolled_by text not null references st_member,
        enrolled_at timestamptz not null default now(),
        revoked_at timestamptz);
      create index device_by_name on device (lower(name));
      create unique index live_device_by_name on device (lower(name)) where revoked_at is null
      """,
  ),
]

// A laptop has one key until it's revoked, and none ever after. A single `always` rule would read
// every laptop at each revocation, since no column ties the two tables. These read the library's
// st_key, so see `stet doc MIGRATIONS.library` if an upgrade changes that.
const revocation_rules: List<db.Step> = [
  db_rules.on_insert(
    "new_device_has_a_key",
    "device",
    """
      exists (select 1 from st_key where holder = 'tenant:device:' || new.id)
      """,
  ).ignorable(),
  db_rules.on_update(
    "revoked_device_has_no_key",
    "device",
    """
      new.revoked_at is null
        or not exists (select 1 from st_key where holder = 'tenant:device:' || new.id)
      """,
  ).ignorable(),
  db_rules.on_update(
    "revocation_is_final",
    "device",
    """
      new.id = old.id and (old.revoked_at is null or new.revoked_at = old.revoked_at)
      """,
  ).ignorable(),
  db_rules.on_delete("device_is_never_deleted", "device", "false").ignorable(),
  db_rules.on_insert(
    "new_key_is_a_live_devices_only_one",
    "st_key",
    """
      new.kind = 'device' and new.until is null
        and (select count(*) from st_key where holder = new.holder) = 1
        and exists (
          select 1 from device where id = split_part(new.holder, ':', 3)::bigint
            and 'tenant:device:' || id = new.holder and revoked_at is null)
      """,
  ).ignorable(),
  db_rules.on_update(
    "key_stays_with_its_device",
    "st_key",
    """
      (new.kind, new.holder, new.sum, new.until)
        is not distinct from (old.kind, old.holder, old.sum, old.until)
      """,
  ).ignorable(),
  db_rules.on_delete(
    "key_lasts_until_revocation",
    "st_key",
    """
      not exists (
        select 1 from device where id = split_part(old.holder, ':', 3)::bigint and revoked_at is null)
      """,
  ).ignorable(),
  // Where a row and its key had already come apart, someone meant to revoke that laptop.
  db.step(
    "finish_revocations",
    """
      delete from st_key where not exists (
        select 1 from device where 'tenant:device:' || device.id = holder and revoked_at is null);
      update device set revoked_at = now() where revoked_at is null and not exists (
        select 1 from st_key where holder = 'tenant:device:' || device.id)
      """,
  ).ignorable(),
]

// An editor knows a draft by its revision, so one revision never stands for two drafts.
const revision_rules: List<db.Step> = [
  db_rules.on_update(
    "each_edit_raises_the_revision",
    "policy",
    """
      new.id = old.id
        and (new.revision > old.revision or (new.revision, new.draft) = (old.revision, old.draft))
      """,
  ).ignorable(),
  db_rules.on_delete("policy_is_never_deleted", "policy", "false").ignorable(),
  db_rules.on_insert(
    "version_is_of_the_latest_draft",
    "policy_version",
    """
      new.revision = (select revision from policy where id = new.policy_id)
      """,
  ).ignorable(),
]

// An invitation only works while whoever last sent it is an admin.
const invitation_senders: List<db.Step> = [
  db.step(
    "create_invitation",
    """
      create table invitation (
        member_id text primary key references st_member,
        sent_by text not null references st_member)
      """,
  ).ignorable(),
  // This is checked as the first password is set, whichever route does that. It reads the
  // library's st_member, and 20 is an admin's rank.
  db_rules.on_update(
    "invitation_needs_its_admin",
    "st_member",
    """
      old.login <> 'invited' or new.login = 'invited' or not exists (
        select 1 from invitation join st_member sender on sender.id = invitation.sent_by
        where invitation.member_id = new.id and (sender.disabled or sender.role < 20))
      """,
    message: "Whoever invited you is no longer an admin. Ask an admin to invite you again.",
  ).ignorable(),
]

// Each version says whether it matches file names.
const version_matching: List<db.Step> = [
  // The default is for the versions that earlier builds publish, whose answers mustn't change.
  // Those builds would match a later version by whole names too, so they must not start.
  db.step(
    "add_version_matching",
    "alter table policy_version add column matching text not null default 'whole_name'",
  ).block_rollback(),
]

// A laptop can't be moved to a policy that has no version. It may be enrolled on one, since it has
// no path to lose.
const move_rules: List<db.Step> = [
  db_rules.on_update(
    "device_moves_to_a_published_policy",
    "device",
    """
      new.policy_id = old.policy_id
        or exists (select 1 from policy_version where policy_id = new.policy_id)
      """,
  ).ignorable(),
]

// These are for names.is_same_as.
const name_indexes: List<db.Step> = [
  db.step(
    "index_policy_by_any_spelling",
    """
      create index policy_by_composed_name on policy (normalize(lower(normalize(name, nfc)), nfc));
      create index policy_by_decomposed_name on policy (lower(normalize(name, nfd)))
      """,
  ).ignorable(),
  db.step(
    "index_device_by_any_spelling",
    """
      create index device_by_composed_name on device (normalize(lower(normalize(name, nfc)), nfc));
      create index device_by_decomposed_name on device (lower(normalize(name, nfd)))
      """,
  ).ignorable(),
]

// After a restore, the library only deletes the codes that exist, and a mail that's waiting makes
// its code as it's sent.
const restore_cleanup: List<db.Step> = [
  db.clear_in_copies("delete from st_call where queue = {password_mail_queue}"),
]
