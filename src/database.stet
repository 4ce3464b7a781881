// The tables, and how accounts are kept in them.
import server/api_keys_sql
import server/db
import server/db_rules
import server/idempotency_sql
import server/jobs_sql
import server/members
import server/members_sql
import server/session_sql

// The session is a cookie, so that one sign-in serves both the pages and the API.
pub const accounts = members_sql.Accounts {
  options: members.Options { names: :emails, token_transport: :cookie },
}

pub type Migrations {}

// At startup the server runs any of these that it hasn't run before. To change a table, add a step
// at the end, and never edit one that has run.
pub Migrations is db.Schema {
  steps = [
    db.app_id("7b19b11c7bfe2b36"),
    members_sql.create_table,
    session_sql.create_table,
    idempotency_sql.create_table,
    jobs_sql.create_calls_table,
    members_sql.create_reset_table,
    db.step(
      "create_policy",
      """
        create table policy (
          id bigserial primary key,
          name text not null,
          draft jsonb not null,
          revision bigint not null default 1);
        create unique index policy_by_name on policy (lower(name))
        """,
    ),
    // A version is one row, so that nothing can be added to it afterward.
    db.step(
      "create_policy_version",
      """
        create table policy_version (
          policy_id bigint not null references policy,
          number bigint not null check (number >= 1),
          revision bigint not null,
          content jsonb not null,
          published_by text not null references st_member,
          published_at timestamptz not null default now(),
          primary key (policy_id, number),
          unique (policy_id, revision))
        """,
    ),
    db_rules.on_update("version_never_changes", "policy_version", "false"),
    db_rules.on_delete("version_is_never_deleted", "policy_version", "false"),
    api_keys_sql.create_table,
    db.step(
      "create_device",
      """
        create table device (
          id bigserial primary key,
          name text not null,
          policy_id bigint not null references policy,
          enrolled_by text not null references st_member,
          enrolled_at timestamptz not null default now(),
          revoked_at timestamptz);
        create index device_by_name on device (lower(name));
        create unique index live_device_by_name on device (lower(name)) where revoked_at is null
        """,
    ),
  ]
}
