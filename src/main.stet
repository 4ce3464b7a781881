// The split-tunnel policy portal. Any number of copies can share one database. README.md lists the
// settings and the routes, and NOTES.md the rules that must always hold.
import cores
import settings
import system
import server/config
import server/db { Db }
import server/http
import server/members
import server/session
import server/session_sql
import ./access { Role }
import ./accounts
import ./colleagues
import ./database
import ./devices
import ./library_tables
import ./lookups
import ./pages/account_forms
import ./pages/help_desk
import ./pages/layout
import ./pages/policy_pages
import ./password_mail { Mailer }
import ./policies
import ./previews
import ./version_cache { VersionCache }
import ./versions

// Every other statement of ours is checked against the schema.
claim never uses db.unchecked except [
  library_tables.is_invited,
  library_tables.others_of_rank,
  library_tables.cancel_password_mail,
]

fn add_routes(edit router: http.Router<Text>, mailer: Mailer) {
  from mailer

  accounts.add_routes(edit router)
  colleagues.add_routes(edit router)
  devices.add_routes(edit router)
  account_forms.add_routes(edit router)

  // These may parse the largest policy, which on a slow machine would pass the usual 250 ms.
  router.with(http.Options { cpu: 2s }, group => {
    policies.add_routes(edit group)
    versions.add_routes(edit group)
    lookups.add_routes(edit group)
    previews.add_routes(edit group)
    help_desk.add_routes(edit group)
    policy_pages.add_routes(edit group)
  })

  router.background(() => mailer.send_links())
  router.health("/healthz", () => true)
}

fn main() {
  system.private_file_modes()
  host = settings.host("HOST") else "127.0.0.1"
  port = settings.port("PORT") else 8080
  http_config = http.Config { max_body: 65_536, staff_role: Role.admin.rank }

  // Check the settings first, since a migration can't be undone.
  http_config.validate(host)
  mailer = Mailer.from_settings()

  // Transactions behave as if they ran one at a time, across all copies of the server. So what a
  // handler has checked is still true when it commits.
  var opened = db.open_from_settings(db.all_serializable())
  opened.migrate<database.Migrations>()
  with Db = opened {
    members.add_admin_from_env_with(
      "ADMIN_EMAIL",
      "ADMIN_PASSWORD",
      database.accounts,
      access.first_admin_rank,
      access.take_over,
    )
  }

  with VersionCache = version_cache.Recent() {
    cores.each(config.core_count(port), _ => {
      with Db = opened, session.Sessions = session_sql.in_db() {
        http.serve(
          host,
          port,
          http_config,
          access.identify,
          layout.respond_to_error,
          router => add_routes(edit router, mailer),
        )
      }
    })
  }
}
