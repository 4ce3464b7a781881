// Who is the first admin, as the server is restarted with other addresses in ADMIN_EMAIL.
import server/db
import server/scenarios { TestClient, start }
import ./scenes {
  disable_member, email_of, enable_member, give_role, joined, password_of, path_of, send_invitation,
  signed_in, try_sign_in, with_server,
}

with scenarios

fn restart_with(name: Str) {
  start(["ADMIN_EMAIL={email_of(name)}", "ADMIN_PASSWORD={password_of(name)}"])
}

test "a new first admin shuts out the old one, whose address doesn't bring them back" {
  with_server(() => {
    (former, bea, _) = (signed_in("admin"), joined("bea", "admin"), joined("cy", "admin"))
    restart_with("new")
    new = signed_in("new")
    (former_path, new_path) = (path_of("admin"), path_of("new"))
    (bea_path, cy_path) = (path_of("bea"), path_of("cy"))

    expect send_invitation(former, "ed", "editor").status() == 201
    expect disable_member(former, bea_path).status() == 403
    expect disable_member(former, new_path).status() == 403
    expect disable_member(new, former_path).status() == 204
    expect former.get("/api/members").status() == 401
    expect try_sign_in("admin", password_of("admin")).status() == 403

    for name in ["admin", "bea"] {
      restart_with(name)
      expect try_sign_in("admin", password_of("admin")).status() == 403
      expect disable_member(bea, cy_path).status() == 403
      expect disable_member(new, cy_path).status() == 204
      expect enable_member(new, cy_path).status() == 204
    }
  })
}

test "a new address whose password is refused adds nobody, and the first admin stays" {
  with_server(() => {
    (_, since) = (joined("bea", "admin"), scenarios.checkpoint())
    start(["ADMIN_EMAIL={email_of("new")}", "ADMIN_PASSWORD=short"])
    admin = signed_in("admin")
    members = admin.get("/api/members")
    expect members.int_at("items.size") == 2 and not members.contains(email_of("new"))
    expect since.was_logged("ADMIN_PASSWORD")
    expect disable_member(admin, path_of("bea")).status() == 204
  })
}

// Bea is an ordinary admin, Ed is an editor and Dan has been invited. Sam is a stranger, unless an
// earlier release added him as a second first admin.
type Owner = admin | bea | ed | dan | sam | new | newer
data Restart { owner: Owner, is_in_capitals: Bool = false }
type Restarts = List<Restart> where it.size <= 4

type Standing = editor | admin | first_admin

// Gives each member the role that they're listed with, which changes nothing where it's allowed.
fn expect_rights(team: Map<Text, Standing>) {
  paths = team.map((name, standing) => (path_of(name), standing))
  for name, own in team {
    caller = signed_in(name)
    for (path, other) in paths {
      may_manage = match own {
        :editor => false
        :admin => other == :editor
        :first_admin => other != :first_admin
      }

      role = if other == :editor { "editor" } else { "admin" }
      expect give_role(caller, path, role).status() == if may_manage { 204 } else { 403 }
      if not may_manage { expect disable_member(caller, path).status() == 403 }
    }
  }
}

fn compare_after(restarts: [Restart], has_several: Bool) {
  with_server(() => {
    (_, _) = (joined("bea", "admin"), joined("ed", "editor"))
    expect send_invitation(signed_in("admin"), "dan", "admin").status() == 201
    var team = Map<Text, Standing>()
    team["admin"] = :first_admin
    team["bea"] = :admin
    team["ed"] = :editor
    if has_several {
      _ = joined("sam", "admin")
      expect scenes.outcome_of([
        db.unchecked("update st_member set role = 21 where name = 'sam@example.com'"),
      ]) == "saved"
      team["sam"] = :first_admin
    }

    for restart in restarts {
      name = restart.owner.name
      email = if restart.is_in_capitals { email_of(name).upper_ascii() } else { email_of(name) }
      start(["ADMIN_EMAIL={email}", "ADMIN_PASSWORD={password_of(name)}"])
      if not team.has(name) and name != "dan" {
        for _, edit standing in team {
          if standing == :first_admin { standing = :admin }
        }

        team[name] = :first_admin
      }

      expect_rights(team)
      expect try_sign_in("dan", password_of("dan")).status() == 401
    }
  })
}

test "just an address that's new takes over, from every first admin before it" (
  restarts: Restarts,
  has_several: Bool,
) {
  compare_after(restarts, has_several)
}

test "several first admins stay until the next is added" {
  owners: List<Owner> = [:admin, :sam, :bea, :ed, :dan, :new, :newer, :new, :sam]
  compare_after(owners.map(owner => Restart { owner }), has_several: true)
}
