// What becomes of invitations and password links when a backup is restored, as README.md describes.
import server/scenarios { checkpoint, consistently, kill, move_clock, set_peer, start }
import ./scenes {
  ask_for_link, code_mailed_to, invited_by, password_of, send_invitation, signed_in, use_code,
  with_server,
}

with scenarios

// The database as it stands is the backup. Whatever came after, such as a withdrawal, is undone by
// the restore, so a scene leaves it out.
fn start_again(is_restored: Bool) {
  kill()
  if is_restored {
    expect scenes.outcome_of(["update st_origin set is_copy = true"]) == "saved"
  }

  set_peer("smtp", :ok)
  start([])
}

test "an invitation that was waiting in a backup isn't mailed, until an admin sends it again" {
  with_server(() => {
    set_peer("smtp", each(:down, :status(451)))
    expect send_invitation(signed_in("admin"), "dan", "admin").status() == 201
    scenarios.wait(10s)

    since = checkpoint()
    start_again(is_restored: true)
    for _ in 0..2 {
      expect ask_for_link("dan").status() == 202
      expect consistently(20s, () => since.outgoing_calls("MAIL").is_empty())
      move_clock(2h)
    }

    code = invited_by(signed_in("admin"), "dan", "admin")
    expect use_code(code, password_of("dan")).status() == 204
    expect since.outgoing_calls("MAIL").size == 1
  })
}

test "an ordinary restart still mails an invitation that was waiting" {
  with_server(() => {
    set_peer("smtp", :down)
    expect send_invitation(signed_in("admin"), "eve", "editor").status() == 201
    scenarios.wait(10s)
    code = code_mailed_to("eve", () => start_again(is_restored: false))
    expect use_code(code, password_of("eve")).status() == 204
  })
}

// Dan and Eve have no password, and the admin has one.
type Invitee = dan | eve
type Relay = working | down | deferring | stalled
type Step = invite(Invitee) | renew(Invitee) | forget_password | relay(Relay) | pass_time
type Steps = List<Step> where it.size <= 8

fn take_step(step: Step) {
  match step {
    :invite(who) => expect send_invitation(signed_in("admin"), who.name, "admin").status() == 201
    :renew(who) => expect ask_for_link(who.name).status() == 202
    :forget_password => expect ask_for_link("admin").status() == 202
    :relay(:working) => set_peer("smtp", :ok, optional: true)
    :relay(:down) => set_peer("smtp", :down, optional: true)
    :relay(:deferring) => set_peer("smtp", :status(451), optional: true)
    :relay(:stalled) => set_peer("smtp", :stall, optional: true)
    :pass_time => move_clock(11m)
  }

  scenarios.wait(2s)
}

fn expect_restore_ends_every_link(steps: [Step]) {
  with_server(() => {
    (admin, from_the_start) = (signed_in("admin"), checkpoint())
    for step in steps { take_step(step) }
    codes = from_the_start.outgoing_calls("MAIL").map(mail => scenes.code_in(mail.body))

    start_again(is_restored: true)
    expect admin.get("/api/members").status() == 401
    for code in codes { expect use_code(code, "a thief's password").status() == 403 }

    // A mail that has failed is tried again within an hour.
    for _ in 0..2 {
      for who in Invitee.all { expect ask_for_link(who.name).status() == 202 }
      scenarios.wait(10s)
      expect from_the_start.outgoing_calls("MAIL").size == codes.size
      move_clock(2h)
    }

    for name in ["admin", "dan"] {
      code = code_mailed_to(name, () => {
        take_step(if name == "admin" { :forget_password } else { :invite(:dan) })
      })

      expect use_code(code, password_of(name)).status() == 204
    }
  })
}

test "whatever came before a restore, no earlier link is mailed or works, and new ones do" (
  steps: Steps,
) {
  expect_restore_ends_every_link(steps)
}

// A quick run's few generated lists may never leave a mail waiting.
test "a restore ends first invitations, renewed ones and password links, whatever the relay did" {
  expect_restore_ends_every_link([
    :invite(:dan),
    :pass_time,
    :relay(each(Relay.all)),
    :renew(:dan),
    :invite(:eve),
    :forget_password,
  ])
}
