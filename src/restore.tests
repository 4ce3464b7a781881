// What becomes of invitations and password links when a backup is restored, as README.md describes.
import server/scenarios { checkpoint, consistently, kill, move_clock, set_peer, start }
import ./scenes {
  ask_for_link, code_mailed_to, password_of, send_invitation, signed_in, use_code, with_server,
}

with scenarios

// The database as it stands is the backup. Whatever came after, such as a withdrawal, is undone by
// the restore, so a scene leaves it out.
fn start_again(is_restored: Bool) {
  kill()
  if is_restored {
    expect scenes.outcome_of(["update st_origin set is_copy = true"]) == "saved"
  }

  set_peer("smtp", :ok)
  start([])
}

test "an invitation that was waiting in a backup isn't mailed, until an admin sends it again" {
  with_server(() => {
    set_peer("smtp", each(:down, :status(451)))
    expect send_invitation(signed_in("admin"), "dan", "admin").status() == 201
    scenarios.wait(10s)

    since = checkpoint()
    start_again(is_restored: true)
    for _ in 0..2 {
      expect ask_for_link("dan").status() == 202
      expect consistently(20s, () => since.outgoing_calls("MAIL").is_empty())
      move_clock(2h)
    }

    code = code_mailed_to("dan", () => { _ = send_invitation(signed_in("admin"), "dan", "admin") })
    expect use_code(code, password_of("dan")).status() == 204
    expect since.outgoing_calls("MAIL").size == 1
  })
}

test "an ordinary restart still mails an invitation that was waiting" {
  with_server(() => {
    set_peer("smtp", :down)
    expect send_invitation(signed_in("admin"), "eve", "editor").status() == 201
    scenarios.wait(10s)
    code = code_mailed_to("eve", () => start_again(is_restored: false))
    expect use_code(code, password_of("eve")).status() == 204
  })
}
