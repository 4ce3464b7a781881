import server/scenarios
import ./scenes { password_of, try_sign_in, with_server }

with scenarios

test "the first admin signs in with the password from the settings, and no other" {
  with_server(() => {
    expect try_sign_in("admin", password_of("admin")).text_at("role") == "admin"
    expect try_sign_in("admin", "some other password").status() == 401
    expect try_sign_in("stranger", password_of("admin")).status() == 401
  })
}
