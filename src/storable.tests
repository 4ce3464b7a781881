import unicode
import ./names { Name }
import ./policy { Application, Override }

// Returns "stored", or what the editor is told.
fn outcome_for(name: Str) -> Text {
  application = Application.read(name) else panic("not a name")
  _ = check(Policy {
    default: :direct,
    overrides: [Override { application, path: :tunnel }],
  }) catch e {
    return "{e.status} {e.public_message()}"
  }

  "stored"
}

fn expect_refused(name: Str, code: Int) {
  outcome = outcome_for(name)
  expect outcome.starts_with("400 policy.overrides[0].application: ")
  expect outcome.words().has("U+{code.hex(4).upper_ascii()}")
}

// ASCII's control characters never get this far, so policies.tests sends those.
test "no character that can't be seen gets into an override, wherever it's put" {
  for code in 0x80..=0xe0fff {
    char = Char.of(u32(code)) else continue
    is_unseen = unicode.is_default_ignorable(char) or char.is_space() or char.is_unsafe_to_print()
    if not is_unseen { continue }
    for name in ["{char}", "{char}crm", "my c{char}rm", "my {char} crm", "crm{char}"] {
      expect_refused(name, code)
    }
  }
}

test "an override is stored just when a laptop could have its name" (text: Text) {
  application = Application.read(text.first_bytes(100)) else return
  expect (outcome_for("{application}") == "stored") == (Name.read("{application}") is not none)
}

test "spaces, accents and other scripts are stored" {
  name = each("Microsoft  Teams", "E\u{301}cran", "微信.exe", "لپ\u{200c}تاپ", "a".repeat(255))
  expect outcome_for(name) == "stored"
}

test "a joiner that belongs in its word isn't blamed for another character" {
  expect_refused("لپ\u{200c}تاپ\u{a0}", 0xa0)
  expect_refused("لپ\u{200c}تاپ\u{200d}.exe", 0x200d)
}
