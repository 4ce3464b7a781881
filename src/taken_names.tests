// Which names of laptops and policies count as the same, in the database.
import unicode
import server/scenarios { Reply, TestClient }
import ./samples { all_tunneled }
import ./scenes { add_policy, enroll_laptop, published, signed_in, with_server }

with scenarios

// Sets the name of policy 1 and laptop 1 byte for byte, as any release might have stored it.
fn store_name(name: Str) {
  expect scenes.outcome_of([
    "update policy set name = {name} where id = 1",
    "update device set name = {name} where id = 1",
  ]) == "saved"
}

fn take_name(editor: TestClient, name: Str) -> List<Reply> {
  [add_policy(editor, name, all_tunneled), enroll_laptop(editor, name, 1)]
}

fn expect_one_name(spellings: [Text]) {
  with_server(() => {
    admin = signed_in("admin")
    _ = enroll_laptop(admin, "ann", published(admin, "Office", all_tunneled))
    for stored in spellings {
      store_name(stored)
      for sent in spellings {
        for reply in take_name(admin, sent) {
          expect reply.status() == 409 and reply.text_at("code") == "name_taken"
        }

        expect admin.get("/api/devices?name={sent.percent_encode()}").int_at("items.0.id") == 1
      }
    }

    // One more accent makes another name.
    expect take_name(admin, "{spellings[0]}\u{303}").all(reply => reply.status() == 201)
  })
}

table Base | small: Str | capital: Str {
  e        | "e"        | "E"
  i        | "i"        | "I"
  j        | "j"        | "J"
  iota     | "ι"        | "Ι"
}

table Accent | mark: Str {
  acute      | "\u{301}"
  dot_above  | "\u{307}"
  diaeresis  | "\u{308}"
  caron      | "\u{30c}"
  dot_below  | "\u{323}"
}

data Spelling { is_capital: Bool, is_composed: Bool }
type Accents = List<Accent> where it.size <= 2
data Letter { base: Base, accents: Accents, spellings: [Spelling; 2] }
type Letters = List<Letter> where 1 <= it.size <= 3

fn Letter.spelled(self, way: Spelling) -> Text {
  base = if way.is_capital { @base.capital } else { @base.small }
  text = "{base}{@accents.map(accent => accent.mark).join("")}"
  if way.is_composed { unicode.nfc(text) } else { text }
}

test "a name is taken and found in any case and with its accents in any form, however it's stored" (
  letters: Letters,
) {
  expect_one_name(
    List.filled_by(2, at => letters.map(letter => letter.spelled(letter.spellings[at])).join(""))
  )
}

test "the same goes for the spellings that are easiest to get wrong" {
  families: List<List<Text>> = [
    ["\u{1f0}x", "j\u{30c}x", "J\u{30c}x"],
    ["\u{1ec6}", "e\u{302}\u{323}", "\u{ea}\u{323}"],
    ["\u{212b}", "\u{e5}", "A\u{30a}"],
    ["\u{d55c}", "\u{1112}\u{1161}\u{11ab}", "\u{d558}\u{11ab}"],
    ["\u{130}pek", "I\u{307}pek", "i\u{307}pek"],

    // The database's locale has i as the small form of a dotted capital I too.
    ["\u{130}J\u{30c}", "I\u{307}j\u{30c}", "i\u{1f0}"],
  ]
  expect_one_name(families[each(0..families.size)])
}

test "of two spellings of a name that are sent at once, only one is given out" {
  with_server(() => {
    (admin, spellings) = (signed_in("admin"), ["J\u{30c}x", "j\u{30c}x"])
    _ = add_policy(admin, "Office", all_tunneled)
    statuses = scenes.race(4, i => {
      name = spellings[i % 2]
      reply = if i < 2 {
        add_policy(admin, name, all_tunneled)
      } else {
        enroll_laptop(admin, name, 1)
      }

      reply.status()
    })

    expect statuses[..2].sorted() == [201, 409] and statuses[2..].sorted() == [201, 409]
  })
}
