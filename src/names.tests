// The names of laptops and policies.
import json
import sql
import unicode
import server/scenarios { Reply, TestClient }
import server/test_db
import ./old_database { old_ann, old_bo, stored_rows, with_old_database }
import ./samples { all_tunneled, office }
import ./scenes {
  add_policy, ask, ask_help_desk, enroll_laptop, published, race, revoke_laptop, signed_in,
  with_server,
}

// ## Which names are accepted

fn as_stored(sent: Str) -> Text? {
  json.try_decode<Name>(json.quote(sent)).map(name => "{name}")
}

test "no character that can't be seen gets into a name, wherever it's put" {
  for code in 0..=0xe0fff {
    char = Char.of(u32(code)) else continue
    is_unseen = unicode.is_default_ignorable(char) or char.is_space() or char.is_unsafe_to_print()
    if not is_unseen { continue }
    expect as_stored("{char}") is none
    expect as_stored("{char}ann") is none and as_stored("ann{char}") is none
    expect (as_stored("an{char}n") is none) == (char != ' ')
  }
}

test "a name is stored one way, however its accents were sent" (text: Text) {
  sent = each("", "Jos\u{e9}", "\u{d55c}", "\u{212b}") + text
  expect as_stored(unicode.nfd(sent)) == as_stored(sent)
  expect as_stored(unicode.nfc(sent)) == as_stored(sent)
}

test "a name in any script is kept as it was typed" {
  name = each("Ann's laptop", "José’s MacBook (2)", "Ноутбук", "山田のPC", "لپ\u{200c}تاپ", "💻")
  expect as_stored(name) == name
}

// ## Which names count as the same

test "a name that's pasted with a hidden character can't pass for another laptop's" with scenarios {
  with_server(() => {
    admin = signed_in("admin")
    id = add_policy(admin, "Office", office).int_at("id")
    expect enroll_laptop(admin, "ann", id).status() == 201
    expect enroll_laptop(admin, "ann\u{a0}", id).status() == 400
    expect enroll_laptop(admin, "ann\u{200b}", id).status() == 400
  })
}

test "an accent is the same whether it's sent as one character or two" with scenarios {
  with_server(() => {
    admin = signed_in("admin")
    id = add_policy(admin, "Office", office).int_at("id")
    expect enroll_laptop(admin, "Jose\u{301}", id).status() == 201
    for typed in ["Jos\u{e9}", "Jose\u{301}"] {
      expect admin.get("/api/devices?name={typed.percent_encode()}").int_at("items.size") == 1
      expect enroll_laptop(admin, typed, id).text_at("code") == "name_taken"
    }
  })
}

test "case is ignored where only the small letter has a form with its accent built in"
    with scenarios {
  with_server(() => {
    admin = signed_in("admin")
    id = add_policy(admin, "Office", office).int_at("id")
    expect enroll_laptop(admin, "J\u{30c}x", id).status() == 201
    refusal = enroll_laptop(admin, "j\u{30c}x", id)
    expect refusal.status() == 409 and refusal.text_at("code") == "name_taken"
  })
}

test "a search finds revoked laptops too, and an empty one finds every laptop" with scenarios {
  with_server(() => {
    admin = signed_in("admin")
    _ = enroll_laptop(admin, "ann", published(admin, "Office", office))
    expect revoke_laptop(admin, 1).status() == 204
    for name in ["ANN", "bo"] { expect enroll_laptop(admin, name, 1).status() == 201 }

    found = admin.get("/api/devices?name=ann")
    expect found.int_at("items.size") == 2
    expect found.text_at("items.0.name") == "ann" and found.text_at("items.1.name") == "ANN"
    expect admin.get("/api/devices?name=").int_at("items.size") == 3
  })
}

// Sets the name of policy 1 and laptop 1 byte for byte, as any release might have stored it.
fn store_name(name: Str) {
  expect scenes.outcome_of([
    "update policy set name = {name} where id = 1",
    "update device set name = {name} where id = 1",
  ]) == "saved"
}

fn take_name(editor: TestClient, name: Str) -> List<Reply> {
  [add_policy(editor, name, all_tunneled), enroll_laptop(editor, name, 1)]
}

fn expect_one_name(spellings: [Text]) {
  with_server(() => {
    admin = signed_in("admin")
    _ = enroll_laptop(admin, "ann", published(admin, "Office", all_tunneled))
    for stored in spellings {
      store_name(stored)
      for sent in spellings {
        for reply in take_name(admin, sent) {
          expect reply.status() == 409 and reply.text_at("code") == "name_taken"
        }

        expect admin.get("/api/devices?name={sent.percent_encode()}").int_at("items.0.id") == 1
      }
    }

    // One more accent makes another name.
    expect take_name(admin, "{spellings[0]}\u{303}").all(reply => reply.status() == 201)
  })
}

table Base | small: Str | capital: Str {
  e        | "e"        | "E"
  i        | "i"        | "I"
  j        | "j"        | "J"
  iota     | "ι"        | "Ι"
}

table Accent | mark: Str {
  acute      | "\u{301}"
  dot_above  | "\u{307}"
  diaeresis  | "\u{308}"
  caron      | "\u{30c}"
  dot_below  | "\u{323}"
}

data Spelling { is_capital: Bool, is_composed: Bool }
type Accents = List<Accent> where it.size <= 2
data Letter { base: Base, accents: Accents, spellings: [Spelling; 2] }
type Letters = List<Letter> where 1 <= it.size <= 3

fn Letter.spelled(self, way: Spelling) -> Text {
  base = if way.is_capital { @base.capital } else { @base.small }
  text = "{base}{@accents.map(accent => accent.mark).join("")}"
  if way.is_composed { unicode.nfc(text) } else { text }
}

test "a name is taken and found in any case and with its accents in any form, however it's stored" (
  letters: Letters,
) with scenarios {
  expect_one_name(
    List.filled_by(2, at => letters.map(letter => letter.spelled(letter.spellings[at])).join(""))
  )
}

test "the same goes for the spellings that are easiest to get wrong" with scenarios {
  families: List<List<Text>> = [
    ["\u{1f0}x", "j\u{30c}x", "J\u{30c}x"],
    ["\u{1ec6}", "e\u{302}\u{323}", "\u{ea}\u{323}"],
    ["\u{212b}", "\u{e5}", "A\u{30a}"],
    ["\u{d55c}", "\u{1112}\u{1161}\u{11ab}", "\u{d558}\u{11ab}"],
    ["\u{130}pek", "I\u{307}pek", "i\u{307}pek"],

    // The database's locale has i as the small form of a dotted capital I too.
    ["\u{130}J\u{30c}", "I\u{307}j\u{30c}", "i\u{1f0}"],
  ]
  expect_one_name(families[each(0..families.size)])
}

// One of these letters only matches when it's composed, and the other only when it isn't.
test "a name that only the unique index takes for another is refused in the same way"
    with scenarios {
  with_server(() => {
    admin = signed_in("admin")
    _ = enroll_laptop(admin, "ann", published(admin, "Office", all_tunneled))
    store_name("I\u{307}\u{130}")
    refusals = take_name(admin, "i\u{307}i")
    expect refusals.all(reply => reply.status() == 409 and reply.text_at("code") == "name_taken")
    expect refusals.map(reply => reply.text_at("error"))
      == ["another policy has that name", "another laptop has that name"]
  })
}

test "of two spellings of a name that are sent at once, only one is given out" with scenarios {
  with_server(() => {
    (admin, spellings) = (signed_in("admin"), ["J\u{30c}x", "j\u{30c}x"])
    _ = add_policy(admin, "Office", all_tunneled)
    statuses = race(4, i => {
      name = spellings[i % 2]
      reply = if i < 2 {
        add_policy(admin, name, all_tunneled)
      } else {
        enroll_laptop(admin, name, 1)
      }

      reply.status()
    })

    expect statuses[..2].sorted() == [201, 409] and statuses[2..].sorted() == [201, 409]
  })
}

test "of two laptops enrolled under one name at once, only one gets a key" with scenarios {
  with_server(() => {
    (admin, spellings) = (signed_in("admin"), ["ann", "ANN"])
    policy_id = add_policy(admin, "Office", office).int_at("id")
    statuses = race(2, i => enroll_laptop(admin, spellings[i], policy_id).status())
    expect statuses.sorted() == [201, 409]
    expect test_db.rows("select id from st_key").size == 1
  })
}

// ## Names that earlier releases stored

test "laptops are still found under the names that the first release allowed" with scenarios {
  renames: Sql = `update device set name = (array[U&'Jose\0301', U&'bo\00A0'])[id]`
  with_old_database([stored_rows, renames], () => {
    admin = signed_in("admin")
    for (typed, id) in [("jos\u{e9}", 1), ("Jose\u{301}", 1), ("bo\u{a0}", 2)] {
      expect admin.get("/api/devices?name={typed.percent_encode()}").int_at("items.0.id") == id
      expect ask_help_desk(admin, typed, "::1").status() == 200
    }
  })
}

test "a name that an earlier release stored with a separate accent is taken" with scenarios {
  renames: Sql = `
    update policy set name = U&'Cafe\0301';
    update device set name = U&'Jose\0301' where id = 1
    `
  with_old_database([stored_rows, renames], () => {
    admin = signed_in("admin")
    for refusal in [
      add_policy(admin, "Cafe\u{301}", all_tunneled),
      add_policy(admin, "Caf\u{e9}", all_tunneled),
      enroll_laptop(admin, "Jose\u{301}", 1),
      enroll_laptop(admin, "jos\u{e9}", 1),
    ] {
      expect refusal.status() == 409 and refusal.text_at("code") == "name_taken"
    }

    expect revoke_laptop(admin, 1).status() == 204
    expect enroll_laptop(admin, "Jose\u{301}", 1).status() == 201
  })
}

test "laptops and policies that already share a name are kept, and the help desk doesn't guess"
    with scenarios {
  twins: Sql = `
    update policy set name = U&'Cafe\0301';
    insert into policy (name, draft) values (U&'Caf\00E9', '{"default": "direct"}');
    insert into policy_version (policy_id, number, revision, published_by, content)
    select id, 1, 1, 'm1', draft from policy where id = 2;
    update device set name = (array[U&'Jose\0301', U&'Jos\00E9'])[id], policy_id = id
    `
  with_old_database([stored_rows, twins], () => {
    admin = signed_in("admin")
    expect admin.get("/api/policies").int_at("items.size") == 2
    expect ask(old_ann).text_at("path") == "tunnel"
    expect ask(old_bo).text_at("path") == "direct"

    spellings = ["Jos\u{e9}", "jose\u{301}"]
    for typed in spellings {
      page = ask_help_desk(admin, typed)
      expect page.status() == 409 and page.body.contains("more than one laptop has that name")
      expect not page.body.contains("role='status'")
    }

    // The name stays taken while either of them has it.
    (revoked, verdict) = each((2, "Through the tunnel"), (1, "Straight out"))
    expect revoke_laptop(admin, revoked).status() == 204
    for typed in spellings { expect ask_help_desk(admin, typed).body.contains(verdict) }
    expect enroll_laptop(admin, "Jos\u{e9}", 1).text_at("code") == "name_taken"
  })
}
