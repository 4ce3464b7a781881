fn rule(action: Action, prefix: Str) -> Rule {
  Rule { prefix: Prefix.read(prefix) else panic("not a prefix"), action }
}

fn application(name: Str) -> Application { Application.read(name) else panic("not a name") }

fn ask(
  policy: Policy,
  address: Str,
  name: Str = "curl",
  matching: Matching = current_matching,
) -> Decision {
  policy.decide(Address.read(address) else panic("not an address"), application(name), matching)
}

fn by_rule(path: TrafficPath, action: Action, prefix: Str) -> Decision {
  Decision { path, matched: :rule(rule(action, prefix)) }
}

test "the longest include or direct prefix decides, in whatever order they're written" {
  rules = [
    rule(:include, "10.0.0.0/8"),
    rule(:direct, "10.1.0.0/16"),
    rule(:include, "10.1.2.0/24"),
  ]
  policy = Policy {
    default: :direct,
    rules: if each(true, false) { rules.reversed() } else { rules },
  }

  expect ask(policy, "10.2.0.1") == by_rule(:tunnel, :include, "10.0.0.0/8")
  expect ask(policy, "10.1.3.1") == by_rule(:direct, :direct, "10.1.0.0/16")
  expect ask(policy, "10.1.2.1") == by_rule(:tunnel, :include, "10.1.2.0/24")
}

test "an exclusion beats any include, however short it is" {
  policy = Policy {
    default: :tunnel,
    rules: [rule(:include, "2001:db8::1/128"), rule(:include, "::/0"), rule(:exclude, "::/0")],
  }

  expect ask(policy, "2001:db8::1") == by_rule(:direct, :exclude, "::/0")
}

test "of several exclusions, the longest is shown" {
  policy = Policy {
    default: :tunnel,
    rules: [rule(:exclude, "0.0.0.0/0"), rule(:exclude, "10.0.0.0/8")],
  }

  expect ask(policy, "10.0.0.1") == by_rule(:direct, :exclude, "10.0.0.0/8")
}

test "an override beats an exclusion and an include, for its application alone" {
  bank = Override { application: application("bank"), path: :tunnel }
  zoom = Override { application: application("Zoom.exe"), path: :direct }
  policy = Policy {
    default: :direct,
    rules: [rule(:exclude, "8.8.8.8/32"), rule(:include, "10.0.0.0/8")],
    overrides: [bank, zoom],
  }

  expect ask(policy, "8.8.8.8", "bank") == Decision { path: :tunnel, matched: :override(bank) }
  expect ask(policy, "10.0.0.1", " ZOOM.EXE")
    == Decision { path: :direct, matched: :override(zoom) }
  expect ask(policy, "10.0.0.1", "zoom") == by_rule(:tunnel, :include, "10.0.0.0/8")
}

const zoom_anywhere = Override { application: application("zoom.exe"), path: :direct }
const zoom_in_lab = Override { application: application(`C:\Lab\zoom.exe`), path: :tunnel }

fn by_override(override: Override) -> Decision {
  Decision { path: override.path, matched: :override(override) }
}

test "an override for the whole name beats one for the file name, in either order" {
  overrides = [zoom_anywhere, zoom_in_lab]
  policy = Policy {
    default: :tunnel,
    overrides: if each(true, false) { overrides.reversed() } else { overrides },
  }

  expect policy.find_conflict() is none
  expect ask(policy, "::1", ` c:\lab\ZOOM.exe `) == by_override(zoom_in_lab)
  for name in ["C:/Lab/zoom.exe", `D:\C:\Lab\zoom.exe`, `\\É\微信/Zoom.exe `, "/zoom.exe"] {
    expect ask(policy, "::1", name) == by_override(zoom_anywhere)
  }
}

test "an override doesn't match what only looks like its name" {
  name = each(
    `C:\notzoom.exe`,
    `C:\zoom.exe\helper.exe`,
    `C:\zoom.exe\`,
    "zoom.exe/ ",
    `C:\ zoom.exe`,
    "C:zoom.exe",
    `C:\zoom.exe.bak`,
    "C:\u{ff0f}zoom.exe",
    "/",
    `\`,
  )
  expect ask(Policy { default: :tunnel, overrides: [zoom_anywhere] }, "::1", name).matched
    == :default
}

// Names of so few characters often end in one another.
table Letter | written: Str {
  a          | "a"
  capital_a  | "A"
  accented   | "é"
  space      | " "
  slash      | "/"
  backslash  | `\`
}

type ShortName = List<Letter> where it.size <= 4

fn spelled(name: [Letter]) -> Text { name.map(letter => letter.written).join("") }

test "overrides match as a plain model does" (
  lines: List<(ShortName, TrafficPath)>,
  folder: ShortName,
  matching: Matching,
) {
  overrides = lines.filter_map(((name, path)) => Override {
    application: try Application.read(spelled(name)),
    path,
  })

  policy = Policy { default: :tunnel, overrides }
  for (name, _) in lines {
    for joint in ["", "/", `\`] {
      sent = spelled(folder) + joint + spelled(name)
      if sent.is_blank() { continue }
      whole = sent.trim().lower_ascii()
      file = whole.replace(`\`, "/").cut_last('/').1.map(tail => Text(tail))
      candidates = overrides.filter(override => "{override.application}" == whole)
        + overrides.filter(override => matching != :whole_name and file == "{override.application}")
      expect ask(policy, "::1", sent, matching)
        == (candidates.first().map(found => by_override(found))
          else Decision { path: :tunnel, matched: :default })
    }
  }
}

test "the default applies when nothing matches" {
  default = each(TrafficPath.all)
  unmatched = Decision { path: default, matched: :default }
  expect ask(Policy { default }, "10.0.0.1") == unmatched
  expect ask(Policy { default, rules: [rule(:exclude, "0.0.0.0/0")] }, "::ffff:10.0.0.1")
    == unmatched
}

test "an application's name has 1 to 255 bytes, and no control characters" {
  expect Application.read(each("", "  ", "a\nb", "a\u{0}b", "a".repeat(256))) is none
  expect Application.read("É".repeat(127) + "A") == Application.of("É".repeat(127) + "a")
}

test "a policy reads back from its JSON" {
  text = `{"default":"direct","rules":[{"prefix":"10.0.0.0/8","action":"include"}],"overrides":[{"application":"zoom","path":"direct"}]}`
  expect json.encode(json.decode<Policy>(text)) == text
  expect json.encode(
    json.decode<Policy>(text.replace("10.0.0.0", "10.9.9.9").replace("zoom", "Zoom"))
  ) == text
}

test "one prefix can't be both included and direct, however it's spelled" {
  rules = [rule(:direct, "10.9.9.9/8"), rule(:include, "10.0.0.0/8")]
  expect Policy { default: :direct, rules }.find_conflict() == :rule(0)
}

test "one application can't have both paths" {
  overrides = [
    Override { application: application("Zoom"), path: :direct },
    Override { application: application("zoom"), path: :tunnel },
  ]
  expect Policy { default: :direct, overrides }.find_conflict() == :override(0)
}

test "a repeat, an exclusion, another length and another family are no conflict" {
  other = each(
    rule(:include, "0.0.0.0/0"),
    rule(:exclude, "0.0.0.0/0"),
    rule(:direct, "0.0.0.0/1"),
    rule(:direct, "::/0"),
  )
  expect Policy { default: :direct, rules: [rule(:include, "0.0.0.0/0"), other] }.find_conflict()
    is none
}
