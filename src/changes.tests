import ./ip { Prefix }
import ./policy { Action }

// Each line is an action and a prefix, such as "include 10.0.0.0/8".
fn policy_of(default: TrafficPath, lines: [Str]) -> Policy {
  rules = lines.map(line => {
    [action, prefix] = line.words().list() else panic("not a rule")
    Rule {
      prefix: Prefix.read(prefix) else panic("not a prefix"),
      action: Action.from_name(action) else panic("not an action"),
    }
  })

  Policy { default, rules }
}

fn office(added: [Str]) -> Policy {
  office = policy_of(:direct, ["include 10.0.0.0/8", "exclude 10.9.0.0/16"])
  Policy { ..office, rules: office.rules + policy_of(:direct, added).rules }
}

fn ranges_in_words(before: Policy?, after: Policy) -> List<Text> {
  changed_ranges(before, after)
    .map(range => "{range.first} {range.last} {range.before?.name else "null"} {range.after.name}")
}

const all_of_ipv6: Str = ":: ffff:ffff:ffff:ffff:ffff:ffff:ffff:ffff"

test "a mistyped length shows all that it would take in" {
  expect ranges_in_words(office([]), office(["include 10.1.2.3/2"]))
    == ["0.0.0.0 9.255.255.255 direct tunnel", "11.0.0.0 63.255.255.255 direct tunnel"]
}

test "a new default changes all that no rule covers, and a range stays in its family" {
  expect ranges_in_words(office([]), Policy { ..office([]), default: :tunnel }) == [
    "0.0.0.0 9.255.255.255 direct tunnel",
    "11.0.0.0 255.255.255.255 direct tunnel",
    "{all_of_ipv6} direct tunnel",
  ]
}

test "another rule with the same path is no change" {
  expect changed_ranges(office([]), office(["include 10.0.0.0/9", "include 10.128.0.0/9"])) == []
}

const split_exclusion: List<Str> = [
  "direct 10.1.0.0/16",
  "exclude 10.2.0.0/17",
  "exclude 10.2.128.0/17",
  "include 10.2.0.0/16",
]

test "neighbors are one range, whichever rules decide them" {
  expect ranges_in_words(office([]), office(split_exclusion))
    == ["10.1.0.0 10.2.255.255 tunnel direct"]
}

test "with nothing published, every address is listed" {
  expect ranges_in_words(none, policy_of(:tunnel, ["exclude 192.168.0.0/16"])) == [
    "0.0.0.0 192.167.255.255 null tunnel",
    "192.168.0.0 192.168.255.255 null direct",
    "192.169.0.0 255.255.255.255 null tunnel",
    "{all_of_ipv6} null tunnel",
  ]
}

fn unused_in_words(policy: Policy) -> List<Text> {
  unused_rules(policy).map(rule => "{rule.action.name} {rule.prefix}")
}

test "a rule is unused if exclusions and longer prefixes cover it between them" {
  expect unused_in_words(office(["include 10.9.4.0/24"])) == ["include 10.9.4.0/24"]
  expect unused_in_words(office(["include 10.0.0.0/9", "include 10.128.0.0/9"]))
    == ["include 10.0.0.0/8"]
  expect unused_in_words(office(split_exclusion)) == ["include 10.2.0.0/16"]
}

test "unused rules are given once each, in the policy's order" {
  added = ["direct 10.9.8.0/24", "include 10.9.0.0/16", "direct 10.9.8.0/24", "direct 10.9.0.0/24"]
  expect unused_in_words(office(added))
    == ["direct 10.9.8.0/24", "include 10.9.0.0/16", "direct 10.9.0.0/24"]
}

test "a repeat, a clash, a needless exclusion and a rule that agrees with the default aren't unused" {
  added = each("include 10.0.0.0/8", "direct 10.0.0.0/8", "exclude 10.9.0.0/24", "direct ::/0")
  expect unused_rules(office([added])) == []
}

fn overriding(overrides: [(Str, TrafficPath)]) -> Policy {
  Policy {
    default: :direct,
    overrides: overrides.map(((name, path)) => Override {
      application: Application.read(name) else panic("not a name"),
      path,
    }),
  }
}

fn overrides_in_words(before: Policy?, after: Policy) -> List<Text> {
  changed_overrides(before, after).map(change => {
    "{change.application} {change.before?.name else "null"} {change.after?.name else "null"}"
  })
}

test "overrides that are added, removed or changed are listed in byte order" {
  before = overriding([("zoom", :direct), ("écran", :tunnel), ("Same", :direct), ("b", :direct)])
  after = overriding([("same", :direct), ("écran", :direct), ("b", :tunnel), ("_crm", :tunnel)])
  expect overrides_in_words(before, after)
    == ["_crm null tunnel", "b direct tunnel", "zoom direct null", "écran tunnel direct"]
  expect overrides_in_words(none, overriding([("zoom", :direct)])) == ["zoom null direct"]
}

test "an application's first override is the one that's compared, as it's the one that answers" {
  clashing = overriding([("crm", :tunnel), ("crm", :direct), ("crm", :tunnel), ("crm", :direct)])
  expect overrides_in_words(overriding([]), clashing) == ["crm null tunnel"]
  expect overrides_in_words(overriding([("crm", :tunnel)]), clashing) == []
}

test "an override is widened if it has no folder and doesn't change" {
  both: List<(Str, TrafficPath)> = [
    ("zoom", :direct),
    (`c:\zoom`, :direct),
    ("crm/", :direct),
    ("bank", :tunnel),
    ("zoom", :direct),
  ]
  before = overriding(both + [("removed", :direct), ("changed", :direct)])
  after = overriding(both + [("added", :direct), ("changed", :tunnel), ("changed", :direct)])
  expect widened_overrides(before, after)
    == overriding([("zoom", :direct), ("bank", :tunnel)]).overrides
}

// ## Against lookups
// These prefixes lie in a few blocks of eight addresses, so that they often nest, meet and tie.

const blocks: List<Str> = [
  "0.0.0.0", "0.0.0.8", "255.255.255.248", "::", "::ffff:ffff:ffff:fff8", "0:0:0:1::",
  "ffff:ffff:ffff:ffff:ffff:ffff:ffff:fff8",
]

// Every address of those blocks, in order.
fn nearby_addresses() -> List<Address> {
  var addresses = List<Address>()
  for block in blocks {
    var address = Address.read(block)
    for _ in 0..8 {
      addresses.push(address else panic("the block is cut short"))
      address = address?.next()
    }
  }

  addresses
}

data NearbyRule { at: u8, host_bits: u8, action: Action }
data NearbyPolicy { default: TrafficPath, rules: List<NearbyRule> }

fn NearbyPolicy.policy(self) -> Policy {
  addresses = nearby_addresses()
  rules = @rules.map(rule => {
    address = addresses[Int(rule.at) % addresses.size]
    length = address.family.width - Int(rule.host_bits) % 4
    Rule { prefix: Prefix.of_address(address, length) else panic("too long"), action: rule.action }
  })

  Policy { default: @default, rules }
}

fn look_up(policy: Policy, address: Address) -> TrafficPath {
  policy.decide(
    address,
    Application.read("curl") else panic("not a name"),
    :whole_or_file_name,
  ).path
}

test "the ranges say what lookups say, and are in order and as few as can be" (
  first: NearbyPolicy?,
  second: NearbyPolicy,
) {
  (before, after) = (first.map(drawn => drawn.policy()), second.policy())
  ranges = changed_ranges(before, after)
  for address in nearby_addresses() {
    looked_up = (before.map(policy => look_up(policy, address)), look_up(after, address))
    listed = ranges.filter(
      range => not address.is_before(range.first) and not range.last.is_before(address)
    )
    expect listed.map(range => (range.before, range.after))
      == if looked_up.0 == looked_up.1 { [] } else { [looked_up] }
  }

  for at, range in ranges {
    expect not range.last.is_before(range.first) and range.first.family == range.last.family
    next = ranges.get(at + 1) else continue
    expect range.last.is_before(next.first)
    expect range.last.next() != next.first
      or (range.before, range.after) != (next.before, next.after)
  }
}

test "a rule is unused just when an exclusion or a longer prefix covers each of its addresses" (
  drawn: NearbyPolicy,
) {
  policy = drawn.policy()
  var expected = List<Rule>()
  for rule in policy.rules {
    stronger = policy.rules.filter(
      other => other.action == :exclude or other.prefix.length > rule.prefix.length
    )
    is_covered = nearby_addresses()
      .filter(address => rule.prefix.covers(address))
      .all(address => stronger.any(other => other.prefix.covers(address)))
    if rule.action != :exclude and is_covered { expected.push_unique(rule) }
  }

  expect unused_rules(policy) == expected
}
