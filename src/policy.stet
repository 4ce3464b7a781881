// What a policy says, and which path it gives to an address and an application.
import json { Json }
import sql { Row }
import ./ip { Address, Prefix }

pub type TrafficPath = tunnel | direct
pub TrafficPath is Json

pub table Action | path: TrafficPath {
  include        | :tunnel
  exclude        | :direct
  direct         | :direct
}

// Names are kept in lower case, so that Zoom.exe can't slip past an override for zoom.exe. Only
// ASCII is folded, since a newer version of Unicode mustn't change a published version's answers.
pub type Application = distinct Text where is_application(it)

fn is_application(name: Str) -> Bool {
  1 <= name.size <= 255
    and name == name.trim().lower_ascii()
    and name.bytes.all(byte => byte >= ' ' and byte != 0x7f)
}

pub Application is Shown {
  fn text(self) -> Text { Text(self) }
}

pub Application is FromText {
  misfit = "must be a name of 1 to 255 bytes, with no control characters"

  fn read(text: Str) -> Application? { Application.of(text.trim().lower_ascii()) }
}

// Whether `whole` is some folder, then a slash, and then `name`, which has no slash of its own.
pub spec fn is_file_name(name: Application, whole: Application) -> Bool {
  (tail, bytes) = (Text(name).bytes, Text(whole).bytes)
  start = bytes.size - tail.size
  start >= 1
    and (bytes[start - 1] == '/' or bytes[start - 1] == '\\')
    and bytes[start..] == tail
    and every byte in tail { byte != '/' and byte != '\\' }
}

fn is_slash(byte: u8) -> Bool { byte is '/' | '\\' }

pub fn Application.has_folder(self) -> Bool { Text(self).bytes.any(is_slash) }

// Returns what follows the last slash. That's none if it's empty or starts with a space, since no
// override can have such a name.
fn Application.file_name(self) -> Application? {
  claim every name: Application { (result == name) == is_file_name(name, self) }

  whole = Text(self)
  slash = try whole.bytes.find_last_where(is_slash)
  Application.of(whole[slash + 1..])
}

// Which of an application's names an override can match. Each version keeps the kind that it was
// published with, so that its answers never change.
pub type Matching = whole_name | whole_or_file_name
pub Matching is Row

// What a new version gets, and so how a draft is asked.
pub const current_matching: Matching = :whole_or_file_name

pub data Rule { prefix: Prefix, action: Action }
pub data Override { application: Application, path: TrafficPath }

pub data Policy { default: TrafficPath, rules: List<Rule> = [], overrides: List<Override> = [] }
pub Policy is Json { is_saved = true }

pub type Matched = override(Override) | rule(Rule) | default
pub Matched is Json { tag = :member("kind") }

pub data Decision { path: TrafficPath, matched: Matched }

spec fn Policy.names_whole(self, application: Application) -> Bool {
  any override in @overrides { override.application == application }
}

pub spec fn Policy.has_override(self, application: Application, matching: Matching) -> Bool {
  @names_whole(application)
    or (matching == :whole_or_file_name
      and any override in @overrides { is_file_name(override.application, application) })
}

spec fn Policy.excludes(self, address: Address) -> Bool {
  any rule in @rules { rule.action == :exclude and rule.prefix.covers(address) }
}

pub spec fn Rule.strength(self) -> Int {
  @prefix.length + if @action == :exclude { 129 } else { 0 }
}

// The first of the strongest rules that cover the address.
pub spec fn strongest(rules: [Rule], address: Address) -> Rule? {
  claim match result {
    some(found) => rules.has(found) and found.prefix.covers(address) and every rule in rules {
      if rule.prefix.covers(address) { rule.strength() <= found.strength() }
    }
    none => every rule in rules { not rule.prefix.covers(address) }
  }

  last = rules.last() else return none
  earlier = strongest(rules[..rules.size - 1], address)
  if not last.prefix.covers(address) { return earlier }
  if earlier is some(found) and found.strength() >= last.strength() { earlier } else { last }
}

pub spec fn Policy.path_by_rules(self, address: Address) -> TrafficPath {
  if strongest(@rules, address) is some(rule) { rule.action.path } else { @default }
}

pub fn Policy.decide(
  self,
  address: Address,
  application: Application,
  matching: Matching,
) -> Decision {
  // An override for the application's whole name decides first.
  claim if @names_whole(application) {
    result.matched is :override(found)
      and @overrides.has(found)
      and found.application == application
      and result.path == found.path
  }

  // Otherwise an override for its file name does.
  claim if not @names_whole(application) and @has_override(application, matching) {
    result.matched is :override(found)
      and @overrides.has(found)
      and is_file_name(found.application, application)
      and result.path == found.path
  }

  // Otherwise an exclusion that covers the address sends it straight out, however short it is.
  // The longest of them is the one that's shown.
  claim if not @has_override(application, matching) and @excludes(address) {
    result.matched is :rule(found)
      and @rules.has(found)
      and found.action == :exclude
      and found.prefix.covers(address)
      and result.path == :direct
      and every rule in @rules {
        if rule.action == :exclude and rule.prefix.covers(address) {
          rule.prefix.length <= found.prefix.length
        }
      }
  }

  // Otherwise the longest prefix that covers it decides, or the default if there's none.
  claim if not @has_override(application, matching) and not @excludes(address) {
    match result.matched {
      :override(_) => false
      :rule(found) => @rules.has(found)
        and found.prefix.covers(address)
        and (result.path == :tunnel) == (found.action == :include)
        and every rule in @rules {
          if rule.prefix.covers(address) { rule.prefix.length <= found.prefix.length }
        }
      :default => result.path == @default
        and every rule in @rules { not rule.prefix.covers(address) }
    }
  }

  // That leaves open a tie, which only an ambiguous policy has. There the earlier rule decides.
  claim if not @has_override(application, matching) { result.path == @path_by_rules(address) }

  // The harm: traffic that's only ever included never leaks out of the tunnel.
  claim if not @has_override(application, matching)
      and (any rule in @rules { rule.prefix.covers(address) })
      and (every rule in @rules {
        if rule.prefix.covers(address) { rule.action == :include }
      }) {
    result.path == :tunnel
  }

  // The harm: an application doesn't slip past its override by being in some folder.
  claim if matching == :whole_or_file_name and not @names_whole(application) {
    every override in @overrides {
      if is_file_name(override.application, application) {
        result.matched is :override(found) and found.application == override.application
      }
    }
  }

  // The harm: an override never takes another application's traffic, and a version that was
  // published to match whole names never matches anything else.
  claim if result.matched is :override(found) and found.application != application {
    matching != :whole_name and is_file_name(found.application, application)
  }

  if @override_for(application, matching) is some(override) {
    return Decision { path: override.path, matched: :override(override) }
  }

  covering = @rules.filter(rule => rule.prefix.covers(address))
  exclusions = covering.filter(rule => rule.action == :exclude)
  proof longest_is_strongest(@rules, address)
  match longest(exclusions) else longest(covering) {
    some(rule) => Decision { path: rule.action.path, matched: :rule(rule) }
    none => Decision { path: @default, matched: :default }
  }
}

fn Policy.override_for(self, application: Application, matching: Matching) -> Override? {
  if @override_named(application) is some(override) { return override }
  match matching {
    :whole_name => none
    :whole_or_file_name => @override_named(try application.file_name())
  }
}

fn Policy.override_named(self, name: Application) -> Override? {
  @overrides.first_where(override => override.application == name)
}

fn longest(rules: [Rule]) -> Rule? { rules.max_by(rule => rule.prefix.length) }

proof fn longest_is_strongest(rules: [Rule], address: Address) {
  spec covering = rules.filter(rule => rule.prefix.covers(address))
  claim if every rule in covering { rule.action != :exclude } {
    strongest(rules, address) == covering.max_by(rule => rule.prefix.length)
  }

  if rules.size > 0 { longest_is_strongest(rules[..rules.size - 1], address) }
}

// The position of a line that sends straight out just what another sends through the tunnel. An
// exclusion is never in conflict, since it beats an include of the same prefix.
pub type Conflict = rule(Int) | override(Int)

spec fn Policy.is_unambiguous(self) -> Bool {
  (every a in @rules {
    every b in @rules {
      if a.action == :include and b.action == :direct { a.prefix != b.prefix }
    }
  })
    and every a in @overrides {
      every b in @overrides {
        if a.application == b.application { a.path == b.path }
      }
    }
}

fn Policy.find_conflict(self) -> Conflict? {
  claim (result is none) == @is_unambiguous()

  included = Set.of(@rules.filter(rule => rule.action == :include).map(rule => rule.prefix))
  for at, rule in @rules {
    if rule.action == :direct and included.has(rule.prefix) { return :rule(at) }
  }

  tunneled = Set.of(
    @overrides
      .filter(override => override.path == :tunnel)
      .map(override => copy override.application)
  )
  for at, override in @overrides {
    if override.path == :direct and tunneled.has(override.application) { return :override(at) }
  }

  none
}

// Only one of these can be saved or published, so a route can't leave out the check.
pub type Unambiguous { pub readonly policy: Policy }
  claim @policy.is_unambiguous()

pub fn Unambiguous.check(take policy: Policy) -> Unambiguous {
  claim succeeds == (old policy).is_unambiguous()
  claim if succeeds { result.policy == old policy }

  if policy.find_conflict() is some(conflict) { fail conflict }
  Unambiguous { policy }
}

// The harm: an editor who only sorts a policy's lines must not move anyone's traffic.
pub proof fn order_never_changes_a_path(
  saved: Unambiguous,
  sorted: Policy,
  address: Address,
  application: Application,
  matching: Matching,
) {
  require saved.policy.default == sorted.default
  require every rule in saved.policy.rules { sorted.rules.has(rule) },
    every rule in sorted.rules { saved.policy.rules.has(rule) }
  require every override in saved.policy.overrides { sorted.overrides.has(override) },
    every override in sorted.overrides { saved.policy.overrides.has(override) }
  claim saved.policy.decide(address, application, matching).path
    == sorted.decide(address, application, matching).path
}

// The database holds a policy as this JSON, so a version answers as the policy that was published.
pub proof fn a_policy_reads_back(policy: Policy) {
  claim json.decode_saved<Policy>(json.encode(policy)) == policy
}
