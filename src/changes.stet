// What differs between two policies. The first is none if nothing has been published.
import json { Json }
import ./ip { Address, Prefix }
import ./policy {
  Application, Matching, Override, Policy, Rule, TrafficPath, current_matching, strongest,
}
import ./spans { Span }

pub data RangeChange { first: Address, last: Address, before: TrafficPath?, after: TrafficPath }
pub RangeChange is Json { writes_null = true }

spec fn RangeChange.has(self, address: Address) -> Bool {
  @first.number() <= address.number() <= @last.number()
}

// Whether they ascend, each stays in its family, and no two neighbors could be one range.
spec fn are_tidy(ranges: [RangeChange]) -> Bool {
  (every range in ranges {
    range.first.number() <= range.last.number() and range.first.family == range.last.family
  })
    and every at in 1..ranges.size {
      (left, right) = (ranges[at - 1], ranges[at])
      left.last.number() < right.first.number()
        and (left.last.number() + 1 < right.first.number()
          or left.last.family != right.first.family
          or left.before != right.before
          or left.after != right.after)
    }
}

spec fn path_before(before: Policy?, address: Address) -> TrafficPath? {
  if before is some(policy) { policy.path_by_rules(address) } else { none }
}

spec fn is_true_of(range: RangeChange, before: Policy?, after: Policy) -> Bool {
  range.before != range.after and every address: Address {
    if range.has(address) {
      range.before == path_before(before, address) and range.after == after.path_by_rules(address)
    }
  }
}

spec fn lists(ranges: [RangeChange], address: Address) -> Bool {
  any range in ranges { range.has(address) }
}

// Returns the addresses whose path changes, for an application that has no override.
pub fn changed_ranges(before: Policy?, after: Policy) -> List<RangeChange> {
  claim every range in result { is_true_of(range, before, after) }
  claim every address: Address {
    if path_before(before, address) != after.path_by_rules(address) { lists(result, address) }
  }

  claim are_tidy(result)

  pieces =
    spans.cut_by(if before is some(policy) { policy.rules + after.rules } else { after.rules })
  old_paths = before.map(policy => paths(policy, pieces))
  new_paths = paths(after, pieces)

  var ranges = List<RangeChange>()
  for at, piece in pieces {
    invariant every range in ranges { is_true_of(range, before, after) }
    invariant are_tidy(ranges)
    invariant ranges.size == 0
      or (at > 0 and ranges[ranges.size - 1].last.number() <= pieces[at - 1].last.number())
    invariant every address: Address {
      if at > 0
          and address.number() <= pieces[at - 1].last.number()
          and path_before(before, address) != after.path_by_rules(address) {
        lists(ranges, address)
      }
    }

    change = RangeChange {
      first: piece.first,
      last: piece.last,
      before: old_paths.map(known => known[at]),
      after: new_paths[at],
    }

    prove every address: Address {
      if change.has(address) {
        change.before == path_before(before, address)
          and change.after == after.path_by_rules(address)
      }
    }

    if change.before != change.after { add_range(edit ranges, change) }
  }

  ranges
}

// The harm: a comparison never hides a change of path, or shows one that lookups wouldn't give.
pub proof fn ranges_agree_with_lookups(
  before: Policy?,
  after: Policy,
  address: Address,
  application: Application,
  old_matching: Matching,
  new_matching: Matching,
) {
  require not after.has_override(application, new_matching)
  require if before is some(policy) { not policy.has_override(application, old_matching) }

  spec old_path = before.map(policy => policy.decide(address, application, old_matching).path)
  spec new_path = after.decide(address, application, new_matching).path
  claim lists(changed_ranges(before, after), address) == (old_path != new_path)
  claim every range in changed_ranges(before, after) {
    if range.has(address) { range.before == old_path and range.after == new_path }
  }
}

fn paths(policy: Policy, pieces: [Span]) -> List<TrafficPath> {
  proved require spans.is_tiling(pieces)
  proved require every piece in pieces { spans.is_uncut(piece, policy.rules) }
  claim result.size == pieces.size
  claim every at in 0..pieces.size {
    every address: Address {
      if pieces[at].has(address) { result[at] == policy.path_by_rules(address) }
    }
  } by {
    spans.one_rule_decides(policy.rules, pieces[at], address)
  }

  spans.deciding_rules(policy.rules, pieces).map(rule => rule?.action.path else policy.default)
}

fn add_range(edit ranges: List<RangeChange>, change: RangeChange) {
  if ranges.last() is some(previous) and previous.joins(change) {
    ranges[ranges.size - 1].last = change.last
  } else {
    ranges.push(change)
  }
}

fn RangeChange.joins(self, next: RangeChange) -> Bool {
  @last.next() == next.first and @before == next.before and @after == next.after
}

// None stands for no override.
pub data OverrideChange { application: Application, before: TrafficPath?, after: TrafficPath? }
pub OverrideChange is Json { writes_null = true }

// A removed override leaves its application to the other lines, which may send it either way.
pub fn OverrideChange.may_move_traffic_to(self, path: TrafficPath) -> Bool {
  @after == path or (@before != path and @after is none)
}

spec fn first_path(overrides: [Override], application: Application) -> TrafficPath? {
  overrides.first_where(override => override.application == application)?.path
}

spec fn override_in(policy: Policy?, application: Application) -> TrafficPath? {
  if policy is some(known) { first_path(known.overrides, application) } else { none }
}

// Returns the applications whose override is added, removed or changed, in byte order.
pub fn changed_overrides(before: Policy?, after: Policy) -> List<OverrideChange> {
  claim every change in result {
    change.before == override_in(before, change.application)
      and change.after == override_in(after, change.application)
      and change.before != change.after
  }

  claim every application: Application {
    if override_in(before, application) != override_in(after, application) {
      any change in result { change.application == application }
    }
  }

  claim every at in 1..result.size { result[at - 1].application < result[at].application }

  old_paths = if before is some(policy) { by_application(policy.overrides) } else { Map() }
  new_paths = by_application(after.overrides)
  var applications = old_paths.keys() + new_paths.keys()
  applications.sort()
  applications.dedup()
  prove every application: Application {
    if old_paths.has(application) or new_paths.has(application) { applications.has(application) }
  }

  changed =
    applications.filter(application => old_paths.get(application) != new_paths.get(application))
  prove every later in 0..applications.size {
    every earlier in 0..later { applications[earlier] < applications[later] }
  }

  prove every at in 1..changed.size { changed[at - 1] < changed[at] }
  listed = changed.map(application => OverrideChange {
    application,
    before: old_paths.get(application),
    after: new_paths.get(application),
  })

  prove every at in 0..changed.size { listed[at].application == changed[at] }
  listed
}

// Returns the overrides that have no folder and don't change, once each, in the second policy's
// order. If the first only matches whole names, these start to decide for more applications.
pub fn widened_overrides(before: Policy, after: Policy) -> List<Override> {
  claim every override: Override {
    result.has(override)
      == (not override.application.has_folder()
        and first_path(before.overrides, override.application) == override.path
        and first_path(after.overrides, override.application) == override.path)
  }

  (old_paths, new_paths) = (by_application(before.overrides), by_application(after.overrides))
  Set.of(after.overrides.filter(override => {
    not override.application.has_folder()
      and old_paths.get(override.application) == override.path
      and new_paths.get(override.application) == override.path
  })).keys()
}

// The harm: no traffic leaves or enters the tunnel unless the page has a range or an override to
// tell of under that heading.
pub proof fn nothing_moves_unannounced(
  before: Policy,
  after: Policy,
  address: Address,
  application: Application,
  old_matching: Matching,
  path: TrafficPath,
) {
  require before.decide(address, application, old_matching).path != path
  require after.decide(address, application, current_matching).path == path
  claim (any range in changed_ranges(before, after) { range.has(address) and range.after == path })
    or (any change in changed_overrides(before, after) { change.may_move_traffic_to(path) })
    or (old_matching == :whole_name
      and any override in widened_overrides(before, after) { override.path == path })
}

// An application's first override decides, as it does in a lookup.
fn by_application(overrides: [Override]) -> Map<Application, TrafficPath> {
  claim every application: Application {
    result.get(application) == first_path(overrides, application)
  }

  var paths = Map<Application, TrafficPath>()
  for override in overrides {
    if not paths.has(override.application) { paths[override.application] = override.path }
  }

  paths
}

spec fn is_outranked(rule: Rule, rules: [Rule], address: Address) -> Bool {
  any other in rules {
    other.prefix.covers(address)
      and (other.action == :exclude or other.prefix.length > rule.prefix.length)
  }
}

// Returns each include or direct rule that exclusions and longer prefixes cover all of, once, in
// the policy's order.
pub fn unused_rules(policy: Policy) -> List<Rule> {
  claim every rule in result {
    policy.rules.has(rule) and rule.action != :exclude and every address: Address {
      if rule.prefix.covers(address) { is_outranked(rule, policy.rules, address) }
    }
  }

  claim every rule in policy.rules {
    rule.action == :exclude or result.has(rule) or any address: Address {
      rule.prefix.covers(address) and not is_outranked(rule, policy.rules, address)
    }
  }

  // This goes by prefix, so a rule that only loses to another of the same prefix isn't listed.
  used = deciding_prefixes(policy.rules)
  prove every rule in policy.rules {
    every address: Address {
      (rule.prefix.covers(address) and not is_outranked(rule, policy.rules, address))
        == decides(rule.prefix, policy.rules, address)
    }
  } by {
    outranked_or_decides(rule, policy.rules, address)
  }

  Set.of(policy.rules.filter(rule => rule.action != :exclude and not used.has(rule.prefix))).keys()
}

// Whether an include or direct rule with this prefix decides the address.
spec fn decides(prefix: Prefix, rules: [Rule], address: Address) -> Bool {
  strongest(rules, address) is some(rule) and rule.action != :exclude and rule.prefix == prefix
}

proof fn outranked_or_decides(rule: Rule, rules: [Rule], address: Address) {
  require rules.has(rule)
  claim (rule.prefix.covers(address) and not is_outranked(rule, rules, address))
    == decides(rule.prefix, rules, address)
}

fn deciding_prefixes(rules: [Rule]) -> Set<Prefix> {
  claim every prefix in result {
    any address: Address { decides(prefix, rules, address) }
  }

  claim every address: Address {
    if strongest(rules, address) is some(rule) and rule.action != :exclude {
      result.has(rule.prefix)
    }
  }

  pieces = spans.cut_by(rules)
  deciding = spans.deciding_rules(rules, pieces)
  prove every address: Address {
    any piece in pieces { strongest(rules, address) == strongest(rules, piece.first) }
  } by {
    spans.some_span_has(pieces, address, pieces.size)
  }

  var prefixes = Set<Prefix>()
  for at, decider in deciding {
    invariant every prefix in prefixes {
      any i in 0..at { decides(prefix, rules, pieces[i].first) }
    }

    invariant every i in 0..at {
      if deciding[i] is some(rule) and rule.action != :exclude { prefixes.has(rule.prefix) }
    }

    if decider is some(rule) and rule.action != :exclude { prefixes.add(rule.prefix) }
  }

  prefixes
}
