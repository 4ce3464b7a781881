// What differs between two policies. The first is none if nothing has been published.
import json { Json }
import ./ip { Address }
import ./policy { Application, Override, Policy, Rule, TrafficPath }
import ./spans { Span }

pub data RangeChange { first: Address, last: Address, before: TrafficPath?, after: TrafficPath }
pub RangeChange is Json { writes_null = true }

spec fn RangeChange.has(self, address: Address) -> Bool {
  @first.number() <= address.number() <= @last.number()
}

// Whether they ascend, each stays in its family, and no two neighbors could be one range.
spec fn are_tidy(ranges: [RangeChange]) -> Bool {
  (every range in ranges {
    range.first.number() <= range.last.number() and range.first.family == range.last.family
  })
    and every at in 1..ranges.size {
      (left, right) = (ranges[at - 1], ranges[at])
      left.last.number() < right.first.number()
        and (left.last.number() + 1 < right.first.number()
          or left.last.family != right.first.family
          or left.before != right.before
          or left.after != right.after)
    }
}

spec fn path_before(before: Policy?, address: Address) -> TrafficPath? {
  if before is some(policy) { policy.path_by_rules(address) } else { none }
}

spec fn is_true_of(range: RangeChange, before: Policy?, after: Policy) -> Bool {
  range.before != range.after and every address: Address {
    if range.has(address) {
      range.before == path_before(before, address) and range.after == after.path_by_rules(address)
    }
  }
}

spec fn lists(ranges: [RangeChange], address: Address) -> Bool {
  any range in ranges { range.has(address) }
}

// Returns the addresses whose path changes, for an application that has no override.
pub fn changed_ranges(before: Policy?, after: Policy) -> List<RangeChange> {
  claim every range in result { is_true_of(range, before, after) }
  claim every address: Address {
    if path_before(before, address) != after.path_by_rules(address) { lists(result, address) }
  }

  claim are_tidy(result)

  pieces =
    spans.cut_by(if before is some(policy) { policy.rules + after.rules } else { after.rules })
  old_paths = before.map(policy => paths(policy, pieces))
  new_paths = paths(after, pieces)

  var ranges = List<RangeChange>()
  for at, piece in pieces {
    invariant every range in ranges { is_true_of(range, before, after) }
    invariant are_tidy(ranges)
    invariant ranges.size == 0
      or (at > 0 and ranges[ranges.size - 1].last.number() <= pieces[at - 1].last.number())
    invariant every address: Address {
      if at > 0
          and address.number() <= pieces[at - 1].last.number()
          and path_before(before, address) != after.path_by_rules(address) {
        lists(ranges, address)
      }
    }

    change = RangeChange {
      first: piece.first,
      last: piece.last,
      before: old_paths.map(known => known[at]),
      after: new_paths[at],
    }

    prove every address: Address {
      if change.has(address) {
        change.before == path_before(before, address)
          and change.after == after.path_by_rules(address)
      }
    }

    if change.before != change.after { add_range(edit ranges, change) }
  }

  ranges
}

// Whether a comparison lists this address just when its path changes, with the paths that lookups
// give.
pub proof fn ranges_agree_with_lookups(
  before: Policy?,
  after: Policy,
  address: Address,
  application: Application,
) {
  require not after.has_override(application)
  require if before is some(policy) { not policy.has_override(application) }

  spec old_path = before.map(policy => policy.decide(address, application).path)
  spec new_path = after.decide(address, application).path
  claim lists(changed_ranges(before, after), address) == (old_path != new_path)
  claim every range in changed_ranges(before, after) {
    if range.has(address) { range.before == old_path and range.after == new_path }
  }
}

fn paths(policy: Policy, pieces: [Span]) -> List<TrafficPath> {
  proved require spans.is_tiling(pieces)
  proved require every piece in pieces { spans.is_uncut(piece, policy.rules) }
  claim result.size == pieces.size
  claim every at in 0..pieces.size {
    every address: Address {
      if pieces[at].has(address) { result[at] == policy.path_by_rules(address) }
    }
  } by {
    spans.one_rule_decides(policy.rules, pieces[at], address)
  }

  spans.deciding_rules(policy.rules, pieces).map(rule => rule?.action.path else policy.default)
}

fn add_range(edit ranges: List<RangeChange>, change: RangeChange) {
  if ranges.last() is some(previous) and previous.joins(change) {
    ranges[ranges.size - 1].last = change.last
  } else {
    ranges.push(change)
  }
}

fn RangeChange.joins(self, next: RangeChange) -> Bool {
  @last.next() == next.first and @before == next.before and @after == next.after
}

// None stands for no override.
pub data OverrideChange { application: Application, before: TrafficPath?, after: TrafficPath? }
pub OverrideChange is Json { writes_null = true }

// Returns the applications whose override is added, removed or changed, in byte order.
pub fn changed_overrides(before: Policy?, after: Policy) -> List<OverrideChange> {
  old_paths = if before is some(policy) { by_application(policy.overrides) } else { Map() }
  new_paths = by_application(after.overrides)
  Set.of(old_paths.keys() + new_paths.keys())
    .keys()
    .sorted()
    .map(application => OverrideChange {
      application,
      before: old_paths.get(application),
      after: new_paths.get(application),
    })
    .filter(change => change.before != change.after)
}

// An application's first override decides, as it does in a lookup.
fn by_application(overrides: [Override]) -> Map<Application, TrafficPath> {
  var paths = Map<Application, TrafficPath>()
  for override in overrides {
    if not paths.has(override.application) { paths[override.application] = override.path }
  }

  paths
}

// Returns each include or direct rule that exclusions and longer prefixes cover all of, once, in
// the policy's order.
pub fn unused_rules(policy: Policy) -> List<Rule> {
  deciding = spans.deciding_rules(policy.rules, spans.cut_by(policy.rules))

  // This goes by prefix, so a rule that only loses to another of the same prefix isn't listed.
  used =
    Set.of(deciding.filter_map(rule => if rule?.action != :exclude { rule?.prefix } else { none }))
  Set.of(policy.rules.filter(rule => rule.action != :exclude and not used.has(rule.prefix))).keys()
}
