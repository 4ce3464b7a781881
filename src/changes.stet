// What differs between two policies. The first is none if nothing has been published.
import json { Json }
import ./ip { Address }
import ./policy { Application, Override, Policy, Rule, TrafficPath }
import ./spans { Span }

pub data RangeChange { first: Address, last: Address, before: TrafficPath?, after: TrafficPath }
pub RangeChange is Json { writes_null = true }

// Returns the addresses whose path changes, for an application that has no override.
pub fn changed_ranges(before: Policy?, after: Policy) -> List<RangeChange> {
  pieces =
    spans.cut_by(if before is some(policy) { policy.rules + after.rules } else { after.rules })
  old_paths = before.map(policy => paths(policy, pieces))
  new_paths = paths(after, pieces)

  var ranges = List<RangeChange>()
  for at, piece in pieces {
    change = RangeChange {
      first: piece.first,
      last: piece.last,
      before: old_paths.map(known => known[at]),
      after: new_paths[at],
    }

    if change.before != change.after { add_range(edit ranges, change) }
  }

  ranges
}

fn paths(policy: Policy, pieces: [Span]) -> List<TrafficPath> {
  spans.deciding_rules(policy.rules, pieces).map(rule => rule?.action.path else policy.default)
}

fn add_range(edit ranges: List<RangeChange>, change: RangeChange) {
  if ranges.last() is some(previous) and previous.joins(change) {
    ranges[ranges.size - 1].last = change.last
  } else {
    ranges.push(change)
  }
}

fn RangeChange.joins(self, next: RangeChange) -> Bool {
  @last.next() == next.first and @before == next.before and @after == next.after
}

// None stands for no override.
pub data OverrideChange { application: Application, before: TrafficPath?, after: TrafficPath? }
pub OverrideChange is Json { writes_null = true }

// Returns the applications whose override is added, removed or changed, in byte order.
pub fn changed_overrides(before: Policy?, after: Policy) -> List<OverrideChange> {
  old_paths = if before is some(policy) { by_application(policy.overrides) } else { Map() }
  new_paths = by_application(after.overrides)
  Set.of(old_paths.keys() + new_paths.keys())
    .keys()
    .sorted()
    .map(application => OverrideChange {
      application,
      before: old_paths.get(application),
      after: new_paths.get(application),
    })
    .filter(change => change.before != change.after)
}

// An application's first override decides, as it does in a lookup.
fn by_application(overrides: [Override]) -> Map<Application, TrafficPath> {
  var paths = Map<Application, TrafficPath>()
  for override in overrides {
    if not paths.has(override.application) { paths[override.application] = override.path }
  }

  paths
}

// Returns each include or direct rule that exclusions and longer prefixes cover all of, once, in
// the policy's order.
pub fn unused_rules(policy: Policy) -> List<Rule> {
  deciding = spans.deciding_rules(policy.rules, spans.cut_by(policy.rules))

  // This goes by prefix, so a rule that only loses to another of the same prefix isn't listed.
  used =
    Set.of(deciding.filter_map(rule => if rule?.action != :exclude { rule?.prefix } else { none }))
  Set.of(policy.rules.filter(rule => rule.action != :exclude and not used.has(rule.prefix))).keys()
}
