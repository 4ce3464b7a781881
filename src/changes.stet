// What differs between two policies. The first is none if nothing has been published.
import json { Json }
import ./ip { Address }
import ./policy { Policy, TrafficPath }
import ./spans { Span }

pub data RangeChange { first: Address, last: Address, before: TrafficPath?, after: TrafficPath }
pub RangeChange is Json { writes_null = true }

// Returns the addresses whose path changes, for an application that has no override.
pub fn changed_ranges(before: Policy?, after: Policy) -> List<RangeChange> {
  pieces =
    spans.cut_by(if before is some(policy) { policy.rules + after.rules } else { after.rules })
  old_paths = before.map(policy => paths(policy, pieces))
  new_paths = paths(after, pieces)

  var ranges = List<RangeChange>()
  for at, piece in pieces {
    change = RangeChange {
      first: piece.first,
      last: piece.last,
      before: old_paths.map(known => known[at]),
      after: new_paths[at],
    }

    if change.before != change.after { add_range(edit ranges, change) }
  }

  ranges
}

fn paths(policy: Policy, pieces: [Span]) -> List<TrafficPath> {
  spans.deciding_rules(policy.rules, pieces).map(rule => rule?.action.path else policy.default)
}

fn add_range(edit ranges: List<RangeChange>, change: RangeChange) {
  if ranges.last() is some(previous) and previous.joins(change) {
    ranges[ranges.size - 1].last = change.last
  } else {
    ranges.push(change)
  }
}

fn RangeChange.joins(self, next: RangeChange) -> Bool {
  @last.next() == next.first and @before == next.before and @after == next.after
}
