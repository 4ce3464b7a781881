// Answers for every address at once, by cutting the addresses wherever a prefix starts or ends.
import ./ip { Address }
import ./policy { Rule }

// Both ends are included, and are of one family.
pub data Span { first: Address, last: Address }

// Returns spans that ascend and hold every address. Each rule covers all of a span or none of it.
pub fn cut_by(rules: [Rule]) -> List<Span> {
  starts = starts_of(rules)
  List.filled_by(starts.size, at => Span {
    first: starts[at],
    last: starts.get(at + 1)?.previous() else Address.highest(starts[at].family),
  })
}

fn starts_of(rules: [Rule]) -> List<Address> {
  var starts: List<Address> = [Address.lowest(:ipv4), Address.lowest(:ipv6)]
  for rule in rules {
    starts.push(rule.prefix.first)
    if rule.prefix.last().next() is some(next) { starts.push(next) }
  }

  starts.sort_by(start => start.sort_key())
  starts.dedup()
  starts
}

// Returns the rule that decides each span's first address, or none where the default does.
pub fn deciding_rules(rules: [Rule], spans: [Span]) -> List<Rule?> {
  var deciding = List<Rule?>.filled(spans.size, none)

  // With repeats skipped, a span is visited at most once for each length and action.
  var seen = Set<Rule>()
  for rule in rules {
    if seen.has(rule) { continue }
    seen.add(rule)
    last = rule.prefix.last()
    start = spans.partition_point(span => span.first.is_before(rule.prefix.first))
    end = spans.partition_point(span => not last.is_before(span.first))
    for at in start..end {
      if beats(rule, deciding[at]) { deciding[at] = rule }
    }
  }

  deciding
}

// Of two that tie, the earlier one decides, as it does in a lookup.
fn beats(rule: Rule, earlier: Rule?) -> Bool {
  other = earlier else return true
  (rule.action == :exclude, rule.prefix.length) > (other.action == :exclude, other.prefix.length)
}
