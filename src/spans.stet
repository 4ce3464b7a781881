// Answers for every address at once, by cutting the addresses wherever a prefix starts or ends.
import ./ip { Address }
import ./policy { Rule, strongest }

// Both ends are included, and are of one family.
pub data Span { first: Address, last: Address }

pub spec fn Span.has(self, address: Address) -> Bool {
  @first.number() <= address.number() <= @last.number()
}

// Whether they ascend, and hold every address just once.
pub spec fn is_tiling(spans: [Span]) -> Bool {
  spans.size > 0
    and spans[0].first.number() == 0
    and spans[spans.size - 1].last.number() + 1 == ip.address_count()
    and (every span in spans {
      span.first.number() <= span.last.number() and span.first.family == span.last.family
    })
    and (every at in 1..spans.size { spans[at - 1].last.number() + 1 == spans[at].first.number() })
    and every later in 0..spans.size {
      every earlier in 0..later { spans[earlier].last.number() < spans[later].first.number() }
    }
}

// Whether each rule covers all of the span or none of it.
pub spec fn is_uncut(span: Span, rules: [Rule]) -> Bool {
  every rule in rules {
    every address: Address {
      if span.has(address) {
        rule.prefix.covers(address) == rule.prefix.covers(span.first)
      }
    }
  }
}

pub fn cut_by(rules: [Rule]) -> List<Span> {
  claim is_tiling(result)
  claim every span in result { is_uncut(span, rules) }

  starts = starts_of(rules)
  spans = List.filled_by(starts.size, at => span_at(starts, at))
  prove every span in spans { is_uncut(span, rules) }
  spans
}

spec fn ascends(addresses: [Address]) -> Bool {
  every later in 0..addresses.size {
    every earlier in 0..later { addresses[earlier].number() < addresses[later].number() }
  }
}

spec fn has_ends_of(starts: [Address], rule: Rule) -> Bool {
  starts.has(rule.prefix.first)
    and if rule.prefix.last().next() is some(next) { starts.has(next) } else { true }
}

fn starts_of(rules: [Rule]) -> List<Address> {
  claim ascends(result)
  claim result.has(Address.lowest(:ipv4)) and result.has(Address.lowest(:ipv6))
  claim every rule in rules { has_ends_of(result, rule) }

  var starts: List<Address> = [Address.lowest(:ipv4), Address.lowest(:ipv6)]
  for at, rule in rules {
    invariant every done in rules[..at] { has_ends_of(starts, done) }

    starts.push(rule.prefix.first)
    if rule.prefix.last().next() is some(next) { starts.push(next) }
  }

  starts.sort_by(start => start.sort_key())
  starts.dedup()
  starts
}

fn span_at(starts: [Address], at: Int) -> Span {
  proved require ascends(starts) and 0 <= at < starts.size
  proved require starts.has(Address.lowest(:ipv6))
  claim result.first == starts[at] and result.first.family == result.last.family
  claim result.last.number() + 1
    == if at + 1 < starts.size { starts[at + 1].number() } else { ip.address_count() }

  Span {
    first: starts[at],
    last: starts.get(at + 1)?.previous() else Address.highest(starts[at].family),
  }
}

// Returns the rule that decides each span's first address, or none where the default does.
pub fn deciding_rules(rules: [Rule], spans: [Span]) -> List<Rule?> {
  proved require is_tiling(spans)
  claim result.size == spans.size
  claim every at in 0..spans.size { result[at] == strongest(rules, spans[at].first) }

  var deciding = List<Rule?>.filled(spans.size, none)

  // With repeats skipped, a span is visited at most once for each length and action.
  var seen = Set<Rule>()
  for done, rule in rules {
    invariant every earlier in seen { rules[..done].has(earlier) }
    invariant every at in 0..spans.size {
      deciding[at] == strongest(rules[..done], spans[at].first)
    }

    if seen.has(rule) { continue }
    seen.add(rule)
    apply(rule, spans, edit deciding)
  }

  deciding
}

fn apply(rule: Rule, spans: [Span], edit deciding: List<Rule?>) {
  proved require is_tiling(spans) and deciding.size == spans.size
  claim deciding.size == spans.size
  claim every at in 0..spans.size {
    deciding[at]
      == if rule.prefix.covers(spans[at].first) and beats(rule, (old deciding)[at]) {
        some(rule)
      } else {
        (old deciding)[at]
      }
  }

  last = rule.prefix.last()
  start = spans.partition_point(span => span.first.is_before(rule.prefix.first))
  end = spans.partition_point(span => not last.is_before(span.first))
  prove every at in 0..spans.size { rule.prefix.covers(spans[at].first) == (start <= at < end) }
  for at in start..end {
    if beats(rule, deciding[at]) { deciding[at] = rule }
  }
}

// Of two that tie, the earlier one decides, as it does in a lookup.
fn beats(rule: Rule, earlier: Rule?) -> Bool {
  other = earlier else return true
  (rule.action == :exclude, rule.prefix.length) > (other.action == :exclude, other.prefix.length)
}

// A span's first address stands for all of it.
pub proof fn one_rule_decides(rules: [Rule], span: Span, address: Address) {
  require is_uncut(span, rules) and span.has(address)
  claim strongest(rules, address) == strongest(rules, span.first)

  if rules.size > 0 { one_rule_decides(rules[..rules.size - 1], span, address) }
}

pub proof fn some_span_has(spans: [Span], address: Address, count: Int) {
  require is_tiling(spans) and 0 < count <= spans.size
  claim if address.number() <= spans[count - 1].last.number() {
    any span in spans { span.has(address) }
  }

  if count > 1 { some_span_has(spans, address, count - 1) }
}
