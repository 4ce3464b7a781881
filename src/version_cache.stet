// Keeps published versions in memory, since parsing a large one takes far longer than a lookup in
// it. A version never changes, so an entry can't go stale. Which version is current is never
// cached.
import lru { Lru }
import sql { Row }
import ./policy { Policy }

// The time tells two versions apart if a restored database hands out a number again.
pub data VersionKey { policy_id: Int, number: Int, published_at: Moment }
pub VersionKey is Row

// Every caller shares this, so take each key from a row that the caller may read.
pub locked port VersionCache = Recent { get, put }

const max_versions = 1_000
const max_lines = 500_000

pub type Recent { policies: Lru<VersionKey, Frozen<Policy>> }

pub fn Recent.new() -> Recent {
  Recent { policies: Lru.new(max_entries: max_versions, max_weight: max_lines) }
}

pub fn Recent.get(edit self, key: VersionKey) -> Frozen<Policy>? { @policies.get(key) }

pub fn Recent.put(edit self, key: VersionKey, take policy: Frozen<Policy>) {
  lines = policy.rules.size + policy.overrides.size
  _ = @policies.put(key, policy, weight: lines)
}
