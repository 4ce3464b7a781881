// What a policy has to pass before it's saved or published: it's unambiguous, has no unseen
// character and can be sent again.
import error
import json
import server/account
import ./policy { Conflict, Policy, Unambiguous }
import ./unseen

// This has room for about 40,000 rules.
pub const max_request_bytes = 2_000_000

// What a request has beside its policy.
const envelope_bytes = `{"revision":9223372036854775807,"policy":}`.size

// Only `check` can make one.
pub type Storable { pub readonly checked: Unambiguous }
  // The harm: an editor is never shown a draft or a version that's too large to send back.
  claim json.encode(@checked.policy).size <= max_request_bytes - envelope_bytes

  // The harm: no new override fails to match because of a character that its editor can't see.
  claim every override in @checked.policy.overrides {
    account.is_visible_name(Text(override.application))
  }

// Fails with the place of the fault, for the editor who sent the policy.
pub fn check(take policy: Policy) -> Storable {
  for at, override in policy.overrides { unseen.check_override(at, Text(override.application)) }

  checked = Unambiguous.check(policy) catch conflict {
    fail match conflict {
      :rule(at) => error.with_field(
        error.bad_request("its prefix is also marked include", code: "ambiguous"),
        "policy.rules[{at}]",
      )
      :override(at) => error.with_field(
        error.bad_request("its application is also sent through the tunnel", code: "ambiguous"),
        "policy.overrides[{at}]",
      )
    }
  }

  // The request's own size doesn't settle this, since a policy may be written back longer.
  if json.encode(checked.policy).size > max_request_bytes - envelope_bytes {
    fail error.new(413, "the policy is too large once it's written out in full", code: "too_large")
  }

  Storable { checked }
}
