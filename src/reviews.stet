// Sets a draft beside its policy's current version, for the page from which it's published. As in
// previews.stet, both are parsed inside `compute`, and neither is cached.
import server/http { Request }
import ./access { Member }
import ./effects { Effects }
import ./policy { Policy }
import ./policy_state { PolicyState }
import ./storable
import ./stored_versions { StoredVersion }

pub data Review { name: Text, revision: Int, current_version: Int?, laptops: Int, draft: Finding }

pub type Finding = unreadable(reason: Text) | compared(effects: Effects, verdict: Verdict)

// Whether a draft that has been read can be published.
pub type Verdict = publishable | published_as(Int) | refused(reason: Text)

pub fn of_draft(member: Member, request: Request, id: Int) -> Frozen<Review> {
  state = policy_state.find(member, id)
  versions = access.versions(member)
  current = state.current_version.map(number => stored_versions.find(versions, id, number))
  request.compute(() => Frozen.of(Review {
    name: state.name,
    revision: state.draft.revision,
    current_version: state.current_version,
    laptops: state.laptops,
    draft: examine(state, current),
  }))
}

fn examine(state: PolicyState, current: StoredVersion?) -> Finding {
  draft = state.draft.read() catch e { return :unreadable(e.public_message()) }
  :compared(
    effects.of_publishing(draft, current.map(stored => stored.read())),
    verdict_on(draft, state.published_as),
  )
}

fn verdict_on(take draft: Policy, published_as: Int?) -> Verdict {
  if published_as is some(number) { return :published_as(number) }
  _ = storable.check(draft) catch e { return :refused(e.public_message()) }
  :publishable
}
