// The routes that show members what a draft would do before it's published. Nothing here is cached,
// so it can't push a laptop's policy out of memory. Policies are parsed inside `compute`, so that
// laptops' lookups don't wait for that.
import json { Json }
import server/http { Request, Response }
import server/verbs { Verbs }
import ./access { Member }
import ./changes { OverrideChange, RangeChange }
import ./drafts
import ./lookups { Question }
import ./policy { Matched, Policy, Rule, TrafficPath, current_matching }
import ./policy_state
import ./stored_versions { StoredVersion }

pub fn add_routes(edit router: http.Router<Text>) {
  router.read("GET /api/policies/:id/draft/lookup", ask_draft)
  router.read("GET /api/policies/:id/changes", show_changes)
}

data DraftAnswer is Json { policy_id: Int, revision: Int, path: TrafficPath, matched: Matched }

fn ask_draft(member: Member, request: Request, id: Int, question: Question) -> Response {
  draft = drafts.find(member, id)
  request.compute(() => draft.respond(policy => {
    decision = policy.decide(question.address, question.application, current_matching)
    DraftAnswer {
      policy_id: id,
      revision: draft.revision,
      path: decision.path,
      matched: decision.matched,
    }
  }))
}

data Comparison {
  from: Int?,
  to: Int?,
  revision: Int?,
  laptops: Int,
  addresses: List<RangeChange>,
  applications: List<OverrideChange>,
  unused: List<Rule>,
}

Comparison is Json { writes_null = true }

data Sides { from: Int?, to: Int? }
Sides is http.Query { null_is_none = false }

fn show_changes(member: Member, request: Request, id: Int, sides: Sides) -> Response {
  state = policy_state.find(member, id)
  versions = access.versions(member)
  from = (sides.from else state.current_version).map(
    number => stored_versions.find(versions, id, number)
  )
  to = sides.to.map(number => stored_versions.find(versions, id, number))
  request.compute(() => match to {
    none => state.draft.respond(
      draft => compare(from, :draft(state.draft.revision), draft, state.laptops)
    )
    some(stored) => {
      comparison = compare(from, :version(stored.number), stored.read().policy, state.laptops)
      http.json(200, json.encode(comparison))
    }
  })
}

// Where the second policy of a comparison comes from.
type Source = draft(revision: Int) | version(number: Int)

fn compare(from: StoredVersion?, source: Source, after: Policy, laptops: Int) -> Comparison {
  before = from.map(stored => stored.read().policy)
  Comparison {
    from: from?.number,
    to: if source is :version(number) { number } else { none },
    revision: if source is :draft(revision) { revision } else { none },
    laptops,
    addresses: changes.changed_ranges(before, after),
    applications: changes.changed_overrides(before, after),
    unused: changes.unused_rules(after),
  }
}
