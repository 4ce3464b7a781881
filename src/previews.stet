// Shows members what a draft would do before it's published. Nothing here is cached, so it can't
// push a laptop's policy out of memory. Policies are parsed inside `compute`, so that laptops'
// lookups don't wait for that.
import error
import json { Json }
import sql { Row }
import server/db
import server/http { Request, Response }
import server/verbs { Verbs }
import ./access { Member }
import ./changes { OverrideChange, RangeChange }
import ./drafts { StoredDraft }
import ./effects { Effects }
import ./lookups { Question }
import ./policy { Matched, Policy, Rule, TrafficPath, current_matching }
import ./storable
import ./stored_versions { StoredVersion }

pub fn add_routes(edit router: http.Router<Text>) {
  router.read("GET /api/policies/:id/draft/lookup", ask_draft)
  router.read("GET /api/policies/:id/changes", show_changes)
}

data DraftAnswer is Json { policy_id: Int, revision: Int, path: TrafficPath, matched: Matched }

fn ask_draft(member: Member, request: Request, id: Int, question: Question) -> Response {
  draft = drafts.find(member, id)
  request.compute(() => draft.respond(policy => {
    decision = policy.decide(question.address, question.application, current_matching)
    DraftAnswer {
      policy_id: id,
      revision: draft.revision,
      path: decision.path,
      matched: decision.matched,
    }
  }))
}

data Comparison {
  from: Int?,
  to: Int?,
  revision: Int?,
  laptops: Int,
  addresses: List<RangeChange>,
  applications: List<OverrideChange>,
  unused: List<Rule>,
}

Comparison is Json { writes_null = true }

data Sides { from: Int?, to: Int? }
Sides is http.Query { null_is_none = false }

fn show_changes(member: Member, request: Request, id: Int, sides: Sides) -> Response {
  stored = read_policy(member, id)
  from = (sides.from else stored.current_version).map(
    number => stored_versions.find(access.versions(member), id, number)
  )
  to = sides.to.map(number => stored_versions.find(access.versions(member), id, number))
  request.compute(() => {
    version = to.map(found => found.read())
      else return stored.draft.respond(draft => compare(stored, from, none, draft))
    http.json(200, json.encode(compare(stored, from, version.number, version.policy)))
  })
}

// A draft beside the current version.
pub data Review {
  name: Text,
  revision: Int,
  current_version: Int?,
  laptops: Int,
  effects: Effects? = none,  // It's none if the draft can't be read.
  obstacle: Obstacle?,
}

// Why the draft can't be published.
pub type Obstacle = published_as(Int) | refused(Text)

pub fn review_draft(member: Member, request: Request, id: Int) -> Frozen<Review> {
  stored = read_policy(member, id)
  current =
    stored.current_version.map(number => stored_versions.find(access.versions(member), id, number))
  request.compute(() => Frozen.of(review(stored, current)))
}

fn review(stored: StoredPolicy, current: StoredVersion?) -> Review {
  (name, revision, current_version) = (stored.name, stored.draft.revision, stored.current_version)
  draft = stored.draft.read() catch e {
    return Review {
      name,
      revision,
      current_version,
      laptops: stored.laptops,
      obstacle: :refused(e.public_message()),
    }
  }

  Review {
    name,
    revision,
    current_version,
    laptops: stored.laptops,
    effects: effects.of_publishing(draft, current.map(version => version.read())),
    obstacle: obstacle_to(stored, draft),
  }
}

fn obstacle_to(stored: StoredPolicy, take draft: Policy) -> Obstacle? {
  if stored.published_as is some(number) { return :published_as(number) }
  _ = storable.check(draft) catch e { return :refused(e.public_message()) }
  none
}

data StoredPolicy is Row {
  name: Text,
  draft: StoredDraft,
  current_version: Int?,
  published_as: Int?,
  laptops: Int,
}

// This is one statement, so it sees one moment even if a colleague is saving or publishing.
// Versions never change, so they can be read afterward.
fn read_policy(member: Member, id: Int) -> StoredPolicy {
  error.found(db.one<StoredPolicy>("""
    select name, {drafts.columns},
      (select max(number) from {access.versions(member)} where policy_id = {id}) as current_version,
      (select number from {access.versions(member)}
        where policy_id = {id} and policy_version.revision = policy.revision) as published_as,
      (select count(*) from {access.devices(member)} where policy_id = {id} and revoked_at is null)
        as laptops
    from {access.policies(member)} where id = {id}
    """))
}

// `after` is version `to`, or with no `to`, the draft.
fn compare(stored: StoredPolicy, from: StoredVersion?, to: Int?, after: Policy) -> Comparison {
  before = from.map(version => version.read())
  Comparison {
    from: before?.number,
    to,
    revision: if to is none { stored.draft.revision } else { none },
    laptops: stored.laptops,
    addresses: changes.changed_ranges(before?.policy, after),
    applications: changes.changed_overrides(before?.policy, after),
    unused: changes.unused_rules(after),
  }
}
