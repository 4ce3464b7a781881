// Answers which path an address and an application take. Agents and members ask the same functions,
// so they can't be told different things.
import error
import json { Json }
import sql { Row }
import server/db
import server/http
import server/verbs { Verbs }
import ./access { Agent, Member, Versions }
import ./devices { Device }
import ./ip { Address }
import ./policy { Application, Matched, Matching, Policy, TrafficPath }
import ./stored_versions
import ./version_cache { VersionCache, VersionKey }

pub fn add_routes(edit router: http.Router<Text>) {
  router.with(access.agents_only, group => group.read("GET /api/lookup", for_agent))
  router.read("GET /api/devices/:id/lookup", for_device)
  router.read("GET /api/policies/:id/versions/:number/lookup", for_version)
}

pub data Question is http.Query { address: Address, application: Application }
pub data Answer is Json { policy_id: Int, version: Int, path: TrafficPath, matched: Matched }

fn for_agent(agent: Agent, question: Question) -> Answer {
  by_current_version(access.own_versions(agent), question)
}

pub fn for_device(member: Member, id: Int, question: Question) -> Answer {
  device = error.found(db.find<Device>(access.devices(member), id))
  if device.revoked_at is not none {
    fail error.conflict("that laptop was revoked, so it gets no answers", code: "revoked")
  }

  by_current_version(access.versions(member).where("policy_id = {device.policy_id}"), question)
}

fn for_version(member: Member, id: Int, number: Int, question: Question) -> Answer {
  versions = access.versions(member).where("policy_id = {id} and number = {number}")
  error.found(by_newest(versions, question))
}

// A draft never answers. Nor is a path guessed, since either one could be the unsafe one.
fn by_current_version(versions: sql.Rows<Versions>, question: Question) -> Answer {
  by_newest(versions, question)
    else fail error.conflict("the policy has no published version", code: "not_published")
}

data Newest is Row { key: VersionKey, matching: Matching }

fn by_newest(versions: sql.Rows<Versions>, question: Question) -> Answer? {
  Newest { key, matching } = try db.one<Newest>(
    "select policy_id, number, published_at, matching from {versions} order by number desc limit 1"
  )
  decision = content_of(versions, key).decide(question.address, question.application, matching)
  Answer {
    policy_id: key.policy_id,
    version: key.number,
    path: decision.path,
    matched: decision.matched,
  }
}

fn content_of(versions: sql.Rows<Versions>, key: VersionKey) -> Frozen<Policy> {
  if VersionCache.get(key) is some(cached) { return cached }
  content = Frozen.of(stored_versions.find(versions, key.policy_id, key.number).policy())
  VersionCache.put(key, content)
  content
}
