// Shows members what a draft would do before it's published. Nothing here is cached, so it can't
// push a laptop's policy out of memory. Policies are parsed inside `compute`, so that laptops'
// lookups don't wait for that.
import error
import json { Json }
import sql { Row }
import server/db
import server/http { Request }
import server/verbs { Verbs }
import ./access { Member }
import ./lookups { Question }
import ./policy { Matched, Policy, TrafficPath }

pub fn add_routes(edit router: http.Router<Text>) {
  router.read("GET /api/policies/:id/draft/lookup", ask_draft)
}

data Draft is Row { revision: Int, content: Text }
data DraftAnswer is Json { policy_id: Int, revision: Int, path: TrafficPath, matched: Matched }

fn ask_draft(member: Member, request: Request, id: Int, question: Question) -> DraftAnswer {
  draft = error.found(
    db.one<Draft>(
      "select revision, draft::text as content from {access.policies(member)} where id = {id}"
    )
  )
  decision =
    request.compute(() => parse(draft.content).decide(question.address, question.application))
  DraftAnswer {
    policy_id: id,
    revision: draft.revision,
    path: decision.path,
    matched: decision.matched,
  }
}

// Like a json.AsText column, which is what lookups read, this skips fields that it doesn't know.
fn parse(stored: Str) -> Policy {
  json.decode<Policy>(stored) catch e { fail error.other("a stored policy is damaged: {e}") }
}
