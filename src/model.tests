// Compares the server with a plain model, after each of a generated list of changes and restarts.
import server/scenarios { TestClient, kill, start }
import ./scenes {
  agent_of, ask, ask_about, enroll_laptop, move_laptop, publish_draft, published, revoke_laptop,
  save_draft, signed_in, with_server,
}

with scenarios

// The third starts with no version.
type PolicyId = Int where 1 <= it <= 3
type Slot = Int where 0 <= it <= 2

type Step =
  | save(PolicyId)
  | publish(PolicyId)
  | enroll(PolicyId)
  | assign(Slot, PolicyId)
  | revoke(Slot)
  | restart

type Steps = List<Step> where it.size <= 12

// Each draft has one rule, with a prefix that no other has. So an answer shows where it came from.
data ModelPolicy { draft: Text, revision: Int = 1, versions: List<Text> }
data Laptop { id: Int, agent: TestClient, policy_id: Int, is_revoked: Bool = false }
data Model { policies: List<ModelPolicy> = [], laptops: List<Laptop> = [], drafts: Int = 0 }

fn Model.new_prefix(edit self) -> Text {
  @drafts += 1
  "0.0.0.0/{@drafts}"
}

fn including(prefix: Str) -> Text {
  `{"default":"direct","rules":[{"action":"include","prefix":"` + prefix + `"}]}`
}

fn Model.take_step(edit self, admin: TestClient, step: Step) {
  match step {
    :save(id) => {
      prefix = @new_prefix()
      edit policy = @policies[id - 1]
      expect save_draft(admin, id, policy.revision, including(prefix)).status() == 200
      policy.draft = prefix
      policy.revision += 1
    }
    :publish(id) => {
      edit policy = @policies[id - 1]
      is_new = not policy.versions.has(policy.draft)
      expect publish_draft(admin, id, policy.revision).status() == if is_new { 201 } else { 409 }
      if is_new { policy.versions.push(policy.draft) }
    }
    :enroll(policy_id) => {
      reply = enroll_laptop(admin, "laptop {@laptops.size}", policy_id)
      @laptops.push(Laptop { id: reply.int_at("id"), agent: agent_of(reply), policy_id })
    }
    :assign(slot, policy_id) => {
      edit laptop = @laptops[slot % @laptops.size]
      reply = move_laptop(admin, laptop.id, policy_id)
      if laptop.is_revoked {
        expect reply.status() == 409 and reply.text_at("code") == "revoked"
      } else if @policies[policy_id - 1].versions.is_empty() {
        expect reply.status() == 409 and reply.text_at("code") == "not_published"
      } else {
        expect reply.status() == 204
        laptop.policy_id = policy_id
      }
    }
    :revoke(slot) => {
      edit laptop = @laptops[slot % @laptops.size]
      expect revoke_laptop(admin, laptop.id).status() == 204
      laptop.is_revoked = true
    }
    :restart => {
      kill()
      start([])
    }
  }
}

// Every draft's prefix covers this.
const address: Str = "0.0.0.0"

fn Model.expect_same_answers(self, admin: TestClient) {
  for at, policy in @policies {
    for earlier, prefix in policy.versions {
      reply = ask_about(admin, "policies/{at + 1}/versions/{earlier + 1}", address)
      expect reply.text_at("matched.prefix") == prefix
    }
  }

  for laptop in @laptops {
    to_agent = ask(laptop.agent, address)
    to_help_desk = ask_about(admin, "devices/{laptop.id}", address)
    if laptop.is_revoked {
      expect to_agent.status() == 401 and to_help_desk.text_at("code") == "revoked"
      continue
    }

    expect to_help_desk.body == to_agent.body
    match @policies[laptop.policy_id - 1].versions.last() {
      some(prefix) => expect to_agent.text_at("matched.prefix") == prefix
      none => expect to_agent.status() == 409 and to_agent.text_at("code") == "not_published"
    }
  }
}

fn Model.laptops_with_a_path(self) -> List<Int> {
  @laptops.filter(laptop => ask(laptop.agent, address).status() == 200).map(laptop => laptop.id)
}

fn compare_after(steps: [Step]) {
  with_server(() => {
    admin = signed_in("admin")
    var model = Model {}
    for name in ["Office", "Travel"] {
      prefix = model.new_prefix()
      id = published(admin, name, including(prefix))
      model.policies.push(ModelPolicy { draft: prefix, versions: [prefix] })
      model.take_step(admin, :enroll(PolicyId(id)))
    }

    prefix = model.new_prefix()
    expect scenes.add_policy(admin, "New", including(prefix)).status() == 201
    model.policies.push(ModelPolicy { draft: prefix, versions: [] })

    model.expect_same_answers(admin)
    for step in steps {
      before = model.laptops_with_a_path()
      model.take_step(admin, step)

      // The harm: nothing but a revocation takes a laptop's path away.
      if step is not :revoke(_) {
        expect Set.of(model.laptops_with_a_path()).has_all(Set.of(before))
      }

      model.expect_same_answers(admin)
    }
  })
}

test "every version and every laptop answers as a plain model does" (steps: Steps) {
  compare_after(steps)
}

// A quick run's few generated lists may never publish a second version.
test "the plain model agrees after each kind of step" {
  compare_after([
    :save(1),
    :publish(1),
    :publish(1),
    :enroll(1),
    :save(1),
    :revoke(0),
    :restart,
    :assign(0, 2),
    :assign(2, 2),
    :save(2),
    :publish(2),
    :publish(1),
    :enroll(3),
    :assign(0, 3),
    :assign(1, 3),
    :publish(3),
    :assign(1, 3),
    :restart,
  ])
}
