import server/scenarios { TestClient }
import ./scenes {
  agent_of, draft_office, enroll_laptop, joined, office_revision_2, signed_in, with_server,
  write_by_hand,
}

with scenarios

test "a draft answers any member as a version does, while laptops still get the version" {
  with_server(() => {
    (admin, hal) = (signed_in("admin"), joined("hal", "help_desk"))
    agent = draft_office(admin, office_revision_2)
    question = "lookup?address=10.8.1.1&application=ssh"
    expect hal.get("/api/policies/1/draft/{question}").body
      == `{"policy_id":1,"revision":2,"path":"direct","matched":{"kind":"rule","prefix":"10.8.0.0/16","action":"direct"}}`
    expect hal.get("/api/policies/1/draft/lookup?address=::1&application=Crm.exe")
        .json_at("matched")
      == `{"kind":"override","application":"crm.exe","path":"tunnel"}`

    expect agent.get("/api/{question}").body
      == `{"policy_id":1,"version":1,"path":"tunnel","matched":{"kind":"rule","prefix":"10.0.0.0/8","action":"include"}}`
    expect agent.get("/api/policies/1/draft/{question}").status() == 401
    expect hal.get("/api/policies/2/draft/{question}").status() == 404
    expect hal.get("/api/policies/1/draft/lookup?address=10.8&application=ssh").status() == 400
    expect hal.get("/api/policies/1/draft/lookup?address=10.8.1.1").status() == 400
  })
}

test "a draft that couldn't be published can be asked, and the first of two clashing lines decides" {
  with_server(() => {
    admin = signed_in("admin")
    _ = draft_office(admin, office_revision_2)
    write_by_hand(scenes.unpublishable)
    lookup = "/api/policies/1/draft/lookup?address=10.0.0.1"
    expect admin.get("{lookup}&application=ssh").text_at("path") == "direct"
    expect admin.get("{lookup}&application=my%C2%A0crm").text_at("path") == "tunnel"
  })
}

test "a draft is asked just when it can be read" {
  with_server(() => {
    admin = signed_in("admin")
    _ = draft_office(admin, office_revision_2)
    for draft in [`{}`, `{"default":"direct"}`, `{"default":"direct","note":"by hand"}`] {
      write_by_hand(draft)
      expect admin.get("/api/policies/1/draft/lookup?address=::1&application=ssh").status()
        == admin.get("/api/policies/1/draft").status()
    }
  })
}
