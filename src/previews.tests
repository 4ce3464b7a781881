import server/scenarios { TestClient }
import ./samples {
  all_tunneled, edited_office, lab_zoom_tunneled, office, office_with, teams_direct, unpublishable,
  zoom_direct,
}
import ./scenes {
  add_policy, ask, ask_about, draft_office, enroll_laptop, joined, publish_draft, race, save_draft,
  signed_in, with_server, write_by_hand,
}

with scenarios

test "a draft answers any member as a version does, while laptops still get the version" {
  with_server(() => {
    (admin, hal) = (signed_in("admin"), joined("hal", "help_desk"))
    agent = draft_office(admin, edited_office)
    (address, application) = ("10.8.1.1", "ssh")
    expect ask_about(hal, "policies/1/draft", address, application).body
      == `{"policy_id":1,"revision":2,"path":"direct","matched":{"kind":"rule","prefix":"10.8.0.0/16","action":"direct"}}`
    expect ask_about(hal, "policies/1/draft", "::1", "Crm.exe").json_at("matched")
      == `{"kind":"override","application":"crm.exe","path":"tunnel"}`

    expect ask(agent, address, application).body
      == `{"policy_id":1,"version":1,"path":"tunnel","matched":{"kind":"rule","prefix":"10.0.0.0/8","action":"include"}}`
    expect ask_about(agent, "policies/1/draft", address, application).status() == 401
    expect ask_about(hal, "policies/2/draft", address, application).status() == 404
    expect ask_about(hal, "policies/1/draft", "10.8", "ssh").status() == 400
    expect hal.get("/api/policies/1/draft/lookup?address=10.8.1.1").status() == 400
  })
}

test "a draft matches an application that's sent with its folder" {
  with_server(() => {
    admin = signed_in("admin")
    _ = draft_office(admin, edited_office)
    expect ask_about(admin, "policies/1/draft", "::1", `C:\Apps\Crm.exe`).json_at("matched")
      == `{"kind":"override","application":"crm.exe","path":"tunnel"}`
  })
}

test "a draft's new override matches in any folder, and a laptop doesn't get it" {
  with_server(() => {
    admin = signed_in("admin")
    agent = scenes.publish_overrides(admin)
    draft = office_with([zoom_direct, lab_zoom_tunneled, teams_direct])
    _ = save_draft(admin, 1, 1, draft)
    (address, application) = ("10.1.1.1", `C:\Apps\Teams.exe`)
    expect ask_about(admin, "policies/1/draft", address, application).body
      == `{"policy_id":1,"revision":2,"path":"direct","matched":{"kind":"override","application":"teams.exe","path":"direct"}}`
    expect ask(agent, address, application).body
      == `{"policy_id":1,"version":1,"path":"tunnel","matched":{"kind":"rule","prefix":"10.0.0.0/8","action":"include"}}`

    changes = admin.get("/api/policies/1/changes")
    expect changes.json_at("addresses") == "[]"
    expect changes.json_at("applications")
      == `[{"application":"payroll.exe","before":"tunnel","after":null},`
        + `{"application":"teams.exe","before":null,"after":"direct"}]`
  })
}

test "a draft that couldn't be published can be asked, and the first of two clashing lines decides" {
  with_server(() => {
    admin = signed_in("admin")
    _ = draft_office(admin, edited_office)
    write_by_hand(unpublishable)
    expect ask_about(admin, "policies/1/draft", application: "ssh").text_at("path") == "direct"
    expect ask_about(admin, "policies/1/draft", application: "my\u{a0}crm").text_at("path")
      == "tunnel"
  })
}

test "a draft is asked just when it can be read" {
  with_server(() => {
    admin = signed_in("admin")
    _ = draft_office(admin, edited_office)
    for draft in [`{}`, `{"default":"direct"}`, `{"default":"direct","note":"by hand"}`] {
      write_by_hand(draft)
      expect ask_about(admin, "policies/1/draft", "::1", "ssh").status()
        == admin.get("/api/policies/1/draft").status()
    }
  })
}

test "any member can compare the draft with the current version, and a laptop's key can't" {
  with_server(() => {
    (admin, hal) = (signed_in("admin"), joined("hal", "help_desk"))
    agent = draft_office(admin, edited_office)
    _ = enroll_laptop(admin, "elsewhere", scenes.published(admin, "Lab", all_tunneled))
    expect hal.get("/api/policies/1/changes").body
      == `{"from":1,"to":null,"revision":2,"laptops":2,"addresses":[`
        + `{"first":"10.8.0.0","last":"10.8.255.255","before":"tunnel","after":"direct"},`
        + `{"first":"2001:db8::","last":"2001:db8:ffff:ffff:ffff:ffff:ffff:ffff","before":"direct","after":"tunnel"}],`
        + `"applications":[{"application":"crm.exe","before":null,"after":"tunnel"},`
        + `{"application":"zoom.exe","before":"direct","after":null}],`
        + `"unused":[{"prefix":"10.9.4.0/24","action":"include"}]}`
    expect agent.get("/api/policies/1/changes").status() == 401
  })
}

test "with nothing published, every address is compared with null" {
  with_server(() => {
    admin = signed_in("admin")
    policy = `{"default":"tunnel","rules":[{"prefix":"192.168.0.0/16","action":"exclude"}]}`
    _ = add_policy(admin, "New", policy)
    expect admin.get("/api/policies/1/changes").body
      == `{"from":null,"to":null,"revision":1,"laptops":0,"addresses":[`
        + `{"first":"0.0.0.0","last":"192.167.255.255","before":null,"after":"tunnel"},`
        + `{"first":"192.168.0.0","last":"192.168.255.255","before":null,"after":"direct"},`
        + `{"first":"192.169.0.0","last":"255.255.255.255","before":null,"after":"tunnel"},`
        + `{"first":"::","last":"ffff:ffff:ffff:ffff:ffff:ffff:ffff:ffff","before":null,"after":"tunnel"}],`
        + `"applications":[],"unused":[]}`
  })
}

test "a missing policy or version gets 404, and what isn't a number gets 400" {
  with_server(() => {
    admin = signed_in("admin")
    _ = add_policy(admin, "New", all_tunneled)
    _ = scenes.published(admin, "Other", all_tunneled)
    expect admin.get("/api/policies/3/changes").status() == 404
    for side in ["from", "to"] {
      for (value, status) in [("1", 404), ("0", 404), ("-1", 404), ("x", 400), ("", 400)] {
        expect admin.get("/api/policies/1/changes?{side}={value}").status() == status
      }
    }
  })
}

test "any two versions can be compared, in either order" {
  with_server(() => {
    admin = signed_in("admin")
    _ = draft_office(admin, edited_office)
    forward = admin.get("/api/policies/1/changes").body
    _ = publish_draft(admin, 1, 2)
    backward = `{"from":2,"to":1,"revision":null,"laptops":2,"addresses":[`
      + `{"first":"10.8.0.0","last":"10.8.255.255","before":"direct","after":"tunnel"},`
      + `{"first":"2001:db8::","last":"2001:db8:ffff:ffff:ffff:ffff:ffff:ffff","before":"tunnel","after":"direct"}],`
      + `"applications":[{"application":"crm.exe","before":"tunnel","after":null},`
      + `{"application":"zoom.exe","before":null,"after":"direct"}],"unused":[]}`
    expect admin.get("/api/policies/1/changes?from=2&to=1").body == backward
    expect admin.get("/api/policies/1/changes?to=1").body == backward
    expect admin.get("/api/policies/1/changes?from=1").body == forward
    expect admin.get("/api/policies/1/changes").body
      == `{"from":2,"to":null,"revision":2,"laptops":2,"addresses":[],"applications":[],"unused":[{"prefix":"10.9.4.0/24","action":"include"}]}`
  })
}

test "a draft that couldn't be published is compared as it answers" {
  with_server(() => {
    admin = signed_in("admin")
    _ = draft_office(admin, edited_office)
    write_by_hand(unpublishable)
    changes = admin.get("/api/policies/1/changes")
    expect changes.json_at("addresses")
      == `[{"first":"10.0.0.0","last":"10.8.255.255","before":"tunnel","after":"direct"},`
        + `{"first":"10.10.0.0","last":"10.255.255.255","before":"tunnel","after":"direct"}]`
    expect changes.text_at("applications.0.application") == "my\u{a0}crm"
    expect changes.text_at("applications.0.after") == "tunnel"
  })
}

test "a comparison describes one moment, while a colleague saves and publishes" {
  with_server(() => {
    admin = signed_in("admin")
    _ = scenes.published(admin, "Office", office)
    unchanged = `"laptops":0,"addresses":[],"applications":[],"unused":[]}`
    replies = race(2, i => {
      if i == 0 { return admin.get("/api/policies/1/changes").body }
      _ = save_draft(admin, 1, 1, all_tunneled)
      publish_draft(admin, 1, 2).body
    })

    expect replies[1] == `{"number":2}`
    expect [
      `{"from":1,"to":null,"revision":1,` + unchanged,
      admin.get("/api/policies/1/changes?from=1").body,
      `{"from":2,"to":null,"revision":2,` + unchanged,
    ].has(replies[0])
  })
}
