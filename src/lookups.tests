import server/scenarios { anonymous, kill, set_peer, start, wait_for }
import ./samples { all_tunneled, full_office, office }
import ./scenes {
  add_policy, agent_of, ask, ask_about, disable_member, enroll_laptop, joined, move_laptop,
  new_link, path_of, publish_draft, published, race, revoke_laptop, save_draft, signed_in,
  with_server,
}

with scenarios

test "an agent is told the path and what decided it, and a member is told the same" {
  with_server(() => {
    admin = signed_in("admin")
    agent = agent_of(enroll_laptop(admin, "ann", published(admin, "Office", full_office)))
    cases: List<(Str, Str, Str, Str)> = [
      ("10.0.0.1", "curl", "tunnel", `{"kind":"rule","prefix":"10.0.0.0/8","action":"include"}`),
      ("10.9.9.9", "curl", "direct", `{"kind":"rule","prefix":"10.9.0.0/16","action":"exclude"}`),
      ("10.9.9.9", "Bank", "tunnel", `{"kind":"override","application":"bank","path":"tunnel"}`),
      (
        "2001:db8:2::1",
        "curl",
        "tunnel",
        `{"kind":"rule","prefix":"2001:db8::/32","action":"include"}`,
      ),
      (
        "2001:db8:1::1",
        "curl",
        "direct",
        `{"kind":"rule","prefix":"2001:db8:1::/48","action":"direct"}`,
      ),
      ("::ffff:10.0.0.1", "curl", "direct", `{"kind":"default"}`),
    ]
    for (address, application, path, matched) in cases {
      reply = ask(agent, address, application)
      expect reply.text_at("path") == path and reply.json_at("matched") == matched
      for subject in ["devices/1", "policies/1/versions/1"] {
        expect ask_about(admin, subject, address, application).body == reply.body
      }
    }

    expect ask(agent, "10.0.0.0/8").status() == 400 and ask(agent, application: "").status() == 400
    expect agent.get("/api/lookup?address=10.0.0.1").status() == 400
  })
}

test "an override decides for its file name in any folder, unless another names the whole" {
  with_server(() => {
    admin = signed_in("admin")
    agent = scenes.publish_overrides(admin)
    zoom: Str = `{"kind":"override","application":"zoom.exe","path":"direct"}`
    payroll: Str = `{"kind":"override","application":"payroll.exe","path":"tunnel"}`
    lab: Str = `{"kind":"override","application":"c:\\lab\\zoom.exe","path":"tunnel"}`
    include: Str = `{"kind":"rule","prefix":"10.0.0.0/8","action":"include"}`
    longest = "a".repeat(246) + `\zoom.exe`
    cases: List<(Str, Str, Str, Str)> = [
      ("10.1.1.1", `C:\Program Files\Zoom\Zoom.EXE`, "direct", zoom),
      ("10.1.1.1", "/opt/zoom/zoom.exe", "direct", zoom),
      ("10.1.1.1", `C:\Apps/zoom.exe`, "direct", zoom),
      ("10.1.1.1", `\zoom.exe`, "direct", zoom),
      ("10.1.1.1", "zoom.exe", "direct", zoom),
      ("10.1.1.1", longest, "direct", zoom),
      ("8.8.8.8", `D:\HR\payroll.exe`, "tunnel", payroll),
      ("8.8.8.8", `c:\lab\ZOOM.exe`, "tunnel", lab),
      ("10.1.1.1", "C:/Lab/zoom.exe", "direct", zoom),
      ("10.1.1.1", `D:\Lab\zoom.exe`, "direct", zoom),
      ("10.1.1.1", `C:\Zoom\notzoom.exe`, "tunnel", include),
      ("10.1.1.1", `C:\zoom.exe\helper.exe`, "tunnel", include),
      ("10.1.1.1", `C:\Zoom\zoom.exe\`, "tunnel", include),
      ("10.1.1.1", `C:\Zoom\ zoom.exe`, "tunnel", include),
    ]
    for (address, application, path, matched) in cases {
      reply = ask(agent, address, application)
      expect reply.text_at("path") == path and reply.json_at("matched") == matched
      for subject in ["devices/1", "policies/1/versions/1", "policies/1/draft"] {
        told = ask_about(admin, subject, address, application)
        expect told.text_at("path") == path and told.json_at("matched") == matched
      }
    }

    expect longest.size == 255
    expect ask(agent, "10.1.1.1", "a{longest}").status() == 400
  })
}

test "an agent follows the newest version of its policy, and old versions answer as they did" {
  with_server(() => {
    admin = signed_in("admin")
    id = add_policy(admin, "Office", full_office).int_at("id")
    agent = agent_of(enroll_laptop(admin, "ann", id))
    travel = published(admin, "Travel", `{"default":"direct"}`)
    expect ask(agent).text_at("code") == "not_published"

    _ = publish_draft(admin, id, 1)
    first = ask(agent, "10.9.9.9").body
    _ = save_draft(admin, id, 1, all_tunneled)
    expect ask(agent, "10.9.9.9").body == first
    _ = publish_draft(admin, id, 2)
    expect ask(agent, "10.9.9.9").body
      == `{"policy_id":1,"version":2,"path":"tunnel","matched":{"kind":"default"}}`

    expect ask_about(admin, "policies/{id}/versions/1", "10.9.9.9").body == first
    kill()
    start([])
    expect ask_about(admin, "policies/{id}/versions/1", "10.9.9.9").body == first
    expect ask(agent).int_at("version") == 2
    expect ask_about(admin, "policies/{id}/versions/3", "10.9.9.9").status() == 404

    _ = move_laptop(admin, 1, travel)
    expect ask(agent).body
      == `{"policy_id":2,"version":1,"path":"direct","matched":{"kind":"default"}}`
  })
}

test "a laptop that's reassigned while it asks gets one policy's answer or the other's" {
  with_server(() => {
    admin = signed_in("admin")
    agent = agent_of(enroll_laptop(admin, "ann", published(admin, "Home", `{"default":"direct"}`)))
    _ = published(admin, "Travel", all_tunneled)
    replies = race(4, i => {
      if i == 0 { expect move_laptop(admin, 1, policy_id: 2).status() == 204 }

      ask(agent)
    })

    expect replies[0].int_at("policy_id") == 2
    for reply in replies {
      expect reply.text_at("path")
        == if reply.int_at("policy_id") == 1 { "direct" } else { "tunnel" }
    }
  })
}

test "revoking a laptop cuts off that one alone, while all of them keep asking" {
  with_server(() => {
    admin = signed_in("admin")
    id = published(admin, "Office", office)
    agents = ["ann", "bo", "cy"].map(name => agent_of(enroll_laptop(admin, name, id)))
    statuses = race(3, i => {
      if i == 1 { expect revoke_laptop(admin, 2).status() == 204 }

      ask(agents[i]).status()
    })

    expect statuses == [200, 401, 200]
    expect ask_about(admin, "devices/2", "::1").text_at("code") == "revoked"
    replacement = agent_of(enroll_laptop(admin, "bo", id))
    expect ask(replacement).status() == 200
    expect agents.map(agent => ask(agent).status()) == [200, 401, 200]
  })
}

test "a laptop that's revoked twice while it's reassigned and asks for the first time stays cut off" {
  with_server(() => {
    admin = signed_in("admin")
    agent = agent_of(enroll_laptop(admin, "ann", published(admin, "Office", office)))
    _ = published(admin, "Travel", all_tunneled)

    // A key's first use writes to its row, which the revocations delete.
    statuses = race(4, i => match i {
      0 => ask(agent).status()
      1 => move_laptop(admin, 1, policy_id: 2).status()
      else => revoke_laptop(admin, 1).status()
    })

    expect statuses[0] is 200 | 401 and statuses[2] == 204 and statuses[3] == 204
    policy_id = admin.get("/api/devices").int_at("items.0.policy_id")
    expect statuses[1] == if policy_id == 2 { 204 } else { 409 }
    expect ask(agent).status() == 401
    expect ask_about(admin, "devices/1", "::1").text_at("code") == "revoked"
  })
}

test "whatever fails during a revocation, the laptop and the help desk are told the same" {
  with_server(() => {
    admin = signed_in("admin")
    id = published(admin, "Office", office)
    (lost, kept) =
      (agent_of(enroll_laptop(admin, "lost", id)), agent_of(enroll_laptop(admin, "kept", id)))
    reply = simulate(() => revoke_laptop(admin, 1))

    wait_for(1m, () => ask(kept).end is :status(200))
    told = ask_about(admin, "devices/1", "::1").status()
    expect (told, ask(lost).status()) is (200, 200) | (409, 401)
    if reply.end is :status(204) { expect told == 409 }
    expect revoke_laptop(admin, 1).status() == 204 and ask(lost).status() == 401
  })
}

test "a laptop keeps working after the editor who enrolled it resets their password, or leaves" {
  with_server(() => {
    ed = joined("ed", "editor")
    agent = agent_of(enroll_laptop(ed, "ann", published(ed, "Office", office)))
    code = new_link("ed")
    expect scenes.use_code(code, "a new password").status() == 204 and ask(agent).status() == 200
    expect disable_member(signed_in("admin"), path_of("ed")).status() == 204
    expect ask(agent).status() == 200
  })
}

test "only a laptop's key gets an agent's answer, and it gets nothing else" {
  with_server(() => {
    admin = signed_in("admin")
    agent = agent_of(enroll_laptop(admin, "ann", published(admin, "Office", office)))
    forged = anonymous().with_header("authorization", "Bearer device_{"a".repeat(32)}")
    for client in [admin, forged, anonymous()] { expect ask(client).status() == 401 }
    expect agent.get("/api/policies/1/versions/1").status() == 401
    expect revoke_laptop(agent, 1).status() == 401
  })
}

test "while the database is down, an agent is told to try later, and not that it's revoked" {
  with_server(() => {
    admin = signed_in("admin")
    agent = agent_of(enroll_laptop(admin, "ann", published(admin, "Office", office)))
    expect ask(agent).status() == 200
    set_peer("sql", :down)
    expect ask(agent).status() == 503
    set_peer("sql", :ok)
    expect scenarios.becomes_true(30s, () => ask(agent).status() == 200)
  })
}
