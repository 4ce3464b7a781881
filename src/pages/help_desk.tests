import server/scenarios { anonymous }
import ../samples { full_office, office }
import ../scenes {
  add_policy, ask_help_desk, disable_member, enroll_laptop, joined, path_of, published,
  revoke_laptop, signed_in, with_server,
}
import ./reading { field_of }

with scenarios

test "the help desk is shown the path, the rule that matched and the version" {
  with_server(() => {
    (admin, hal) = (signed_in("admin"), joined("hal", "help_desk"))
    _ = enroll_laptop(admin, "ann", published(admin, "Office", full_office))
    cases: List<(Str, Str, Str, Str)> = [
      ("+10.0.0.1+", "curl", "Through the tunnel", "<code>include 10.0.0.0/8</code>"),
      ("10.9.9.9", "curl", "Straight out", "<code>exclude 10.9.0.0/16</code>"),
      ("2001:db8:1::1", "curl", "Straight out", "<code>direct 2001:db8:1::/48</code>"),
      ("10.9.9.9", "BANK", "Through the tunnel", "override for <code>bank</code>"),
      ("8.8.8.8", "curl", "Straight out", "No rule matched"),
    ]
    for (address, application, verdict, reason) in cases {
      page = ask_help_desk(hal, "Ann", address, application).body
      expect page.contains(verdict) and page.contains(reason) and page.contains("Office, version 1")
    }
  })
}

test "for an application with its folder, the page names the override for its file name" {
  with_server(() => {
    admin = signed_in("admin")
    _ = scenes.publish_overrides(admin)
    page = ask_help_desk(admin, "ann", "8.8.8.8", `D:\HR\payroll.exe`)
    expect page.body.contains("Through the tunnel")
    expect page.body.contains("The override for <code>payroll.exe</code> matched.")
    expect field_of(page, "application") == `D:\HR\payroll.exe`
  })
}

test "the top of the site leads a member to the help desk, and a stranger to sign in" {
  with_server(() => {
    (to_member, to_stranger) = (signed_in("admin").get("/"), anonymous().get("/"))
    expect to_member.status() == 303 and to_member.header("location") == "/help-desk"
    expect to_stranger.status() == 303 and to_stranger.header("location") == "/sign-in"
  })
}

test "a stranger is sent to sign in, and then reaches the form" {
  with_server(() => {
    var browser = anonymous().with_cookies()
    _ = browser.get("/help-desk?laptop=ann&address=10.0.0.1&application=curl")
    expect browser.path
      == "/sign-in?next=%2Fhelp-desk%3Flaptop%3Dann%26address%3D10.0.0.1%26application%3Dcurl"
    page = browser.post("/sign-in", "email=admin@example.com&password=the+password+of+admin")
    expect browser.path == "/help-desk"
      and page.status() == 200
      and not page.body.contains("role='alert'")
  })
}

test "a laptop's key and a colleague who has left get no answer from the page" {
  with_server(() => {
    (admin, hal) = (signed_in("admin"), joined("hal", "help_desk"))
    agent = scenes.agent_of(enroll_laptop(admin, "ann", published(admin, "Office", office)))
    expect ask_help_desk(hal, "ann").status() == 200
    expect disable_member(admin, path_of("hal")).status() == 204

    for outsider in [agent, hal, anonymous()] {
      for laptop in ["ann", "nobody"] {
        reply = ask_help_desk(outsider, laptop)
        link = "/help-desk?laptop={laptop}&address=10.0.0.1&application=curl"
        expect reply.status() == 303
        expect reply.header("location") == "/sign-in?next={link.percent_encode()}"
        expect not reply.contains("Office")
      }
    }
  })
}

test "the page says why there's no answer, and keeps what was typed" {
  with_server(() => {
    admin = signed_in("admin")
    id = published(admin, "Office", office)
    _ = enroll_laptop(admin, "lost", id)
    _ = enroll_laptop(admin, "new", add_policy(admin, "Draft", office).int_at("id"))
    _ = revoke_laptop(admin, 1)

    mistyped = ask_help_desk(admin, "lost", "10.0.0")
    expect mistyped.status() == 400 and mistyped.body.contains(`value="10.0.0"`)
    expect ask_help_desk(admin, "lost", application: "").status() == 400
    expect ask_help_desk(admin, "nobody").status() == 404
    expect ask_help_desk(admin, "\u{0}").status() == 404
    expect ask_help_desk(admin, "new").contains("no published version")
    expect ask_help_desk(admin, "lost").contains("was revoked")
    _ = enroll_laptop(admin, "lost", id)
    expect ask_help_desk(admin, "lost").contains("Through the tunnel")
  })
}

const field_names: [Str; 3] = ["laptop", "address", "application"]

test "a link from a support case fills in the form, and a whole one is still checked" {
  with_server(() => {
    admin = signed_in("admin")
    partial = admin.get("/help-desk?laptop=ann&application=ssh")
    expect partial.status() == 200
    expect field_names.map(name => field_of(partial, name)) == ["ann", "", "ssh"]
    expect not partial.body.contains("role='alert'") and not partial.body.contains("role='status'")

    whole = ask_help_desk(admin, "ann", "nonsense", "ssh")
    expect whole.status() == 400
    expect field_names.map(name => field_of(whole, name)) == ["ann", "nonsense", "ssh"]
  })
}

type Field = left_out | empty | right | wrong

fn Field.value(self, right: Str) -> Text {
  match self {
    :left_out | :empty => ""
    :right => right
    :wrong => "x".repeat(256)
  }
}

test "the form keeps whatever a link gives, and only all three fields get an answer or an error" {
  fields = [each(Field.all), each(Field.all), each(Field.all)]
  values = [fields[0].value("ann"), fields[1].value("10.0.0.1"), fields[2].value("ssh")]
  var link = "/help-desk?case=7"
  for at, name in field_names {
    if fields[at] != :left_out { link.add("&{name}={values[at]}") }
  }

  with_server(() => {
    admin = signed_in("admin")
    _ = enroll_laptop(admin, "ann", published(admin, "Office", office))
    page = admin.get(link)
    has_answer = fields.all(field => field == :right)
    has_error = not has_answer and not fields.has(:left_out)
    expect field_names.map(name => field_of(page, name)) == values
    expect page.body.contains("role='status'") == has_answer
    expect page.body.contains("role='alert'") == has_error
    expect (page.status() == 200) == not has_error
  })
}

test "names are shown as text, and never as markup" {
  with_server(() => {
    admin = signed_in("admin")
    policy = `{"default":"direct","overrides":[{"application":"<i>","path":"tunnel"}]}`
    _ = enroll_laptop(admin, "<i>", published(admin, "<i>", policy))
    page = ask_help_desk(admin, "<i>", application: "<i>").body
    expect page.contains("<code>&lt;i&gt;</code>") and not page.contains("<i>")
    expect not admin.get("/help-desk?laptop=%22%3E%3Ci%3E").body.contains("<i>")
  })
}
