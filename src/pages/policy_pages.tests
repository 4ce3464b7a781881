import server/scenarios { Reply, TestClient }
import ../policy { TrafficPath }
import ../samples {
  all_tunneled, edited_office, lab_zoom_tunneled, office, office_with, payroll_tunneled,
  teams_direct, unpublishable, zoom_direct,
}
import ../scenes {
  add_policy, ask, ask_about, draft_office, joined, publish_as_earlier_build, published, race,
  save_draft, signed_in, with_server,
}
import ./reading { action_of, field_of, lines_of, lines_under }

with scenarios

test "the policies are listed, with links to their pages and to and from the help desk" {
  with_server(() => {
    (admin, hal) = (signed_in("admin"), joined("hal", "help_desk"))
    expect lines_of(hal.get("/policies")) == ["Policies", "There are no policies yet.", "Help desk"]
    for name in ["Office", "lab"] { _ = add_policy(admin, name, all_tunneled) }
    page = hal.get("/policies")
    expect lines_of(page) == ["Policies", "lab", "Office", "Help desk"]
    expect page.body.contains("href='/policies/1'>Office<")
      and page.body.contains("href='/help-desk'")
    expect hal.get("/help-desk").body.contains(`href="/policies"`)
    expect hal.get("/policies/3").status() == 404
  })
}

test "a policy's page puts what leaves the tunnel first, and always compares the draft" {
  with_server(() => {
    _ = draft_office(signed_in("admin"), edited_office)
    expect lines_of(joined("hal", "help_desk").get("/policies/1" + each("", "?from=1&to=1"))) == [
      "Office",
      "This compares version 1 with the draft, at revision 2. The policy is followed by 2 laptops.",
      "Traffic that leaves the tunnel",
      "Addresses | Before | After",
      "10.8.0.0 to 10.8.255.255 | tunnel | direct",
      "Traffic that enters the tunnel",
      "2 overrides may bring traffic in.",
      "Addresses | Before | After",
      "2001:db8:: to 2001:db8:ffff:ffff:ffff:ffff:ffff:ffff | direct | tunnel",
      "Overrides that change",
      "Application | Before | After",
      "crm.exe | no override | tunnel",
      "zoom.exe | direct | no override",
      "Unused rules",
      "Rule that exclusions and longer prefixes cover",
      "include 10.9.4.0/24",
      "All policies",
    ]
  })
}

test "the page says when no path changes, and still shows an unused rule" {
  with_server(() => {
    admin = signed_in("admin")
    halves: List<Text> = ["include 10.0.0.0/9", "include 10.128.0.0/9"]
    _ = draft_office(admin, office_with([zoom_direct], rules: halves))
    expect admin.get("/api/policies/1/changes").body
      == `{"from":1,"to":null,"revision":2,"laptops":2,"addresses":[],"applications":[],"unused":[{"prefix":"10.0.0.0/8","action":"include"}]}`
    lines = lines_of(admin.get("/policies/1"))
    expect lines.has("No path changes.") and lines.has("include 10.0.0.0/8")

    _ = save_draft(admin, 1, 2, office_with([teams_direct]))
    expect not lines_of(admin.get("/policies/1")).has("No path changes.")
  })
}

test "before the first version, what will go straight out comes first" {
  with_server(() => {
    admin = signed_in("admin")
    _ = add_policy(
      admin,
      "New",
      `{"default":"tunnel","rules":[{"prefix":"::/0","action":"direct"}]}`,
    )
    expect lines_of(admin.get("/policies/1"))[1..10] == [
      "This shows the draft, at revision 1. There's no version to compare it with yet. The policy is followed by 0 laptops.",
      "Traffic that won't use the tunnel",
      "Addresses | Before | After",
      ":: to ffff:ffff:ffff:ffff:ffff:ffff:ffff:ffff | no answer | direct",
      "Traffic that will use the tunnel",
      "Addresses | Before | After",
      "0.0.0.0 to 255.255.255.255 | no answer | tunnel",
      "Overrides that change",
      "None.",
    ]
  })
}

const leaving: Str = "Traffic that leaves the tunnel"
const entering: Str = "Traffic that enters the tunnel"

test "the page counts the overrides that may take traffic out, in place of None" {
  with_server(() => {
    admin = signed_in("admin")
    _ = scenes.publish_overrides(admin)
    _ = save_draft(admin, 1, 1, office_with([zoom_direct, lab_zoom_tunneled, teams_direct]))
    expect lines_of(admin.get("/policies/1"))[2..5] == [
      "Traffic that leaves the tunnel",
      "2 overrides may take traffic out.",
      "Traffic that enters the tunnel",
    ]

    _ = save_draft(admin, 1, 2, office_with([payroll_tunneled, lab_zoom_tunneled]))
    page = admin.get("/policies/1")
    expect lines_under(page, leaving) == ["None."]
      and lines_of(page).has("zoom.exe | direct | no override")
  })
}

test "an override counts if it becomes direct, or if it was to the tunnel and is removed" {
  with_server(() => {
    admin = signed_in("admin")
    counted: Str = "1 override may take traffic out."
    cases: List<(Str, Str, Str)> = [
      ("", "direct", counted),
      ("tunnel", "direct", counted),
      ("tunnel", "", counted),
      ("", "tunnel", "None."),
      ("direct", "tunnel", "None."),
      ("direct", "", "None."),
    ]
    for at, (before, after, told) in cases {
      policies = [before, after].map(path => {
        if path == "" { return office_with([zoom_direct]) }
        office_with([zoom_direct, "{path} teams.exe"])
      })

      id = published(admin, "Case {at}", policies[0])
      _ = save_draft(admin, id, 1, policies[1])
      expect lines_under(admin.get("/policies/{id}"), leaving) == [told]
    }
  })
}

test "the count stands above the ranges, and is also given before the first version" {
  with_server(() => {
    admin = signed_in("admin")
    _ = add_policy(admin, "New", office_with([zoom_direct, payroll_tunneled]))
    expect lines_of(admin.get("/policies/1"))[2..6] == [
      "Traffic that won't use the tunnel",
      "1 override may take traffic out.",
      "Addresses | Before | After",
      "0.0.0.0 to 9.255.255.255 | no answer | direct",
    ]
  })
}

test "the count includes the overrides that their list leaves out" {
  with_server(() => {
    admin = signed_in("admin")
    _ = published(admin, "Office", office_with([]))
    _ = save_draft(admin, 1, 1, office_with(numbered(203, "direct app#")))
    expect lines_under(admin.get("/policies/1"), leaving) == ["203 overrides may take traffic out."]
  })
}

test "an override that's warned of comes first, and those to the tunnel are counted too" {
  with_server(() => {
    admin = signed_in("admin")
    _ = published(admin, "Office", office_with([payroll_tunneled]))
    _ = save_draft(admin, 1, 1, office_with(numbered(200, "tunnel a#")))
    page = admin.get("/policies/1")
    expect lines_under(page, leaving) == ["1 override may take traffic out."]
    expect lines_under(page, entering) == ["200 overrides may bring traffic in."]
    expect lines_under(page, "Overrides that change")[..4] == [
      "This list leaves out 1 more.",
      "Application | Before | After",
      "payroll.exe | tunnel | no override",
      "a0 | no override | tunnel",
    ]

    changes = admin.get("/api/policies/1/changes")
    expect changes.int_at("applications.size") == 201
    expect changes.text_at("applications.200.application") == "payroll.exe"

    _ = save_draft(admin, 1, 2, office_with([]))
    expect lines_under(admin.get("/policies/1"), entering) == ["None."]
  })
}

fn numbered(count: Int, template: Str) -> List<Text> {
  List.filled_by(count, n => template.replace("#", "{n}"))
}

test "each list shows its first 200, and says how many it left out" {
  with_server(() => {
    admin = signed_in("admin")
    id = published(admin, "Office", office)
    rules = numbered(200, "include 9.0.#.0/25")
      + numbered(201, "direct 10.1.#.0/25")
      + numbered(203, "include 10.9.#.0/25")
    var overrides = numbered(202, "tunnel app#")
    overrides.insert(0, zoom_direct)
    expect save_draft(admin, id, 1, office_with(overrides, rules)).status() == 200

    lines = lines_of(admin.get("/policies/1"))
    for start in ["10.1.", "9.0.", "app", "include 10.9."] {
      expect lines.count(line => line.starts_with(start)) == 200
    }

    expect lines.filter(line => line.starts_with("Traffic") or line.contains("leaves out")) == [
      "Traffic that leaves the tunnel",
      "This list leaves out 1 more.",
      "Traffic that enters the tunnel",
      "This list leaves out 2 more.",
      "This list leaves out 3 more.",
    ]
    expect admin.get("/api/policies/1/changes").int_at("addresses.size") == 401
  })
}

test "names are shown as text, and never as markup" {
  with_server(() => {
    admin = signed_in("admin")
    _ = add_policy(
      admin,
      "<i>",
      `{"default":"direct","overrides":[{"application":"<i>","path":"tunnel"}]}`,
    )
    for path in ["/policies", "/policies/1"] {
      page = admin.get(path).body
      expect page.contains("&lt;i&gt;") and not page.contains("<i>")
    }
  })
}

// ## Publishing

// Sends the page's form, and follows where it leads.
fn press_publish(member: TestClient, page: Reply) -> Reply {
  reply = member.post(action_of(page), "revision={field_of(page, "revision")}", :form)
  if reply.status() == 303 { member.get(reply.header("location")) } else { reply }
}

fn has_button(page: Reply) -> Bool { page.body.contains("<button") }

fn version_count(member: TestClient) -> Int {
  member.get("/api/policies/1/versions").int_at("items.size")
}

test "the button only publishes the revision that its page compared" {
  with_server(() => {
    (admin, ed) = (signed_in("admin"), joined("ed", "editor"))
    agent = draft_office(admin, edited_office)
    page = ed.get("/policies/1")
    expect lines_of(page).has("Publish") and has_button(admin.get("/policies/1"))
    _ = save_draft(admin, 1, 2, edited_office)

    stale = press_publish(ed, page)
    expect stale.status() == 409 and version_count(ed) == 1
    expect lines_of(stale)[1..3] == [
      "Nothing was published: the draft has changed since you saw revision 2. Check the new comparison below.",
      "This compares version 1 with the draft, at revision 3. The policy is followed by 2 laptops.",
    ]
    expect lines_of(stale).has("10.8.0.0 to 10.8.255.255 | tunnel | direct")

    expect lines_of(press_publish(ed, stale))[1] == "Version 2 has been published."
    expect ask(agent, "10.8.1.1", "ssh").text_at("path") == "direct"
    done = ed.get("/policies/1")
    expect lines_of(done).has("This draft is published, as version 2.") and not has_button(done)

    again = press_publish(ed, stale)
    expect again.status() == 409 and version_count(ed) == 2 and not has_button(again)
    expect lines_of(again)[1] == "Nothing was published: that revision is already published."
    expect not ed.get("/policies/1?published=3").contains("has been published")
  })
}

test "the help desk has no button, and neither it, a laptop nor another site can send the form" {
  with_server(() => {
    (admin, hal) = (signed_in("admin"), joined("hal", "help_desk"))
    agent = draft_office(admin, edited_office)
    page = admin.get("/policies/1")
    expect not has_button(hal.get("/policies/1"))
    refused = press_publish(hal, page)
    expect refused.status() == 403
    expect lines_of(refused)[1] == "this isn't allowed"
    expect press_publish(agent, page).status() == 401

    var browser = scenarios.anonymous().with_cookies()
    _ = browser.post("/sign-in", "email=admin@example.com&password=the+password+of+admin")
    expect browser.post_cross_site("/policies/1", "revision=2").status() == 403
    expect admin.post("/policies/2", "revision=2", :form).status() == 404
    expect version_count(admin) == 1
  })
}

test "a draft that would be refused is compared, with the reason in place of the button" {
  (draft, reason) = each(
    (unpublishable, "policy.overrides[0].application: has the unseen character U+00A0."),
    (
      unpublishable.replace(`\u00a0`, " ")[..],
      "policy.rules[0]: its prefix is also marked include.",
    ),
  )
  with_server(() => {
    admin = signed_in("admin")
    _ = draft_office(admin, edited_office)
    scenes.write_by_hand(draft)
    page = admin.get("/policies/1")
    expect lines_of(page).has("This draft would be refused: {reason}") and not has_button(page)
    expect lines_of(page).has("10.0.0.0 to 10.8.255.255 | tunnel | direct")

    forced = admin.post("/policies/1", "revision=3", :form)
    expect forced.status() == 400 and lines_of(forced)[1] == "Nothing was published: {reason}"
    expect version_count(admin) == 1
  })
}

test "a draft that can't be read isn't compared, even if an earlier build published part of it" {
  with_server(() => {
    admin = signed_in("admin")
    _ = add_policy(admin, "Office", all_tunneled)
    scenes.write_by_hand(`{"default":"direct","<i>":[]}`)
    if each(false, true) {
      publish_as_earlier_build()
      expect admin.get("/api/policies/1/changes?from=1&to=1").status() == 200
      expect ask_about(admin, "policies/1/versions/1", "::1", "ssh").text_at("path") == "direct"
    }

    expect lines_of(admin.get("/policies/1")) == [
      "Office",
      "The draft, at revision 2, can't be read, so there's nothing to compare.",
      "This draft would be refused: policy.&lt;i&gt;: line 1: the name at column 2 isn't allowed here.",
      "All policies",
    ]
  })
}

test "the page suggests the field that was meant" {
  with_server(() => {
    admin = signed_in("admin")
    _ = add_policy(admin, "Office", all_tunneled)
    scenes.write_by_hand(`{"default":"direct","overides":[]}`)
    lines = lines_of(admin.post("/policies/1", "revision=2", :form))
    expect lines.count(line => line.ends_with("Did you mean overrides?")) == 2
  })
}

test "beside a version that only matches whole names, the page shows what starts to match" {
  with_server(() => {
    admin = signed_in("admin")
    policy = office_with([zoom_direct, payroll_tunneled, lab_zoom_tunneled])
    _ = add_policy(admin, "Office", policy)
    publish_as_earlier_build()
    expect lines_of(admin.get("/policies/1"))[2..] == [
      "Traffic that leaves the tunnel",
      "1 unchanged override will start to match in any folder, which may take traffic out.",
      "Traffic that enters the tunnel",
      "1 unchanged override will start to match in any folder, which may bring traffic in.",
      "Overrides that change",
      "None.",
      "Overrides that start to match in any folder",
      "The current version only matches an application's whole name. The next will match its file name too.",
      "Application | Path",
      "zoom.exe | direct",
      "payroll.exe | tunnel",
      "Unused rules",
      "None.",
      "This draft is published, as version 1. To match file names, save it again and publish that.",
      "All policies",
    ]

    _ = save_draft(admin, 1, 1, policy)
    done = lines_of(press_publish(admin, admin.get("/policies/1")))
    expect done.has("No path changes.") and done.has("This draft is published, as version 2.")
  })
}

test "beside such a version, only an unchanged direct override with no folder adds a warning" {
  with_server(() => {
    admin = signed_in("admin")
    _ = add_policy(admin, "Folders", office_with([lab_zoom_tunneled]))
    _ = add_policy(admin, "Office", office_with([zoom_direct, payroll_tunneled]))
    publish_as_earlier_build()
    expect lines_of(admin.get("/policies/1")).has("No path changes.")

    _ = save_draft(admin, 2, 1, office_with([payroll_tunneled]))
    expect lines_under(admin.get("/policies/2"), leaving) == ["None."]
    _ = save_draft(admin, 2, 2, office_with([zoom_direct, teams_direct]))
    expect lines_under(admin.get("/policies/2"), leaving) == [
      "2 overrides may take traffic out.",
      "1 unchanged override will start to match in any folder, which may take traffic out.",
    ]
  })
}

test "while a colleague saves, a page's button publishes what that page showed, or nothing" {
  with_server(() => {
    admin = signed_in("admin")
    _ = published(admin, "Office", office)
    _ = save_draft(admin, 1, 1, edited_office)
    outcomes = race(2, i => {
      if i == 1 {
        return (false, save_draft(admin, 1, 2, all_tunneled).status())
      }

      page = admin.get("/policies/1")
      (page.contains("10.8.0.0 to 10.8.255.255"), press_publish(admin, page).status())
    })

    (saw_revision_2, status) = outcomes[0]
    expect outcomes[1].1 == 200
    if status == 200 {
      expect admin.get("/api/policies/1/versions/2").json_at("policy")
        == if saw_revision_2 { edited_office.replace("CRM", "crm") } else { all_tunneled }
    } else {
      expect status == 409 and saw_revision_2 and version_count(admin) == 1
    }
  })
}

// ## A plain model of what the page says of overrides

// Some applications whose overrides change alike. Two large groups overflow a list.
data Group {
  before: TrafficPath?,
  after: TrafficPath?,
  has_folder: Bool = false,
  is_large: Bool = false,
}

type Groups = List<Group> where it.size <= 6
type Current = no_version | whole_names | file_names
data Line { name: Text, before: TrafficPath?, after: TrafficPath?, has_folder: Bool }

// They're in byte order.
fn lines_for(groups: [Group], current: Current) -> List<Line> {
  var lines = List<Line>()
  for group in groups {
    for _ in 0..if group.is_large { 150 } else { 1 } {
      lines.push(Line {
        name: "{lines.size.zero_pad(4)}{if group.has_folder { "/app" } else { "" }}",
        before: if current == :no_version { none } else { group.before },
        after: group.after,
        has_folder: group.has_folder,
      })
    }
  }

  lines
}

fn policy_of(default: TrafficPath, lines: [Line], side: fn(Line) -> TrafficPath?) -> Text {
  overrides = lines.filter_map(
    line => side(line).map(path => "\{\"application\":\"{line.name}\",\"path\":\"{path.name}\"}")
  )
  "\{\"default\":\"{default.name}\",\"overrides\":[{overrides.join(",")}]}"
}

fn expect_counts(shown: [Text], changed: Int, widened: Int, has_ranges: Bool, effect: Str) {
  var expected = List<Text>()
  if changed > 0 {
    expected.push("{changed.with_noun("override")} may {effect}.")
  }

  if widened > 0 {
    counted = widened.with_noun("unchanged override")
    expected.push("{counted} will start to match in any folder, which may {effect}.")
  }

  if has_ranges { expected.push("Addresses | Before | After") }
  if expected.is_empty() { expected.push("None.") }
  expect shown.filter(line => not line.starts_with("0.0.0.0 to") and not line.starts_with(":: to"))
    == expected
}

fn expect_listed(shown: [Text], lines: [Line], is_warned_of: fn(Line) -> Bool) {
  in_order = lines.sorted_by(line => not is_warned_of(line)).map(line => copy line.name)
  expect shown.filter(row => row[0].is_digit()).map(row => Text(row.cut(' ').0))
    == in_order.first_items(200)
  expect shown.has("This list leaves out {lines.size - 200} more.") == (lines.size > 200)
}

fn Line.goes_out(self) -> Bool {
  (@before, @after) is (_, some(:direct)) | (some(:tunnel), none)
}

fn Line.comes_in(self) -> Bool {
  (@before, @after) is (_, some(:tunnel)) | (some(:direct), none)
}

fn compare_with_model(groups: [Group], current: Current, defaults: [TrafficPath; 2]) {
  lines = lines_for(groups, current)
  changed = lines.filter(line => line.before != line.after)
  widened = lines.filter(line => {
    current == :whole_names
      and line.before == line.after
      and line.after is not none
      and not line.has_folder
  })

  new_default: TrafficPath? = if current == :no_version or defaults[0] != defaults[1] {
    defaults[1]
  } else {
    none
  }

  with_server(() => {
    admin = signed_in("admin")
    _ = add_policy(admin, "Office", policy_of(defaults[0], lines, line => line.before))
    match current {
      :no_version => {}
      :whole_names => publish_as_earlier_build()
      :file_names => _ = scenes.publish_draft(admin, 1, 1)
    }

    _ = save_draft(admin, 1, 1, policy_of(defaults[1], lines, line => line.after))
    page = admin.get("/policies/1")
    is_same = changed.is_empty() and widened.is_empty() and new_default is none
    expect lines_of(page).has("No path changes.") == is_same
    if is_same { return }

    headings = lines_of(page).filter(line => line.starts_with("Traffic that"))
    expect_counts(
      lines_under(page, headings[0]),
      changed.count(Line.goes_out),
      widened.count(Line.goes_out),
      new_default == :direct,
      "take traffic out",
    )
    expect_counts(
      lines_under(page, headings[1]),
      changed.count(Line.comes_in),
      widened.count(Line.comes_in),
      new_default == :tunnel,
      "bring traffic in",
    )
    expect_listed(lines_under(page, "Overrides that change"), changed, Line.goes_out)
    expect_listed(
      lines_under(page, "Overrides that start to match in any folder"),
      widened,
      Line.goes_out,
    )
  })
}

test "the page counts and orders overrides as a plain model does" (
  groups: Groups,
  current: Current,
  defaults: [TrafficPath; 2],
) {
  compare_with_model(groups, current, defaults)
}

// A quick run's few generated lists may never overflow.
test "the plain model agrees on every kind of override at once" {
  paths: List<TrafficPath?> = [:tunnel, none, :direct]
  groups = paths.flat_map(after => paths.map(before => Group { before, after, is_large: true }))
  compare_with_model(groups, each(Current.all), [:direct, each(TrafficPath.all)])
}
