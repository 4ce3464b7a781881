// The policies that scenes send, as JSON. Use `office` if any policy will do, and `all_tunneled`
// for a second one. If a test is about particular lines, build its own Office with `office_with`.
import json

pub const office: Text = office_with([zoom_direct])
pub const all_tunneled: Text = `{"default":"tunnel","rules":[],"overrides":[]}`

// Every Office tunnels 10.0.0.0/8 but for 10.9.0.0/16, and sends the rest straight out. This one
// has these overrides, and any more rules, such as "include 2001:db8::/32".
pub fn office_with(overrides: [Text], rules: [Text] = []) -> Text {
  var all_rules: List<Text> = ["include 10.0.0.0/8", "exclude 10.9.0.0/16"]
  all_rules.extend(rules)
  `{"default":"direct","rules":`
    + as_list(all_rules, "prefix", "action")
    + `,"overrides":`
    + as_list(overrides, "application", "path")
    + "}"
}

// The fields are in the server's order, so that a reply can be compared with what was sent.
fn as_list(lines: [Text], subject_field: Str, verb_field: Str) -> Text {
  objects = lines.map(line => {
    (verb, some(subject)) = line.cut(' ') else panic("a line has two words")
    json.object().put(subject_field, subject).put(verb_field, verb).finish()
  })

  "[{objects.join(",")}]"
}

pub const zoom_direct: Text = "direct zoom.exe"
pub const teams_direct: Text = "direct teams.exe"
pub const payroll_tunneled: Text = "tunnel payroll.exe"
pub const lab_zoom_tunneled: Text = `tunnel C:\Lab\zoom.exe`

// For a test that asks a policy or reads it back. It has each action, and both families.
pub const full_office: Text = office_with(["tunnel bank"], rules: [
  "include 10.9.9.0/24",
  "include 2001:db8::/32",
  "direct 2001:db8:1::/48",
])

// For a test that compares. Beside `office`, it has something in each of a comparison's lists.
pub const edited_office: Text = office_with(["tunnel CRM.exe"], rules: [
  "include 10.9.4.0/24",
  "direct 10.8.0.0/16",
  "include 2001:db8::/32",
])

// Both its rules and its overrides clash, and the application's name has a no-break space.
pub const unpublishable: Str = `{"default":"direct","rules":[{"prefix":"10.0.0.0/8","action":"direct"},{"prefix":"10.0.0.0/8","action":"include"}],"overrides":[{"application":"my\u00a0crm","path":"tunnel"},{"application":"my\u00a0crm","path":"direct"}]}`
