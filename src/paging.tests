// Lists that are one item too long for a page.
import server/scenarios { Reply, TestClient }
import ./samples { all_tunneled }
import ./scenes { add_policy, enroll_laptop, publish_draft, save_draft, signed_in, with_server }

with scenarios

// Returns this field of each item, on the first page and on the second, which has to be the last.
fn two_pages(member: TestClient, path: Str, field: Str) -> (List<Int>, List<Int>) {
  first = member.get(path)
  second = member.get("{path}?after={first.text_at("next").percent_encode()}")
  expect not second.body.contains(`"next"`)
  (column_of(first, field), column_of(second, field))
}

fn column_of(page: Reply, field: Str) -> List<Int> {
  List.filled_by(page.int_at("items.size"), at => page.int_at("items.{at}.{field}"))
}

test "the API lists policies, laptops and versions 100 at a time, and the page lists every policy" {
  with_server(() => {
    admin = signed_in("admin")
    for n in 1..=101 {
      expect add_policy(admin, "Policy {n}", all_tunneled).status() == 201
      expect enroll_laptop(admin, "Laptop {n}", 1).status() == 201
      expect publish_draft(admin, 1, n).status() == 201
      expect save_draft(admin, 1, n, all_tunneled).status() == 200
    }

    for path in ["/api/policies", "/api/devices"] {
      expect two_pages(admin, path, "id") == (List.filled_by(100, at => at + 1), [101])
    }

    expect two_pages(admin, "/api/policies/1/versions", "number")
      == (List.filled_by(100, at => 101 - at), [1])

    page = admin.get("/policies").body
    for n in 1..=101 { expect page.contains("href='/policies/{n}'>Policy {n}<") }
  })
}
