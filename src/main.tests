import server/scenarios { anonymous, set_peer }
import ./scenes { signed_in, with_server }

with scenarios

test "the health check says ok, even while the database can't be reached" {
  with_server(() => {
    (admin, is_down) = (signed_in("admin"), each(false, true))
    if is_down { set_peer("sql", :down) }
    expect admin.get("/api/policies").status() == if is_down { 503 } else { 200 }
    health = anonymous().get("/healthz")
    expect health.status() == 200 and health.body == "ok"
  })
}
