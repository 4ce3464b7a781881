#!/usr/bin/env python3
"""Races requests through two copies of the built server, on real threads and one real database."""
import concurrent.futures
import pathlib
import re
import threading
import time

from portal import PASSWORD, PORTS, ask, call, enroll, send, sign_in, two_servers

RACERS = 4
QUESTION = "lookup?address=10.0.0.1&application=curl"


def race(request):
    """Sends request(i) for each racer at the same moment, half to each server. Returns the statuses."""
    barrier = threading.Barrier(RACERS)

    def run(i):
        barrier.wait()
        return send(PORTS[i % 2], *request(i))[0].status

    with concurrent.futures.ThreadPoolExecutor(RACERS) as pool:
        return list(pool.map(run, range(RACERS)))


def policy_by(racer, revision):
    return {"default": "direct", "rules": [], "overrides": [{"application": f"{racer}-{revision}", "path": "tunnel"}]}


def race_on_a_draft(admin):
    """Two editors save over each revision, while two publish it."""
    draft, versions = policy_by(0, 0), 0
    call(PORTS[0], "POST", "/api/policies", admin, {"name": "Office", "policy": draft}, 201)
    for revision in range(1, 201):
        statuses = race(
            lambda i: ("PUT", "/api/policies/1/draft", admin, {"revision": revision, "policy": policy_by(i, revision)})
            if i < 2
            else ("POST", "/api/policies/1/versions", admin, {"revision": revision})
        )
        assert sorted(statuses[:2]) == [200, 409] and sorted(statuses[2:]) in ([201, 409], [409, 409]), statuses
        if 201 in statuses:
            versions += 1
            assert call(PORTS[1], "GET", f"/api/policies/1/versions/{versions}", admin)[1]["policy"] == draft
        call(PORTS[1], "GET", f"/api/policies/1/versions/{versions + 1}", admin, status=404)
        draft = policy_by(statuses.index(200), revision)
        assert call(PORTS[1], "GET", "/api/policies/1/draft", admin)[1] == {"revision": revision + 1, "policy": draft}
    call(PORTS[0], "POST", "/api/policies/1/versions", admin, {"revision": 201}, 201)


def race_on_a_revocation(admin):
    """Two editors revoke each laptop, while it and another ask."""
    kept = enroll(PORTS[0], admin, "kept")
    for device_id in range(2, 32):
        lost = enroll(PORTS[0], admin, "lost")
        revoke = ("POST", f"/api/devices/{device_id}/revoke", admin)
        requests = [revoke, revoke, ("GET", f"/api/{QUESTION}", kept), ("GET", f"/api/{QUESTION}", lost)]
        statuses = race(lambda i: requests[i])
        assert statuses in ([204, 204, 200, 200], [204, 204, 200, 401]), statuses
        for port in PORTS:
            ask(port, lost, status=401)
            ask(port, admin, subject=f"/api/devices/{device_id}", status=409)


def race_on_a_name(admin):
    """Two editors add a policy and two enroll a laptop, under spellings that no unique index takes for one."""
    for n in range(30):
        names = [f"J\u030c{n}", f"j\u030c{n}"]
        requests = [("POST", "/api/policies", admin, {"name": name, "policy": policy_by(0, 0)}) for name in names]
        requests += [("POST", "/api/devices", admin, {"name": name, "policy_id": 1, "password": PASSWORD}) for name in names]
        statuses = race(lambda i: requests[i])
        assert sorted(statuses[:2]) == sorted(statuses[2:]) == [201, 409], statuses


def mailed_codes():
    logs = "".join(pathlib.Path(f"{port}.log").read_text() for port in PORTS)
    return set(re.findall(r'/choose-password#(\w+)"', logs))


def invite(admin, email, role):
    """Returns the invited member's id, and the code that they're mailed."""
    earlier = mailed_codes()
    member = call(PORTS[0], "POST", "/api/members", admin, {"email": email, "role": role}, 201)[1]
    for _ in range(600):
        if new := mailed_codes() - earlier:
            [code] = new
            return member["id"], code
        time.sleep(0.1)
    raise TimeoutError("the invitation wasn't mailed")


def race_on_a_link(admin):
    """Four people use each invitation."""
    for n in range(20):
        email = f"colleague{n}@example.com"
        _, code = invite(admin, email, "help_desk")
        statuses = race(lambda i: ("POST", "/api/password", {}, {"code": code, "password": f"password of racer {i}"}))
        assert sorted(statuses) == [204, 403, 403, 403], statuses
        winner = {"email": email, "password": f"password of racer {statuses.index(204)}"}
        call(PORTS[1], "POST", "/api/session", {}, winner)


def race_on_a_withdrawal(admin):
    """An ordinary admin withdraws each invitation to an admin, a little later each time, as its link is used."""
    _, code = invite(admin, "bea@example.com", "admin")
    call(PORTS[0], "POST", "/api/password", {}, {"code": code, "password": PASSWORD}, 204)
    bea = sign_in(PORTS[0], "bea@example.com")
    for n in range(20):
        member_id, code = invite(bea, f"admin{n}@example.com", "admin")
        with concurrent.futures.ThreadPoolExecutor(1) as pool:
            link = pool.submit(send, PORTS[1], "POST", "/api/password", {}, {"code": code, "password": PASSWORD})
            time.sleep(n * 0.003)
            withdrawal = send(PORTS[0], "POST", f"/api/members/{member_id}/disable", bea)
        statuses = [withdrawal[0].status, link.result()[0].status]
        assert sorted(statuses) == [204, 403], statuses


def race_to_take_over():
    """The servers start with different new addresses, and just one of those then outranks the other."""
    for n in range(10):
        emails = [f"first{n}.{i}@example.com" for i in range(2)]
        with two_servers(emails):
            admins = [sign_in(PORTS[0], email) for email in emails]
            ids = {member["email"]: member["id"] for member in call(PORTS[0], "GET", "/api/members", admins[0])[1]["items"]}
            paths = [f"/api/members/{ids[email]}/role" for email in reversed(emails)]
            statuses = [send(PORTS[0], "PUT", path, admin, {"role": "admin"})[0].status for path, admin in zip(paths, admins)]
            assert sorted(statuses) == [204, 403], statuses


with two_servers():
    admin = sign_in(PORTS[0])
    race_on_a_draft(admin)
    race_on_a_revocation(admin)
    race_on_a_name(admin)
    race_on_a_link(admin)
    race_on_a_withdrawal(admin)
race_to_take_over()
