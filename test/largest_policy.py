#!/usr/bin/env python3
"""Runs two copies of the built server on one database. Publishes the largest policy that fits in a
request through one, and checks the other's answers against Python's ipaddress module. Then restarts
both, and asks that version again."""
import concurrent.futures
import ipaddress
import random
import time

from portal import MAX_BODY, ask, call, compact, enroll, sign_in, two_servers

rng = random.Random(1)


def random_address():
    """Picks from two ranges that start with the same bits, and are small enough to nest prefixes."""
    if rng.random() < 0.7:
        return ipaddress.IPv4Address(10 << 24 | rng.getrandbits(22))
    return ipaddress.IPv6Address(10 << 120 | rng.getrandbits(8) << 60 | rng.getrandbits(14))


def largest_policy():
    """Returns the policy, and each of its networks' actions."""
    overrides = [{"application": f"app{n}", "path": rng.choice(["tunnel", "direct"])} for n in range(500)]
    policy = {"default": "tunnel", "rules": [], "overrides": overrides}
    actions = {}
    size = len(compact(policy))
    while size < MAX_BODY - 200:
        address = random_address()
        action = rng.choices(["include", "direct", "exclude"], [10, 10, 1])[0]
        written = f"{address}/{address.max_prefixlen - rng.randint(0, 9)}"
        network = ipaddress.ip_network(written, strict=False)
        if network not in actions:
            actions[network] = action
            policy["rules"].append({"prefix": written, "action": action})
            size += len(compact(policy["rules"][-1])) + 1
    return policy, actions


def expected_answer(policy, actions, address, application):
    for override in policy["overrides"]:
        if override["application"] == application:
            return override["path"], {"kind": "override"} | override
    longest_first = [ipaddress.ip_network((address, n), strict=False) for n in range(address.max_prefixlen, -1, -1)]
    for wanted in [["exclude"], ["include", "direct"]]:
        for network in longest_first:
            action = actions.get(network)
            if action in wanted:
                path = "tunnel" if action == "include" else "direct"
                return path, {"kind": "rule", "prefix": str(network), "action": action}
    return policy["default"], {"kind": "default"}


with two_servers() as (writer, reader):
    admin = sign_in(writer)

    policy, actions = largest_policy()
    call(writer, "POST", "/api/policies", admin, {"name": "Large", "policy": policy}, 201)
    call(writer, "PUT", "/api/policies/1/draft", admin, {"revision": 1, "policy": policy})
    too_large = policy | {"rules": policy["rules"] + policy["rules"][:10]}
    call(writer, "PUT", "/api/policies/1/draft", admin, {"revision": 2, "policy": too_large}, 413)
    call(writer, "POST", "/api/policies/1/versions", admin, {"revision": 2}, 201)
    for path in ["/api/policies/1/draft", "/api/policies/1/versions/1"]:
        stored = call(reader, "GET", path, admin)[1]["policy"]["rules"]
        assert stored == [{"prefix": str(network), "action": action} for network, action in actions.items()]

    kept, lost = enroll(writer, admin, "kept"), enroll(writer, admin, "lost")
    questions = [(random_address(), f"app{rng.randrange(5000)}") for _ in range(400)]
    began = time.monotonic()
    with concurrent.futures.ThreadPoolExecutor(8) as pool:
        answers = list(pool.map(lambda question: ask(reader, kept, *question), questions))
    print(f"{len(questions)} lookups in {len(actions)} rules took {time.monotonic() - began:.2f} s")
    for question, answer in zip(questions, answers):
        assert (answer["path"], answer["matched"]) == expected_answer(policy, actions, *question), (question, answer)
    deciders = {answer["matched"].get("action", answer["matched"]["kind"]) for answer in answers}
    assert deciders == {"override", "exclude", "include", "direct", "default"}, deciders
    assert "Large, version 1" in call(reader, "GET", "/help-desk?laptop=kept&address=10.0.0.1&application=curl", admin)[1]

    # What's done through one copy holds on the other from the next request.
    assert ask(reader, lost)["version"] == 1
    call(writer, "POST", "/api/devices/2/revoke", admin, status=204)
    ask(reader, lost, status=401)
    call(writer, "PUT", "/api/policies/1/draft", admin, {"revision": 2, "policy": {"default": "direct"}})
    call(writer, "POST", "/api/policies/1/versions", admin, {"revision": 3}, 201)
    assert ask(reader, kept) == {"policy_id": 1, "version": 2, "path": "direct", "matched": {"kind": "default"}}

# Nothing is in memory now, so version 1 is read back from the database.
with two_servers() as ports:
    for port in ports:
        assert ask(port, kept)["version"] == 2
        ask(port, lost, status=401)
        for question, answer in zip(questions, answers):
            assert ask(port, admin, *question, subject="/api/policies/1/versions/1") == answer, question
