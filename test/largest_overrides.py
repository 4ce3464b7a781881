#!/usr/bin/env python3
"""Publishes as many overrides as fit in a request, with and without folders, on the built server. Checks
lookups of names in folders, and the counts and the list on the policy's page, against a plain model."""
import random
import re
import time

from portal import MAX_BODY, ask, call, compact, enroll, sign_in, two_servers

FOLDERS = ["", "/", "c:\\", "c:/", "c:\\ "]
rng = random.Random(1)


def random_name(folders):
    return f"{rng.choice(folders)}{rng.randrange(20_000)}"


def most_overrides():
    """Returns each application's path."""
    paths, size = {}, 0
    while size < MAX_BODY - 200:
        name, path = random_name(FOLDERS), rng.choice(["tunnel", "direct"])
        if name not in paths:
            paths[name] = path
            size += len(compact({"application": name, "path": path})) + 1
    return paths


def policy_of(paths):
    return {"default": "tunnel", "overrides": [{"application": name, "path": path} for name, path in paths.items()]}


def expected_match(paths, sent):
    whole = sent.lower()
    for name in [whole, re.split(r"[\\/]", whole)[-1]]:
        if name in paths:
            return {"kind": "override", "application": name, "path": paths[name]}
    return {"kind": "default"}


with two_servers() as (writer, reader):
    admin = sign_in(writer)
    before, after = most_overrides(), most_overrides()
    call(writer, "POST", "/api/policies", admin, {"name": "Large", "policy": policy_of(before)}, 201)
    call(writer, "POST", "/api/policies/1/versions", admin, {"revision": 1}, 201)
    call(writer, "PUT", "/api/policies/1/draft", admin, {"revision": 1, "policy": policy_of(after)})

    agent = enroll(writer, admin, "ann")
    for caller, route, paths, count in [(agent, "/api", before, 400), (admin, "/api/policies/1/draft", after, 20)]:
        began = time.monotonic()
        for _ in range(count):
            sent = random_name(FOLDERS + ["D:\\" * 83 + "/"]).upper()
            answer = ask(reader, caller, application=sent, subject=route)
            matched = expected_match(paths, sent)
            assert (answer["path"], answer["matched"]) == (matched.get("path", "tunnel"), matched), (sent, answer)
        print(f"{count} lookups of {route} in {len(paths)} overrides took {time.monotonic() - began:.2f} s")

    page = call(reader, "GET", "/policies/1", admin)[1]
    counted = {}
    for to, effect in [("direct", "take traffic out"), ("tunnel", "bring traffic in")]:
        counted[to] = [name for name, path in after.items() if path == to and before.get(name) != to]
        counted[to] += [name for name, path in before.items() if path != to and name not in after]
        assert f">{len(counted[to]):,} overrides may {effect}." in page, page[:2000]
    assert re.findall(r"<tr><td>(.*?)</td>", page) == sorted(counted["direct"])[:200]
