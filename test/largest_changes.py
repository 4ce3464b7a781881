#!/usr/bin/env python3
"""Compares pairs of the largest policies on the built server, while a laptop keeps asking. Checks every
range and unused rule against a model that's built on Python's ipaddress module."""
import bisect
import concurrent.futures
import ipaddress
import json
import os
import random
import time

from portal import MAX_BODY, ask, call, compact, enroll, send, sign_in, two_servers

ADDRESS = {32: ipaddress.IPv4Address, 128: ipaddress.IPv6Address}
rng = random.Random(1)


def filled(rules, next_rule):
    """Returns a policy that starts with these rules, and is as large as a request can be."""
    rules = [{"prefix": prefix, "action": action} for prefix, action in rules]
    size = len(compact(rules))
    while size < MAX_BODY - 200:
        prefix, action = next_rule(len(rules))
        rules.append({"prefix": str(ipaddress.ip_network(prefix, strict=False)), "action": action})
        size += len(compact(rules[-1])) + 1
    return {"default": "direct", "rules": rules}


def tangled(_side):
    """Prefixes of both families that often nest and meet."""
    paths = {}

    def next_rule(_):
        width = rng.choice([32, 32, 128])
        address = ADDRESS[width](10 << width - 8 | rng.getrandbits(20))
        network = ipaddress.ip_network((address, width - rng.randint(0, 7)), strict=False)
        return network, "exclude" if rng.random() < 0.05 else paths.setdefault(network, rng.choice(["include", "direct"]))

    return filled([], next_rule)


def deep(side):
    """Hosts that are all apart, under prefixes of almost every length, of which the longest is repeated."""
    nest = [(f"::/{length}", "direct") for length in range(109)] + [("::/108", "direct")] * 5_000
    return filled(nest, lambda n: (ipaddress.IPv6Address(4 * n + 2 * side), "include"))


def scattered(side):
    """The most ranges, with the longest text."""
    return filled([], lambda n: (f"{n + 1:x}:{2 * side:x}::/32", "include"))


class Model:
    def __init__(self, policy):
        self.policy = policy
        self.networks = [ipaddress.ip_network(rule["prefix"]) for rule in policy["rules"]]
        self.ends = [(net.max_prefixlen, int(net.network_address), int(net.broadcast_address)) for net in self.networks]

    def starts(self):
        return {(32, 0), (128, 0)} | {(width, at) for width, first, last in self.ends for at in (first, last + 1) if at < 1 << width}

    def deciders(self, starts):
        """Lays the rules down from the weakest to the strongest."""
        rules, deciders = self.policy["rules"], [None] * len(starts)
        for n in sorted(range(len(rules)), key=lambda n: (rules[n]["action"] == "exclude", self.networks[n].prefixlen)):
            if n > 0 and rules[n] == rules[n - 1]:
                continue
            width, first, last = self.ends[n]
            low, high = bisect.bisect_left(starts, (width, first)), bisect.bisect_right(starts, (width, last))
            deciders[low:high] = [(rules[n]["prefix"], rules[n]["action"])] * (high - low)
        return deciders

    def paths(self, starts):
        return [self.policy["default"] if rule is None else "tunnel" if rule[1] == "include" else "direct" for rule in self.deciders(starts)]


def expected_changes(before, after):
    """Returns the addresses and the unused rules."""
    before, after = Model(before), Model(after)
    starts = sorted(before.starts() | after.starts())
    runs = []
    for (width, first), old, new in zip(starts, before.paths(starts), after.paths(starts)):
        if not runs or runs[-1][1:] != (width, old, new):
            runs.append((first, width, old, new))
    addresses = []
    for (first, width, old, new), following in zip(runs, runs[1:] + [(0,)]):
        if old != new:
            last = (following[0] or 1 << width) - 1
            addresses.append({"first": str(ADDRESS[width](first)), "last": str(ADDRESS[width](last)), "before": old, "after": new})
    used = set(after.deciders(starts))
    rules = dict.fromkeys((rule["prefix"], rule["action"]) for rule in after.policy["rules"])
    return addresses, [{"prefix": rule[0], "action": rule[1]} for rule in rules if rule[1] != "exclude" and rule not in used]


def timed(port, path, caller):
    began = time.monotonic()
    reply, text = send(port, "GET", path, caller)
    assert reply.status == 200, (path, reply.status, text[:300])
    return time.monotonic() - began, text


# With one core to serve on, no idle one can take the lookups and hide a stall.
os.environ["STET_CORES"] = "1"

with two_servers() as (port, _):
    admin = sign_in(port)
    for id, shape in enumerate([tangled, deep, scattered], 1):
        before, after, path = shape(0), shape(1), f"/api/policies/{id}"
        call(port, "POST", "/api/policies", admin, {"name": shape.__name__, "policy": before}, 201)
        call(port, "POST", f"{path}/versions", admin, {"revision": 1}, 201)
        call(port, "PUT", f"{path}/draft", admin, {"revision": 1, "policy": after})

        # The quickest of three, since other tests share the machine.
        seconds, text = min(timed(port, f"{path}/changes", admin) for _ in range(3))
        changes = json.loads(text)
        print(f"{shape.__name__}: {len(changes['addresses'])} ranges and {len(changes['unused'])} unused rules in {seconds:.2f} s")
        assert seconds < 2
        assert (changes["addresses"], changes["unused"]) == expected_changes(before, after)
        for change in rng.sample(changes["addresses"], 3):
            for side, asked in [("before", "versions/1"), ("after", "draft")]:
                answer = ask(port, admin, change["last"], "ssh", f"{path}/{asked}")
                assert answer["path"] == change[side], (change, answer)

        leaving = sum(change["after"] == "direct" for change in changes["addresses"])
        reply, page = send(port, "POST", f"/policies/{id}", admin, form={"revision": 1})
        assert reply.status == 409 and f"leaves out {leaving - 200} more" in page, (reply.status, page[:2000])
        reply, page = send(port, "POST", f"/policies/{id}", admin, form={"revision": 2})
        assert reply.status == 200 and "Version 2 has been published" in page, (reply.status, page[:2000])

    agent = enroll(port, admin, "ann")
    lookup = "/api/lookup?address=10.0.0.1&application=ssh"
    timed(port, lookup, agent)
    slowest = "/api/policies/2/changes?from=1"
    alone = timed(port, slowest, admin)[0]
    with concurrent.futures.ThreadPoolExecutor(8) as pool:
        comparisons = [pool.submit(timed, port, slowest, admin) for _ in range(8)]
        waits = []
        while not all(comparison.done() for comparison in comparisons):
            waits.append(timed(port, lookup, agent)[0])
        for comparison in comparisons:
            comparison.result()

    # Each wait counts by its length, since a laptop that asks at any moment is likelier to meet a long one.
    usual_wait = sum(wait * wait for wait in waits) / sum(waits)
    print(f"A comparison alone took {alone:.2f} s. Beside 8 of them, a lookup took {usual_wait:.3f} s")
    assert usual_wait < alone / 2
