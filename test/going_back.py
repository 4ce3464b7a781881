#!/usr/bin/env python3
"""Finds the largest policy that the built server accepts, publishes it, and then goes back to it as an
editor would: by saving that version as the draft."""
import bisect

from portal import call, compact, send, sign_in, two_servers

# The server writes this back as ::ffff:192.168.100.100/128, which is longer.
RULE = {"prefix": "::ffff:c0a8:6464/128", "action": "include"}


def is_refused(port, editor, count):
    body = {"name": f"{count} rules", "policy": {"default": "direct", "rules": [RULE] * count}}
    status = send(port, "POST", "/api/policies", editor, body)[0].status
    assert status in (201, 413), status
    return status == 413


with two_servers() as (port, _):
    admin = sign_in(port)
    largest = bisect.bisect_left(range(65_536), True, key=lambda count: is_refused(port, admin, count)) - 1
    policies = call(port, "GET", "/api/policies", admin)[1]["items"]
    [path] = [f"/api/policies/{policy['id']}" for policy in policies if policy["name"] == f"{largest} rules"]
    call(port, "POST", f"{path}/versions", admin, {"revision": 1}, 201)
    call(port, "PUT", f"{path}/draft", admin, {"revision": 1, "policy": {"default": "direct"}})

    published = call(port, "GET", f"{path}/versions/1", admin)[1]["policy"]
    assert len(compact(published)) > 1_999_000
    call(port, "PUT", f"{path}/draft", admin, {"revision": 2, "policy": published})
    call(port, "POST", f"{path}/versions", admin, {"revision": 3}, 201)

    # It would still fit however high the revision had gone.
    call(port, "PUT", f"{path}/draft", admin, {"revision": 2**63 - 1, "policy": published}, 409)
