"""Helpers for the scripts that run two copies of the built server on one database."""
import contextlib
import json
import os
import pathlib
import subprocess
import time
import urllib.error
import urllib.parse
import urllib.request

MAX_BODY = 2_000_000
PASSWORD = "the password of admin"
PORTS = [int(os.environ["PORT"]), int(os.environ["PORT"]) + 1]


def start(port, admin_email):
    settings = {
        "PORT": str(port),
        "ADMIN_EMAIL": admin_email,
        "ADMIN_PASSWORD": PASSWORD,
        "SMTP": "log",
        "MAIL_FROM": "portal@example.com",
        "SITE_URL": f"http://127.0.0.1:{port}",
    }
    with open(f"{port}.log", "w") as log:  # Mail is printed here too.
        return subprocess.Popen([os.environ["PROGRAM"]], env=os.environ | settings, stdout=log, stderr=log)


def wait_until_ready(port):
    for _ in range(600):
        try:
            urllib.request.urlopen(f"http://127.0.0.1:{port}/healthz").close()
            return
        except OSError:
            time.sleep(0.1)
    raise TimeoutError("the server didn't start")


@contextlib.contextmanager
def two_servers(admin_emails=("admin@example.com", "admin@example.com")):
    """They start together. They're killed at the end, so they get no chance to save anything."""
    servers = []
    try:
        for port, admin_email in zip(PORTS, admin_emails):
            servers.append(start(port, admin_email))
        for port in PORTS:
            wait_until_ready(port)
        yield PORTS
    except Exception:
        for port in PORTS[: len(servers)]:
            print(pathlib.Path(f"{port}.log").read_text()[-2000:])
        raise
    finally:
        for server in servers:
            server.kill()
            server.wait()


def compact(value):
    return json.dumps(value, separators=(",", ":"))


def send(port, method, path, headers, body=None, form=None):
    """Sends `body` as JSON, or `form` as a browser would, and follows any redirect."""
    if form is None:
        data, content_type = None if body is None else compact(body).encode(), "application/json"
    else:
        data, content_type = urllib.parse.urlencode(form).encode(), "application/x-www-form-urlencoded"
    headers = headers | {"content-type": content_type}
    request = urllib.request.Request(f"http://127.0.0.1:{port}{path}", data, headers, method=method)
    try:
        reply = urllib.request.urlopen(request, timeout=60)
    except urllib.error.HTTPError as refusal:
        reply = refusal
    with reply:
        return reply, reply.read().decode()


def call(port, method, path, headers, body=None, status=200):
    reply, text = send(port, method, path, headers, body)
    assert reply.status == status, (method, path, reply.status, text[:300])
    return reply.headers, json.loads(text) if text.startswith("{") else text


def sign_in(port, email="admin@example.com"):
    credentials = {"email": email, "password": PASSWORD}
    headers, _ = call(port, "POST", "/api/session", {}, credentials)
    return {"cookie": headers["set-cookie"].split(";")[0]}


def enroll(port, editor, name):
    laptop = {"name": name, "policy_id": 1, "password": PASSWORD}
    return {"authorization": "Bearer " + call(port, "POST", "/api/devices", editor, laptop, 201)[1]["key"]}


def ask(port, caller, address="10.0.0.1", application="curl", subject="/api", status=200):
    """An agent asks about itself. A member gives the path of a laptop, a version or a draft as the subject."""
    query = urllib.parse.urlencode({"address": address, "application": application})
    return call(port, "GET", f"{subject}/lookup?{query}", caller, status=status)[1]
