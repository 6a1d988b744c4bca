"""What the scripts here share: starting the built server, calling it, and the largest world."""
import contextlib
import json
import os
import subprocess
import time
import urllib.error
import urllib.request

OPERATOR = "the-operator-token-for-this-test"
ROOMS, DOORS = 200, 500


def call(token, method, path, body=None, status=200, key=None):
    request = urllib.request.Request(
        os.environ["URL"] + path,
        method=method,
        data=None if body is None else json.dumps(body, separators=(",", ":")).encode(),
        headers={"authorization": f"Bearer {token}", "content-type": "application/json"},
    )
    if key is not None:
        request.add_header("idempotency-key", key)
    try:
        reply = urllib.request.urlopen(request, timeout=90)
    except urllib.error.HTTPError as refusal:
        reply = refusal
    text = reply.read()
    allowed = status if isinstance(status, tuple) else (status,)
    assert status is None or reply.status in allowed, (method, path, reply.status, text[:300])
    return json.loads(text) if text.startswith(b"{") else None


def timed(label, work):
    began = time.monotonic()
    result = work()
    print(f"{label}: {time.monotonic() - began:.2f} s", flush=True)
    return result


def wait_until_up():
    for _ in range(300):
        try:
            return call(OPERATOR, "GET", "/healthz")
        except (OSError, AssertionError):
            time.sleep(0.1)
    raise SystemExit("the server didn't start")


def add_member(club, role):
    path = f"/clubs/{club}/members"
    member = call(OPERATOR, "POST", path, {"name": role, "role": role}, 201)["id"]
    return call(OPERATOR, "POST", f"{path}/{member}/token", status=201)["token"]


def full_room(number, stars=1):
    """The first room's labels are short, so that many doors can need them in one request."""
    labels = [f"{number}-{i}-".ljust(30, "x") for i in range(10)] if number else list("abcdefghij")
    return {"name": str(number).ljust(60, "x"),
            "holds": {"keys": labels, "switches": labels, "stars": stars}}


def slowest_layout(rooms):
    """One room is found in each round, and the spare doors stay shut but are tried every time."""
    doors = [{"from": rooms[i - 1], "to": rooms[i], "needs": {"stars": i}} for i in range(1, ROOMS)]
    needs = {"keys": list("abcdefghij"), "switches": list("abcdefghiz")}
    shut = {"from": rooms[0], "to": rooms[-1], "needs": needs}
    doors += [shut] * (DOORS - len(doors))
    return {"rooms": rooms, "start": rooms[0], "treasure": rooms[-1], "doors": doors}


@contextlib.contextmanager
def running_server():
    server = subprocess.Popen([os.environ["PROGRAM"]], env={**os.environ, "ADMIN_TOKEN": OPERATOR})
    try:
        wait_until_up()
        yield
    finally:
        server.terminate()
        server.wait()
