"""What the scripts here share: starting the built server, calling it, making clubs and worlds, and
running work beside another club."""
import contextlib
import json
import os
import subprocess
import time
import urllib.error
import urllib.request
from collections import namedtuple
from concurrent.futures import ThreadPoolExecutor

OPERATOR = "the-operator-token-for-this-test"
ROOMS, DOORS = 200, 500

# Its leaders and its children are lists of their tokens.
Club = namedtuple("Club", "id leaders children")


def call(token, method, path, body=None, status=200, key=None):
    request = urllib.request.Request(
        os.environ["URL"] + path,
        method=method,
        data=None if body is None else json.dumps(body, separators=(",", ":")).encode(),
        headers={"authorization": f"Bearer {token}", "content-type": "application/json"},
    )
    if key is not None:
        request.add_header("idempotency-key", key)
    try:
        reply = urllib.request.urlopen(request, timeout=90)
    except urllib.error.HTTPError as refusal:
        reply = refusal
    text = reply.read()
    allowed = status if isinstance(status, tuple) else (status,)
    assert status is None or reply.status in allowed, (method, path, reply.status, text[:300])
    return json.loads(text) if text.startswith(b"{") else None


def timed(label, work):
    began = time.monotonic()
    result = work()
    print(f"{label}: {time.monotonic() - began:.2f} s", flush=True)
    return result


def wait_until_up():
    for _ in range(300):
        try:
            return call(OPERATOR, "GET", "/healthz")
        except (OSError, AssertionError):
            time.sleep(0.1)
    raise SystemExit("the server didn't start")


def add_club(name, children=0, leaders=0):
    club = call(OPERATOR, "POST", "/clubs", {"name": name}, 201)["id"]
    path = f"/clubs/{club}/members"

    def add_member(role):
        member = call(OPERATOR, "POST", path, {"name": role, "role": role}, 201)["id"]
        return call(OPERATOR, "POST", f"{path}/{member}/token", status=201)["token"]

    return Club(club, [add_member("leader") for _ in range(leaders)],
                [add_member("child") for _ in range(children)])


def add_room(token, room):
    return call(token, "POST", "/rooms", room, 201)["id"]


def add_world(token, draft):
    return call(token, "POST", "/worlds", draft, 201)["id"]


def one_room_draft(room):
    layout = {"rooms": [room], "start": room, "treasure": room, "doors": []}
    return {"name": "Hut", "layout": layout}


def beside_another_club(work, strangers, requests, pause=0):
    """Runs `work` while each of the strangers keeps making the requests, with a pause after each
    round. Returns what `work` did, and the longest that one of those requests took."""
    def keep_calling(stranger):
        longest_wait = 0
        while not running.done():
            for request in requests:
                asked = time.monotonic()
                request(stranger)
                longest_wait = max(longest_wait, time.monotonic() - asked)
            time.sleep(pause)
        return longest_wait

    with ThreadPoolExecutor(1 + len(strangers)) as pool:
        running = pool.submit(work)
        longest_wait = max(pool.map(keep_calling, strangers))
        return running.result(), longest_wait


def full_room(number, stars=1):
    """The first room's labels are short, so that many doors can need them in one request."""
    labels = [f"{number}-{i}-".ljust(30, "x") for i in range(10)] if number else list("abcdefghij")
    return {"name": str(number).ljust(60, "x"),
            "holds": {"keys": labels, "switches": labels, "stars": stars}}


def slowest_layout(rooms):
    """One room is found in each round, and the spare doors stay shut but are tried every time."""
    doors = [{"from": rooms[i - 1], "to": rooms[i], "needs": {"stars": i}} for i in range(1, ROOMS)]
    needs = {"keys": list("abcdefghij"), "switches": list("abcdefghiz")}
    shut = {"from": rooms[0], "to": rooms[-1], "needs": needs}
    doors += [shut] * (DOORS - len(doors))
    return {"rooms": rooms, "start": rooms[0], "treasure": rooms[-1], "doors": doors}


@contextlib.contextmanager
def running_server():
    server = subprocess.Popen([os.environ["PROGRAM"]], env={**os.environ, "ADMIN_TOKEN": OPERATOR})
    try:
        wait_until_up()
        yield
    finally:
        server.terminate()
        server.wait()
