#!/usr/bin/env python3
"""Floods one club of the built server, while another club calls from the same address. A slow edit
is stood in for by a lock on its room, which psql holds. With the argument "long", that lasts until
they've all run out of time."""
import contextlib
import os
import subprocess
import sys
import time
from collections import Counter
from concurrent.futures import ThreadPoolExecutor

from service import (
    ROOMS, add_club, add_room, add_world, beside_another_club, call,
    full_room, one_room_draft, running_server, slowest_layout,
)


def hall(stars=0):
    return {"name": "Hall", "holds": {"keys": [], "switches": [], "stars": stars}}


class Child:
    """She has one room, and a world of just that room."""

    def __init__(self, token):
        self.token = token
        self.room = add_room(token, hall())
        self.world = add_world(token, one_room_draft(self.room))

    def send(self, method, path, body=None):
        """Returns "ok" or "busy", and fails on any other reply."""
        reply = call(self.token, method, path, body, status=(200, 429))
        assert reply.get("code") in (None, "busy"), reply
        return reply.get("code", "ok")

    def save(self, stars):
        return self.send("PUT", f"/rooms/{self.room}", hall(stars))

    def publish(self):
        return self.send("POST", f"/worlds/{self.world}/publish")

    def check(self):
        return self.send("GET", f"/worlds/{self.world}/check")

    def stars(self):
        return call(self.token, "GET", f"/rooms/{self.room}")["holds"]["stars"]


@contextlib.contextmanager
def slow_edit(child, seconds):
    lock = f"select 'locked' from room where id = {child.room} for update"
    steps = ["begin", lock, f"select pg_sleep({seconds})", "commit"]
    command = ["psql", "-XqAt", os.environ["DATABASE_URL"], *(f"--command={s}" for s in steps)]
    with subprocess.Popen(command, stdout=subprocess.PIPE) as holder, ThreadPoolExecutor(1) as pool:
        assert holder.stdout.readline() == b"locked\n"
        edit = pool.submit(child.save, 1)
        time.sleep(0.5)
        yield
        assert edit.result() == "ok"


def must_be_served(outcome):
    assert outcome == "ok"


STRANGERS_REQUESTS = [
    lambda child: must_be_served(child.save(1)),
    lambda child: must_be_served(child.publish()),
    lambda child: must_be_served(child.check()),
]


def flood(label, stranger, senders, send):
    """Has all of the senders call at once, and the stranger keep calling until they're answered."""
    def send_all():
        with ThreadPoolExecutor(len(senders)) as pool:
            return list(pool.map(send, senders))

    outcomes, longest_wait = beside_another_club(
        send_all, [stranger], STRANGERS_REQUESTS, pause=0.1)
    print(f"{label}: {dict(Counter(outcomes))}, and another club waited {longest_wait:.2f} s", flush=True)
    assert longest_wait < 2, (label, longest_wait)
    return outcomes


def everyone_saves(editor, children, stranger):
    with slow_edit(editor, 8):
        outcomes = flood("600 saves", stranger, children, lambda child: child.save(2))
    assert outcomes.count("ok") >= 99
    assert [child.stars() for child in children] == [2 if o == "ok" else 0 for o in outcomes]


def everyone_opens_the_largest_world(maker, children, stranger):
    rooms = [add_room(maker.token, full_room(i)) for i in range(ROOMS)]
    draft = {"name": "Maze", "layout": slowest_layout(rooms)}
    world = add_world(maker.token, draft)
    call(maker.token, "POST", f"/worlds/{world}/publish")
    path = f"/published/{world}"
    outcomes = flood("600 reads", stranger, children, lambda child: child.send("GET", path))
    assert outcomes.count("ok") >= 100


def one_child_floods(editor, bo, clubmates, stranger):
    def save(child):
        time.sleep(0 if child is bo else 2)
        return child.save(3)

    with slow_edit(editor, 8):
        outcomes = flood("300 saves by one child", stranger, [bo] * 300 + clubmates, save)
    assert outcomes[300:] == ["ok"] * len(clubmates)


def everyone_runs_out_of_time(editor, children, stranger):
    with slow_edit(editor, 40):
        outcomes = flood("600 late saves", stranger, children, lambda child: child.save(2))
    assert [child.stars() for child in children] == [2 if o == "ok" else 0 for o in outcomes]


with running_server():
    ann, *crowd = map(Child, add_club("Owls", children=601).children)
    [fox] = map(Child, add_club("Foxes", children=1).children)
    if sys.argv[1:] == ["long"]:
        everyone_runs_out_of_time(ann, crowd, fox)
    else:
        everyone_saves(ann, crowd, fox)
        everyone_opens_the_largest_world(ann, crowd, fox)
        one_child_floods(ann, crowd[0], crowd[1:31], fox)
