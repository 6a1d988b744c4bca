#!/usr/bin/env python3
"""Runs the built server at its limits. A whole class publishes the largest worlds at once, an edit
would then spoil them all, two edits race, an edit is undone, the longest plans are carried out,
the longest reply is kept for a repeat, and each quota is filled.
An argument sets how many worlds there are."""
import json
import sys
import time
from concurrent.futures import ThreadPoolExecutor

from service import (
    DOORS, ROOMS, add_club, add_room, add_world, beside_another_club, call,
    full_room, one_room_draft, running_server, slowest_layout, timed,
)

CHILDREN = 25
WORLDS = int(sys.argv[1]) if len(sys.argv) > 1 else 50


def build_and_publish(child):
    room = add_room(child, full_room(0))
    world = add_world(child, one_room_draft(room))
    call(child, "POST", f"/worlds/{world}/publish")
    call(child, "PUT", f"/rooms/{room}", full_room(1))
    call(child, "DELETE", f"/worlds/{world}", status=204)


def largest_worlds():
    _, [leader], [maker, *children] = add_club("Owls", children=1 + CHILDREN, leaders=1)
    rooms = [add_room(maker, full_room(i)) for i in range(ROOMS)]
    for room in rooms:
        call(maker, "PUT", f"/rooms/{room}/shared", status=204)
    draft = {"name": "Maze", "layout": slowest_layout(rooms)}

    def publish_share(child):
        for _ in range(WORLDS // CHILDREN):
            world = add_world(child, draft)
            assert len(call(child, "POST", f"/worlds/{world}/publish")["walkthrough"]) == ROOMS
        return world

    with ThreadPoolExecutor(CHILDREN) as pool:
        worlds = timed("publishing all", lambda: list(pool.map(publish_share, children)))

    check = f"/worlds/{worlds[0]}/check"
    assert timed("one check", lambda: call(children[0], "GET", check))["can_finish"]
    path = f"/worlds/{worlds[0]}/publish"
    first = call(children[0], "POST", path, key="maze")
    assert timed("a resent publish", lambda: call(children[0], "POST", path, key="maze")) == first
    draft["layout"]["doors"].append({"from": rooms[0], "to": rooms[1]})
    call(maker, "POST", "/worlds", draft, 400)

    # Without this room's star, only the last door stays shut.
    path = f"/rooms/{rooms[-2]}"
    refusal = timed("a refused edit", lambda: call(maker, "PUT", path, full_room(198, 0), 409))
    assert refusal["code"] == "would_spoil"
    seen = timed("the leader's view", lambda: call(leader, "GET", f"/refused-edits/{rooms[-2]}"))
    assert len(seen["would_spoil"]) == WORLDS
    first = f"/rooms/{rooms[0]}"

    def harmless_edit():
        call(maker, "PUT", first, full_room(0, 2))

    timed("a harmless edit", harmless_edit)
    hares = add_club("Hares", children=4).children
    timed("the same beside another club",
          lambda: beside_another_club(harmless_edit, hares, [build_and_publish], pause=0.5))
    assert len(call(leader, "GET", f"/published/{worlds[0]}")["walkthrough"]) == ROOMS

    # There's now one star to spare. Exploring these worlds takes so long that the edits overlap.
    def remove_star(number):
        body = full_room(number, 0)
        return call(maker, "PUT", f"/rooms/{rooms[number]}", body, status=None).get("code", "saved")

    with ThreadPoolExecutor(2) as pool:
        outcomes = list(pool.map(remove_star, [197, 198]))
    assert sorted(outcomes) == ["saved", "would_spoil"]
    call(leader, "GET", f"/published/{worlds[0]}")

    # The first room's second star is now needed, but the one that was removed can be put back.
    refusal = timed("a refused undo", lambda: call(maker, "POST", f"{first}/undo", status=409))
    assert refusal["code"] == "would_spoil"
    number = 197 + outcomes.index("saved")
    undone = timed("a harmless undo", lambda: call(maker, "POST", f"/rooms/{rooms[number]}/undo"))
    assert undone == {**full_room(number), "unpublished": []}


def slowest_to_repair(rooms):
    """Each door in the row needs a change. The spare doors lead to a dead end, and stay shut."""
    row, dead_end = rooms[:-1], rooms[-1]
    doors = [{"from": row[i - 1], "to": row[i], "needs": {"stars": 2 * i}}
             for i in range(1, len(row))]
    needs = {"keys": list("abcdefghij"), "switches": list("abcdefghiz")}
    doors += [{"from": row[0], "to": dead_end, "needs": needs}] * (DOORS - len(doors))
    return {"rooms": rooms, "start": row[0], "treasure": row[-1], "doors": doors}


def promptly(label, stranger, work):
    """`work` has 5 s. The stranger connects anew for each request, so some share its core."""
    began = time.monotonic()
    result, longest_wait = beside_another_club(
        lambda: timed(label, work), [stranger], [lambda token: call(token, "GET", "/members")])
    took = time.monotonic() - began
    print(f"  another club's longest wait: {longest_wait:.3f} s", flush=True)
    assert took <= 5 and longest_wait < took / 2, (label, took, longest_wait)
    return result


def slowest_repair():
    """Her 199 other drafts have the same rooms, and are all read to see which need a copy."""
    [maker], [stranger] = [add_club(name, children=1).children for name in ("Bees", "Ants")]
    rooms = [add_room(maker, full_room(i)) for i in range(ROOMS)]
    draft = {"name": "Maze", "layout": slowest_to_repair(rooms)}
    world = [add_world(maker, draft) for _ in range(200)][0]
    path = f"/worlds/{world}/repair"
    shown = promptly("the slowest plan", stranger, lambda: call(maker, "GET", path))
    assert len(shown["changes"]) == ROOMS - 2
    consent = {"plan": shown["plan"]}
    done = promptly("carrying it out", stranger, lambda: call(maker, "POST", path, consent))
    assert len(done["copies"]) == 1 and len(done["walkthrough"]) == ROOMS - 1


def longest_repairs():
    """Each door needs ten keys of its own. The first repair copies every room but the last, since
    they're in the second draft too, and the second repair then changes the originals."""
    [maker] = add_club("Wasps", children=1).children
    empty = {"name": "Room", "holds": {}}
    rooms = [add_room(maker, empty) for _ in range(ROOMS)]
    needs = [{"keys": [f"{i}{letter}" for letter in "abcdefghij"]} for i in range(ROOMS - 1)]
    doors = [{"from": rooms[i], "to": rooms[i + 1], "needs": needs[i]} for i in range(ROOMS - 1)]
    layout = {"rooms": rooms, "start": rooms[0], "treasure": rooms[-1], "doors": doors}
    worlds = [add_world(maker, {"name": "Row", "layout": layout}) for _ in range(2)]
    for world, copied in zip(worlds, [rooms[:-1], []]):
        path = f"/worlds/{world}/repair"
        shown = timed("the longest plan", lambda: call(maker, "GET", path))
        puts = [(put["kind"], put["door"], put["room"], put["copy"]) for put in shown["changes"]]
        assert puts == [("put", i, rooms[i], bool(copied)) for i in range(ROOMS - 1)]
        done = timed("carrying it out", lambda: call(maker, "POST", path, {"plan": shown["plan"]}))
        assert [copy["of"] for copy in done["copies"]] == copied
        call(maker, "POST", f"/worlds/{world}/publish")


def longest_kept_reply():
    """An edit unpublishes all of her worlds, each with the longest hint in the widest letters."""
    [maker] = add_club("Moths", children=1).children
    name = "\U0001f3f0" * 60
    switches = [{"switches": [chr(0x1F600 + i) * 30]} for i in range(3)]
    start, *locked = [add_room(maker, {"name": name, "holds": holds})
                      for holds in switches + switches[:1]]
    doors = [{"from": start, "to": room, "needs": needs} for room, needs in zip(locked, switches)]
    layout = {"rooms": [start] + locked, "start": start, "treasure": locked[-1], "doors": doors}
    for world in fill(200, maker, "/worlds", {"name": name, "layout": layout}):
        call(maker, "POST", f"/worlds/{world}/publish")
    first, again = [call(maker, "PUT", f"/rooms/{start}", {"name": name, "holds": {}}, key="slip")
                    for _ in range(2)]
    assert len(first["unpublished"]) == 200 and again == first
    assert first["unpublished"][0]["hint"].count(name) == 12
    return len(json.dumps(first, ensure_ascii=False).encode())


def fill(most, token, path, body):
    ids = [call(token, "POST", path, body, 201)["id"] for _ in range(most)]
    assert call(token, "POST", path, body, 409)["code"] == "too_many"
    return ids


def quotas():
    club, makers, _ = add_club("Foxes", leaders=3)
    fill(1000, makers[0], f"/clubs/{club}/members", {"name": "Cy", "role": "child"})
    room = fill(2000, makers[0], "/rooms", {"name": "Hall", "holds": {}})[0]
    call(makers[0], "PUT", f"/rooms/{room}/shared", status=204)
    worlds = [(maker, f"/worlds/{world}/publish") for maker in makers
              for world in fill(200, maker, "/worlds", one_room_draft(room))]
    for maker, path in worlds[:500]:
        call(maker, "POST", path)
    assert call(worlds[500][0], "POST", worlds[500][1], status=409)["code"] == "too_many"
    call(worlds[0][0], "POST", worlds[0][1])  # Publishing again takes no new place.


def idempotency_keys():
    """Each is stored for a day. Adding, sharing and publishing all that one may takes 5,400."""
    maker, friend = add_club("Moles", children=2).children
    path = f"/rooms/{add_room(maker, full_room(0))}/shared"
    for number in range(6000):
        call(maker, "PUT", path, status=204, key=f"first-{number}")
    more = [call(maker, "PUT", path, status=None, key=f"more-{number}") for number in range(300)]
    assert any(reply and reply["code"] == "too_many" for reply in more), "every key was stored"
    call(maker, "PUT", path, status=204)
    call(friend, "POST", "/rooms", full_room(0), 201, key="mine")


with running_server():
    largest_worlds()
    slowest_repair()
    longest_repairs()
    print(f"the longest kept reply: {longest_kept_reply()} bytes")
    timed("filling the quotas", quotas)
    timed("using up a member's idempotency keys", idempotency_keys)
