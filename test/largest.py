#!/usr/bin/env python3
"""Runs the largest patterns and notes through the built server, and has real clients race on it."""
import json
import os
import random
import socket
import time
from concurrent.futures import ThreadPoolExecutor

from client import ADMIN, call, encode, member, must, running_server, shared_draft
from drawings import MAX_CREASES, WATERBOMB, design, fan, lattice, line, pleats, tangle

REQUEST = {"version": 1, "notes": [{"text": "Name the model"}]}
NO_FAULTS = {"version": 1, "faults": []}


def test_largest_patterns(ann, bo):
    must(400, ann, "POST", "/patterns", pleats(MAX_CREASES + 1))
    for name, pattern, status in [
        ("lattice", lattice(MAX_CREASES // 4), 200),
        ("fan", fan(), 200),
        ("pleats", pleats(MAX_CREASES), 200),
        ("tangle", tangle(), 422),
    ]:
        started = time.monotonic()
        path = shared_draft(ann, pattern, ["bo"])
        must(200, ann, "PUT", path, {**pattern, "version": 1})
        assert must(200, bo, "GET", path)["creases"] == pattern["creases"]
        last = len(pattern["creases"]) - 1
        must(204, bo, "POST", f"{path}/change-requests", {"version": 2, "notes": [{"text": "Here", "crease": last}]})
        [request] = must(200, ann, "GET", f"{path}/change-requests")["items"]
        assert request["notes"][0]["line"] == pattern["creases"][last]
        must(204, bo, "POST", f"{path}/approvals", {"version": 2})
        saved = time.monotonic()
        verdict = must(status, ann, "POST", f"{path}/publish")
        print(f"{name}: {saved - started:.2f} s to save twice, {time.monotonic() - saved:.2f} s to check")
        assert must(200, bo, "GET", f"{path}/faults") == {"version": 2, "faults": verdict.get("faults", [])}


def test_longest_notes(ann, bo):
    """A full page of them, in the characters that take the most room on the way in and on the way out."""
    for letter in ["🦢", "\x01"]:
        path = shared_draft(ann, pleats(MAX_CREASES), ["bo"])
        notes = [{"text": letter * 1000, "crease": MAX_CREASES - 1}] * 20
        for _ in range(100):
            must(204, bo, "POST", f"{path}/change-requests", {"version": 1, "notes": notes})
        started = time.monotonic()
        page = must(200, ann, "GET", f"{path}/change-requests")
        print(f"{time.monotonic() - started:.2f} s to read a page of the longest notes")
        assert [note["text"] for request in page["items"] for note in request["notes"]] == [letter * 1000] * 2000


def test_reviewers_at_once(ann):
    """A whole panel asks at once, and then approves at once."""
    names = [f"judge{number:02}" for number in range(30)]
    judges = [member(name) for name in names]
    path = shared_draft(ann, pleats(200), names)
    with ThreadPoolExecutor(len(judges)) as pool:
        for _ in range(3):
            list(pool.map(lambda judge: must(204, judge, "POST", f"{path}/change-requests", REQUEST), judges))
        assert must(409, ann, "POST", f"{path}/publish")["reviewers"] == names
        list(pool.map(lambda judge: must(204, judge, "POST", f"{path}/approvals", {"version": 1}), judges))

    states = [request["state"] for request in must(200, ann, "GET", f"{path}/change-requests")["items"]]
    assert states == ["replaced"] * 60 + ["resolved"] * 30, states


def test_asking_while_publishing(ann, bo, cy, pool):
    def ask(path, delay):
        time.sleep(delay)
        return call(cy, "POST", f"{path}/change-requests", REQUEST)[0]

    for attempt in range(60):
        path = shared_draft(ann, pleats(1), ["bo", "cy"])
        must(204, bo, "POST", f"{path}/approvals", {"version": 1})
        asking = pool.submit(ask, path, attempt / 10_000)
        statuses = call(ann, "POST", f"{path}/publish")[0], asking.result()
        assert statuses in [(200, 409), (409, 204)], statuses


def test_handing_over_the_largest(ann, bo, cy, pool):
    """A check that began before a handover publishes nothing, even if the draft is back when it ends."""
    pattern = lattice(MAX_CREASES // 4)
    path = shared_draft(ann, pattern, ["bo"])
    must(204, bo, "POST", f"{path}/approvals", {"version": 1})
    before = must(200, ann, "GET", path)
    publishing = pool.submit(call, ann, "POST", f"{path}/publish")
    time.sleep(0.1)
    started = time.monotonic()
    must(204, ann, "POST", f"{path}/handover", {"designer": "cy"})
    must(204, cy, "POST", f"{path}/handover", {"designer": "ann"})
    print(f"{time.monotonic() - started:.2f} s to hand the largest draft over and back")
    assert publishing.result()[0] == 404, publishing.result()
    assert must(200, ann, "GET", path) == {**before, "former_designers": ["ann", "cy"]}
    must(200, ann, "POST", f"{path}/publish")


def test_edit_behind_a_slow_request(ann, cy):
    """It begins only when its turn on the connection comes, after the handovers, so its version has to stop it."""
    slow, path = shared_draft(ann, lattice(1250), []), shared_draft(ann, WATERBOMB, [])
    headers = f"HTTP/1.1\r\nHost: 127.0.0.1\r\nAuthorization: Bearer {ann}\r\n"
    late = json.dumps({**design([]), "version": 1})
    with socket.create_connection(("127.0.0.1", int(os.environ["PORT"])), timeout=60) as connection:
        connection.sendall(
            f"GET {slow}/faults {headers}\r\nPUT {path} {headers}Content-Type: application/json\r\n"
            f"Content-Length: {len(late)}\r\nConnection: close\r\n\r\n{late}".encode()
        )
        must(204, ann, "POST", f"{path}/handover", {"designer": "cy"})
        must(200, cy, "PUT", path, pleats(1))
        must(204, cy, "POST", f"{path}/handover", {"designer": "ann"})
        reply = connection.makefile().read().split("HTTP/1.1 ")[2]

    assert reply.startswith("409") and '"not_current"' in reply, reply
    assert must(200, ann, "GET", path)["creases"] == pleats(1)["creases"]


def test_inviting_while_handing_over(ann, cy):
    """Invitations that are queued behind a handover aren't saved once it has been answered."""
    names = [f"guest{number:02}" for number in range(12)]
    for name in names:
        member(name)
    with ThreadPoolExecutor(len(names) + 1) as pool:
        for _ in range(30):
            path = shared_draft(ann, pleats(1), [])
            handing = pool.submit(must, 204, ann, "POST", f"{path}/handover", {"designer": "cy"})
            inviting = [pool.submit(call, ann, "POST", f"{path}/invitations", {"reviewer": name}) for name in names]
            handing.result()
            at_first = [review["reviewer"] for review in must(200, cy, "GET", f"{path}/invitations")["items"]]
            statuses = [invitation.result()[0] for invitation in inviting]
            assert statuses == [204 if name in at_first else 404 for name in names], (statuses, at_first)


def test_handing_over_a_collection(ann, bo):
    """Two designers swap fifty drafts each, all at once."""
    gifts = [(giver, name, shared_draft(giver, pleats(1), [])) for giver, name in [(ann, "bo"), (bo, "ann")] * 50]

    def give(giver, name, path):
        must(204, giver, "POST", f"{path}/handover", {"designer": name})
        must(404, giver, "GET", path)

    with ThreadPoolExecutor(len(gifts)) as pool:
        list(pool.map(lambda gift: give(*gift), gifts))


def test_edit_during_check(ann, bo, pool):
    """The checks of version 1 pass, but mustn't let a bad version 2 be published."""
    path = shared_draft(ann, lattice(600), ["bo"])
    publishing = pool.submit(call, ann, "POST", f"{path}/publish")
    time.sleep(0.1)
    must(200, ann, "PUT", path, design([line("valley", 0, 0, 5, 5)]))
    must(204, bo, "POST", f"{path}/approvals", {"version": 2})
    assert publishing.result()[0] in (409, 422), publishing.result()
    assert must(200, ann, "GET", path)["status"] == "draft"


def test_windows_at_once(ann, pool):
    """Of eight edits of one version, just one is saved."""
    path = shared_draft(ann, pleats(1), [])
    for version in range(1, 11):
        edits = [{**pleats(count), "version": version} for count in range(200, 208)]
        replies = list(pool.map(lambda edit: call(ann, "PUT", path, edit), edits))
        [saved] = [edit for edit, (status, _) in zip(edits, replies) if status == 200]
        assert [reply.get("code") for _, reply in replies].count("not_current") == len(edits) - 1, replies
        shown = must(200, ann, "GET", path)
        assert (shown["version"], shown["creases"]) == (version + 1, saved["creases"])


def test_designers_at_once(pool):
    def work(number):
        designer, reviewer = member(f"designer-{number}"), member(f"reviewer-{number}")
        for _ in range(5):
            path = shared_draft(designer, pleats(200), [f"reviewer-{number}"])
            must(204, reviewer, "POST", f"{path}/approvals", {"version": 1})
            must(200, designer, "PUT", path, pleats(300))
            must(409, designer, "POST", f"{path}/publish")
            must(204, reviewer, "POST", f"{path}/approvals", {"version": 2})
            must(200, designer, "POST", f"{path}/publish")

    list(pool.map(work, range(8)))


def test_designers_flood_keeps_no_other_waiting(ann, bo):
    """One designer who asks for many long checks doesn't keep another waiting behind them all."""
    pattern, requests = lattice(700), 32
    anns, bos = shared_draft(ann, pattern, []), shared_draft(bo, pattern, [])
    with ThreadPoolExecutor(requests) as pool:
        flood = [pool.submit(call, ann, "POST", f"{anns}/publish") for _ in range(requests)]
        time.sleep(0.3)
        must(409, bo, "POST", f"{bos}/publish")
        ahead = sum(request.done() for request in flood)
        must(200, ann, "PUT", anns, pleats(1))  # So that the checks which are left are quick

    assert ahead <= requests // 4, ahead


def test_twelve_largest_checks_all_succeed(ann, bo, cy):
    """Twelve of the largest checks at once all succeed, as do two publications, and a small one doesn't wait."""
    names = [f"checker{number:02}" for number in range(12)]
    checkers = [member(name) for name in names]
    largest = shared_draft(ann, lattice(1250), names)
    anns, cys = shared_draft(ann, WATERBOMB, ["bo"]), shared_draft(cy, lattice(500), ["bo"])
    for path in anns, cys:
        must(204, bo, "POST", f"{path}/approvals", {"version": 1})
    with ThreadPoolExecutor(len(checkers) + 1) as pool:
        checks = [pool.submit(call, checker, "GET", f"{largest}/faults") for checker in checkers]
        time.sleep(0.3)
        publishing = pool.submit(call, cy, "POST", f"{cys}/publish")
        must(200, ann, "POST", f"{anns}/publish")
        ahead = sum(check.done() for check in checks)

    replies = [check.result() for check in checks]
    assert replies == [(200, NO_FAULTS)] * len(checkers), replies
    assert publishing.result()[0] == 200, publishing.result()
    assert ahead == 0, ahead


def test_random_crowd_is_answered_as_if_alone(seed, size, cell_counts):
    """Whoever else is checking what, each check gets the answer that it gets alone, or `busy` after 20 s.

    Nothing is approved, so publishing changes nothing. Returns how many were told `busy`.
    """
    rng = random.Random(seed)
    patterns = [lattice(cells) for cells in cell_counts]
    patterns += [{**sound, "creases": sound["creases"] + [line("valley", 1, 2, 3, 7)]} for sound in patterns]
    kinds = [(at, route) for at in range(len(patterns)) for route in [("GET", "faults"), ("POST", "publish")]]

    def prepare(number):
        at, (method, action) = kind = rng.choice(kinds)
        designer = member(f"crowd{seed}-{number}")
        headers = rng.choice([{}, {"Idempotency-Key": "k"}])
        return kind, (designer, method, f"{shared_draft(designer, patterns[at], [])}/{action}", None, headers)

    def send(check):
        started = time.monotonic()
        return call(*check), time.monotonic() - started

    crowd = [prepare(number) for number in range(size)]
    alone = {kind: call(*check) for kind, check in dict(crowd).items()}
    assert {status for status, _ in alone.values()} <= {200, 409, 422}, alone
    with ThreadPoolExecutor(size) as pool:
        replies = list(pool.map(send, [check for _, check in crowd]))

    turned_away = []
    for (kind, check), (reply, seconds) in zip(crowd, replies):
        if reply != alone[kind]:
            assert reply[0] == 429 and reply[1]["code"] == "busy" and seconds >= 20, (kind, reply, seconds)
            assert "try again" in reply[1]["error"] and "your drafts" not in reply[1]["error"], reply
            turned_away.append((kind, check))
    for kind, check in turned_away[:4]:
        assert call(*check) == alone[kind], kind
    return len(turned_away)


def test_reviewers_flood_ends_with_their_access(ann, bo):
    """A reviewer's many checks keep nobody else waiting, and those that outlast their access are refused."""
    for name, refusal in [("withdrawn", 404), ("robbed", 401)]:
        reviewer, requests = member(name), 32
        path = shared_draft(ann, lattice(700), ["bo", name])
        with ThreadPoolExecutor(requests) as pool:
            flood = [pool.submit(call, reviewer, "GET", f"{path}/faults") for _ in range(requests)]
            time.sleep(0.3)
            if refusal == 404:
                must(200, bo, "GET", f"{path}/faults")
                must(204, ann, "DELETE", f"{path}/invitations/{name}")
            else:
                must(409, ann, "POST", f"{path}/publish")
                must(201, ADMIN, "POST", f"/accounts/{name}/token")

        statuses = [request.result()[0] for request in flood]
        assert set(statuses) <= {200, refusal} and statuses.count(200) <= requests // 4, statuses


def test_publishing_a_collection(ann, bo):
    """A designer's checks wait their turn, so a hundred ordinary ones at once all succeed."""
    paths = [shared_draft(ann, lattice(20), ["bo"]) for _ in range(100)]
    for path in paths:
        must(204, bo, "POST", f"{path}/approvals", {"version": 1})
    with ThreadPoolExecutor(len(paths)) as pool:
        list(pool.map(lambda path: must(200, ann, "POST", f"{path}/publish"), paths))


def test_replacing_a_busy_token():
    """A thief who always has saves in progress can't hold off the replacement of their token."""
    stolen, pattern, thieves = member("victim"), encode(pleats(2000)), 12

    def keep_saving():
        for saved in range(20):
            status, reply = call(stolen, "POST", "/patterns", pattern)
            if status != 201:
                assert status == 401, (status, reply)
                return saved
        raise AssertionError("the token still works")

    with ThreadPoolExecutor(thieves) as pool:
        saving = [pool.submit(keep_saving) for _ in range(thieves)]
        while not must(200, stolen, "GET", "/patterns")["items"]:
            time.sleep(0.05)
        must(201, ADMIN, "POST", "/accounts/victim/token")
        saved = sum(thief.result() for thief in saving)

    # Only the saves that were ahead of it in the queue get through.
    assert saved <= 3 * thieves, saved


def main():
    with running_server():
        ann, bo, cy = member("ann"), member("bo"), member("cy")
        with ThreadPoolExecutor(8) as pool:
            test_designers_at_once(pool)
            test_windows_at_once(ann, pool)
            test_largest_patterns(ann, bo)
            test_edit_during_check(ann, bo, pool)
            test_asking_while_publishing(ann, bo, cy, pool)
            test_handing_over_the_largest(ann, bo, cy, pool)
        test_edit_behind_a_slow_request(ann, cy)
        test_inviting_while_handing_over(ann, cy)
        test_handing_over_a_collection(ann, bo)
        test_longest_notes(ann, bo)
        test_reviewers_at_once(ann)
        test_random_crowd_is_answered_as_if_alone(seed=0, size=30, cell_counts=[2, 550, 700])
        test_twelve_largest_checks_all_succeed(ann, bo, cy)
        test_reviewers_flood_ends_with_their_access(ann, bo)
        test_designers_flood_keeps_no_other_waiting(ann, bo)
        test_publishing_a_collection(ann, bo)
        test_replacing_a_busy_token()


if __name__ == "__main__":
    main()
