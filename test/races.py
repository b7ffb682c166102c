"""Has real clients race each other on the built server."""
import json
import os
import socket
import time
from concurrent.futures import ThreadPoolExecutor

from client import ADMIN, call, encode, member, must, shared_draft
from drawings import MAX_CREASES, WATERBOMB, design, lattice, line, pleats

REQUEST = {"version": 1, "notes": [{"text": "Name the model"}]}


def test_designers_at_once(pool):
    def work(number):
        designer, reviewer = member(f"designer-{number}"), member(f"reviewer-{number}")
        for _ in range(5):
            path = shared_draft(designer, pleats(200), [f"reviewer-{number}"])
            must(204, reviewer, "POST", f"{path}/approvals", {"version": 1})
            must(200, designer, "PUT", path, pleats(300))
            must(409, designer, "POST", f"{path}/publish")
            must(204, reviewer, "POST", f"{path}/approvals", {"version": 2})
            must(200, designer, "POST", f"{path}/publish")

    list(pool.map(work, range(8)))


def test_windows_at_once(ann, pool):
    """Of eight edits of one version, just one is saved."""
    path = shared_draft(ann, pleats(1), [])
    for version in range(1, 11):
        edits = [{**pleats(count), "version": version} for count in range(200, 208)]
        replies = list(pool.map(lambda edit: call(ann, "PUT", path, edit), edits))
        [saved] = [edit for edit, (status, _) in zip(edits, replies) if status == 200]
        assert [reply.get("code") for _, reply in replies].count("not_current") == len(edits) - 1, replies
        shown = must(200, ann, "GET", path)
        assert (shown["version"], shown["creases"]) == (version + 1, saved["creases"])


def test_edit_during_check(ann, bo, pool):
    """The checks of version 1 pass, but mustn't let a bad version 2 be published."""
    path = shared_draft(ann, lattice(600), ["bo"])
    publishing = pool.submit(call, ann, "POST", f"{path}/publish")
    time.sleep(0.1)
    must(200, ann, "PUT", path, design([line("valley", 0, 0, 5, 5)]))
    must(204, bo, "POST", f"{path}/approvals", {"version": 2})
    assert publishing.result()[0] in (409, 422), publishing.result()
    assert must(200, ann, "GET", path)["status"] == "draft"


def test_asking_while_publishing(ann, bo, cy, pool):
    def ask(path, delay):
        time.sleep(delay)
        return call(cy, "POST", f"{path}/change-requests", REQUEST)[0]

    for attempt in range(60):
        path = shared_draft(ann, pleats(1), ["bo", "cy"])
        must(204, bo, "POST", f"{path}/approvals", {"version": 1})
        asking = pool.submit(ask, path, attempt / 10_000)
        statuses = call(ann, "POST", f"{path}/publish")[0], asking.result()
        assert statuses in [(200, 409), (409, 204)], statuses


def test_handing_over_the_largest(ann, bo, cy, pool):
    """A check that began before a handover publishes nothing, even if the draft is back when it ends."""
    pattern = lattice(MAX_CREASES // 4)
    path = shared_draft(ann, pattern, ["bo"])
    must(204, bo, "POST", f"{path}/approvals", {"version": 1})
    before = must(200, ann, "GET", path)
    publishing = pool.submit(call, ann, "POST", f"{path}/publish")
    time.sleep(0.1)
    started = time.monotonic()
    must(204, ann, "POST", f"{path}/handover", {"designer": "cy"})
    must(204, cy, "POST", f"{path}/handover", {"designer": "ann"})
    print(f"{time.monotonic() - started:.2f} s to hand the largest draft over and back")
    assert publishing.result()[0] == 404, publishing.result()
    assert must(200, ann, "GET", path) == {**before, "former_designers": ["ann", "cy"]}
    must(200, ann, "POST", f"{path}/publish")


def test_edit_behind_a_slow_request(ann, cy):
    """It begins only when its turn on the connection comes, after the handovers, so its version has to stop it."""
    slow, path = shared_draft(ann, lattice(1250), []), shared_draft(ann, WATERBOMB, [])
    headers = f"HTTP/1.1\r\nHost: 127.0.0.1\r\nAuthorization: Bearer {ann}\r\n"
    late = json.dumps({**design([]), "version": 1})
    with socket.create_connection(("127.0.0.1", int(os.environ["PORT"])), timeout=60) as connection:
        connection.sendall(
            f"GET {slow}/faults {headers}\r\nPUT {path} {headers}Content-Type: application/json\r\n"
            f"Content-Length: {len(late)}\r\nConnection: close\r\n\r\n{late}".encode()
        )
        must(204, ann, "POST", f"{path}/handover", {"designer": "cy"})
        must(200, cy, "PUT", path, pleats(1))
        must(204, cy, "POST", f"{path}/handover", {"designer": "ann"})
        reply = connection.makefile().read().split("HTTP/1.1 ")[2]

    assert reply.startswith("409") and '"not_current"' in reply, reply
    assert must(200, ann, "GET", path)["creases"] == pleats(1)["creases"]


def test_inviting_while_handing_over(ann, cy):
    """Invitations that are queued behind a handover aren't saved once it has been answered."""
    names = [f"guest{number:02}" for number in range(12)]
    for name in names:
        member(name)
    with ThreadPoolExecutor(len(names) + 1) as pool:
        for _ in range(30):
            path = shared_draft(ann, pleats(1), [])
            handing = pool.submit(must, 204, ann, "POST", f"{path}/handover", {"designer": "cy"})
            inviting = [pool.submit(call, ann, "POST", f"{path}/invitations", {"reviewer": name}) for name in names]
            handing.result()
            at_first = [review["reviewer"] for review in must(200, cy, "GET", f"{path}/invitations")["items"]]
            statuses = [invitation.result()[0] for invitation in inviting]
            assert statuses == [204 if name in at_first else 404 for name in names], (statuses, at_first)


def test_handing_over_a_collection(ann, bo):
    """Two designers swap fifty drafts each, all at once."""
    gifts = [(giver, name, shared_draft(giver, pleats(1), [])) for giver, name in [(ann, "bo"), (bo, "ann")] * 50]

    def give(giver, name, path):
        must(204, giver, "POST", f"{path}/handover", {"designer": name})
        must(404, giver, "GET", path)

    with ThreadPoolExecutor(len(gifts)) as pool:
        list(pool.map(lambda gift: give(*gift), gifts))


def test_reviewers_at_once(ann):
    """A whole panel asks at once, and then approves at once."""
    names = [f"judge{number:02}" for number in range(30)]
    judges = [member(name) for name in names]
    path = shared_draft(ann, pleats(200), names)
    with ThreadPoolExecutor(len(judges)) as pool:
        for _ in range(3):
            list(pool.map(lambda judge: must(204, judge, "POST", f"{path}/change-requests", REQUEST), judges))
        assert must(409, ann, "POST", f"{path}/publish")["reviewers"] == names
        list(pool.map(lambda judge: must(204, judge, "POST", f"{path}/approvals", {"version": 1}), judges))

    states = [request["state"] for request in must(200, ann, "GET", f"{path}/change-requests")["items"]]
    assert states == ["replaced"] * 60 + ["resolved"] * 30, states


def test_replacing_a_busy_token():
    """A thief who always has saves in progress can't hold off the replacement of their token."""
    stolen, pattern, thieves = member("victim"), encode(pleats(2000)), 12

    def keep_saving():
        for saved in range(20):
            status, reply = call(stolen, "POST", "/patterns", pattern)
            if status != 201:
                assert status == 401, (status, reply)
                return saved
        raise AssertionError("the token still works")

    with ThreadPoolExecutor(thieves) as pool:
        saving = [pool.submit(keep_saving) for _ in range(thieves)]
        while not must(200, stolen, "GET", "/patterns")["items"]:
            time.sleep(0.05)
        must(201, ADMIN, "POST", "/accounts/victim/token")
        saved = sum(thief.result() for thief in saving)

    # Only the saves that were ahead of it in the queue get through.
    assert saved <= 3 * thieves, saved


def run(ann, bo, cy):
    with ThreadPoolExecutor(8) as pool:
        test_designers_at_once(pool)
        test_windows_at_once(ann, pool)
        test_edit_during_check(ann, bo, pool)
        test_asking_while_publishing(ann, bo, cy, pool)
        test_handing_over_the_largest(ann, bo, cy, pool)
    test_edit_behind_a_slow_request(ann, cy)
    test_inviting_while_handing_over(ann, cy)
    test_handing_over_a_collection(ann, bo)
    test_reviewers_at_once(ann)
    test_replacing_a_busy_token()
