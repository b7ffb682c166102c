"""Has many folding checks run at once on the built server. slow/crowds.py has larger crowds."""
import random
import time
from concurrent.futures import ThreadPoolExecutor

from client import ADMIN, call, member, must, shared_draft
from drawings import WATERBOMB, lattice, line, pleats

NO_FAULTS = {"version": 1, "faults": []}


def test_random_crowd_is_answered_as_if_alone(seed, size, cell_counts):
    """Whoever else is checking what, each check gets the answer that it gets alone, or `busy` after 20 s.

    Nothing is approved, so publishing changes nothing. Returns how many were told `busy`.
    """
    rng = random.Random(seed)
    patterns = [lattice(cells) for cells in cell_counts]
    patterns += [{**sound, "creases": sound["creases"] + [line("valley", 1, 2, 3, 7)]} for sound in patterns]
    kinds = [(at, route) for at in range(len(patterns)) for route in [("GET", "faults"), ("POST", "publish")]]

    def prepare(number):
        at, (method, action) = kind = rng.choice(kinds)
        designer = member(f"crowd{seed}-{number}")
        headers = rng.choice([{}, {"Idempotency-Key": "k"}])
        return kind, (designer, method, f"{shared_draft(designer, patterns[at], [])}/{action}", None, headers)

    def send(check):
        started = time.monotonic()
        return call(*check), time.monotonic() - started

    crowd = [prepare(number) for number in range(size)]
    alone = {kind: call(*check) for kind, check in dict(crowd).items()}
    assert {status for status, _ in alone.values()} <= {200, 409, 422}, alone
    with ThreadPoolExecutor(size) as pool:
        replies = list(pool.map(send, [check for _, check in crowd]))

    turned_away = []
    for (kind, check), (reply, seconds) in zip(crowd, replies):
        if reply != alone[kind]:
            assert reply[0] == 429 and reply[1]["code"] == "busy" and seconds >= 20, (kind, reply, seconds)
            assert "try again" in reply[1]["error"] and "your drafts" not in reply[1]["error"], reply
            turned_away.append((kind, check))
    for kind, check in turned_away[:4]:
        assert call(*check) == alone[kind], kind
    return len(turned_away)


def test_twelve_largest_checks_all_succeed(ann, bo, cy):
    """Twelve of the largest checks at once all succeed, as do two publications, and a small one doesn't wait."""
    names = [f"checker{number:02}" for number in range(12)]
    checkers = [member(name) for name in names]
    largest = shared_draft(ann, lattice(1250), names)
    anns, cys = shared_draft(ann, WATERBOMB, ["bo"]), shared_draft(cy, lattice(500), ["bo"])
    for path in anns, cys:
        must(204, bo, "POST", f"{path}/approvals", {"version": 1})
    with ThreadPoolExecutor(len(checkers) + 1) as pool:
        checks = [pool.submit(call, checker, "GET", f"{largest}/faults") for checker in checkers]
        time.sleep(0.3)
        publishing = pool.submit(call, cy, "POST", f"{cys}/publish")
        must(200, ann, "POST", f"{anns}/publish")
        ahead = sum(check.done() for check in checks)

    replies = [check.result() for check in checks]
    assert replies == [(200, NO_FAULTS)] * len(checkers), replies
    assert publishing.result()[0] == 200, publishing.result()
    assert ahead == 0, ahead


def test_reviewers_flood_ends_with_their_access(ann, bo):
    """A reviewer's many checks keep nobody else waiting, and those that outlast their access are refused."""
    for name, refusal in [("withdrawn", 404), ("robbed", 401)]:
        reviewer, requests = member(name), 32
        path = shared_draft(ann, lattice(700), ["bo", name])
        with ThreadPoolExecutor(requests) as pool:
            flood = [pool.submit(call, reviewer, "GET", f"{path}/faults") for _ in range(requests)]
            time.sleep(0.3)
            if refusal == 404:
                must(200, bo, "GET", f"{path}/faults")
                must(204, ann, "DELETE", f"{path}/invitations/{name}")
            else:
                must(409, ann, "POST", f"{path}/publish")
                must(201, ADMIN, "POST", f"/accounts/{name}/token")

        statuses = [request.result()[0] for request in flood]
        assert set(statuses) <= {200, refusal} and statuses.count(200) <= requests // 4, statuses


def test_designers_flood_keeps_no_other_waiting(ann, bo):
    """One designer who asks for many long checks doesn't keep another waiting behind them all."""
    pattern, requests = lattice(700), 32
    anns, bos = shared_draft(ann, pattern, []), shared_draft(bo, pattern, [])
    with ThreadPoolExecutor(requests) as pool:
        flood = [pool.submit(call, ann, "POST", f"{anns}/publish") for _ in range(requests)]
        time.sleep(0.3)
        must(409, bo, "POST", f"{bos}/publish")
        ahead = sum(request.done() for request in flood)
        must(200, ann, "PUT", anns, pleats(1))  # So that the checks which are left are quick

    assert ahead <= requests // 4, ahead


def test_publishing_a_collection(ann, bo):
    """A designer's checks wait their turn, so a hundred ordinary ones at once all succeed."""
    paths = [shared_draft(ann, lattice(20), ["bo"]) for _ in range(100)]
    for path in paths:
        must(204, bo, "POST", f"{path}/approvals", {"version": 1})
    with ThreadPoolExecutor(len(paths)) as pool:
        list(pool.map(lambda path: must(200, ann, "POST", f"{path}/publish"), paths))


def run(ann, bo, cy):
    test_random_crowd_is_answered_as_if_alone(seed=0, size=30, cell_counts=[2, 550, 700])
    test_twelve_largest_checks_all_succeed(ann, bo, cy)
    test_reviewers_flood_ends_with_their_access(ann, bo)
    test_designers_flood_keeps_no_other_waiting(ann, bo)
    test_publishing_a_collection(ann, bo)
