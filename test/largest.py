"""Runs the largest patterns and notes through the built server."""
import time

from client import must, shared_draft
from drawings import MAX_CREASES, design, fan, lattice, line, pleats, tangle


def test_largest_patterns(ann, bo):
    must(400, ann, "POST", "/patterns", pleats(MAX_CREASES + 1))
    for name, pattern, status in [
        ("lattice", lattice(MAX_CREASES // 4), 200),
        ("fan", fan(), 200),
        ("pleats", pleats(MAX_CREASES), 200),
        ("tangle", tangle(), 422),
    ]:
        started = time.monotonic()
        path = shared_draft(ann, pattern, ["bo"])
        must(200, ann, "PUT", path, {**pattern, "version": 1})
        assert must(200, bo, "GET", path)["creases"] == pattern["creases"]
        last = len(pattern["creases"]) - 1
        must(204, bo, "POST", f"{path}/change-requests", {"version": 2, "notes": [{"text": "Here", "crease": last}]})
        [request] = must(200, ann, "GET", f"{path}/change-requests")["items"]
        assert request["notes"][0]["line"] == pattern["creases"][last]
        must(204, bo, "POST", f"{path}/approvals", {"version": 2})
        saved = time.monotonic()
        verdict = must(status, ann, "POST", f"{path}/publish")
        print(f"{name}: {saved - started:.2f} s to save twice, {time.monotonic() - saved:.2f} s to check")
        assert must(200, bo, "GET", f"{path}/faults") == {"version": 2, "faults": verdict.get("faults", [])}


def test_largest_of_each_lane(ann):
    """The last crease is checked, in the largest pattern that a lane takes and in the smallest of the next."""
    for count in [500, 501, 2000, 2001]:
        creases = [line("valley", 0, y, 10_000, y) for y in range(1, count)] + [line("valley", 0, count, 5, count)]
        path = shared_draft(ann, design(creases, 10_000), [])
        fault = {"vertex": {"x": 5, "y": count}, "check": "maekawa", "mountains": 0, "valleys": 1}
        assert must(200, ann, "GET", f"{path}/faults") == {"version": 1, "faults": [fault]}
        assert must(422, ann, "POST", f"{path}/publish")["faults"] == [fault]


def test_longest_notes(ann, bo):
    """A full page of them, in the characters that take the most room on the way in and on the way out."""
    for letter in ["🦢", "\x01"]:
        path = shared_draft(ann, pleats(MAX_CREASES), ["bo"])
        notes = [{"text": letter * 1000, "crease": MAX_CREASES - 1}] * 20
        for _ in range(100):
            must(204, bo, "POST", f"{path}/change-requests", {"version": 1, "notes": notes})
        started = time.monotonic()
        page = must(200, ann, "GET", f"{path}/change-requests")
        print(f"{time.monotonic() - started:.2f} s to read a page of the longest notes")
        assert [note["text"] for request in page["items"] for note in request["notes"]] == [letter * 1000] * 2000


def run(ann, bo):
    test_largest_patterns(ann, bo)
    test_largest_of_each_lane(ann)
    test_longest_notes(ann, bo)
