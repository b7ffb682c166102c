#!/usr/bin/env python3
"""Sends the built server more checks than it can start in 20 s. This takes minutes, so the gate doesn't run it.

    stet build
    DATA=$(mktemp -d) PROGRAM=tmp/main URL=http://127.0.0.1:8080 kit/bin/with-database slow/crowds.py
"""
import sys
from concurrent.futures import ThreadPoolExecutor
from pathlib import Path

sys.path.insert(0, str(Path(__file__).parent.parent / "test"))
from client import call, member, must, running_server, shared_draft
from crowded_checks import NO_FAULTS, test_random_crowd_is_answered_as_if_alone
from drawings import lattice


def test_thirty_reviewers():
    names = [f"checker{number:02}" for number in range(30)]
    checkers = [member(name) for name in names]
    path = shared_draft(member("ann"), lattice(1250), names) + "/faults"
    with ThreadPoolExecutor(len(checkers)) as pool:
        replies = list(pool.map(lambda checker: call(checker, "GET", path), checkers))

    for checker, (status, reply) in zip(checkers, replies):
        if status == 429 and reply["code"] == "busy":
            assert must(200, checker, "GET", path) == NO_FAULTS
        else:
            assert (status, reply) == (200, NO_FAULTS), (status, reply)


with running_server():
    test_thirty_reviewers()
    for seed, size, cell_counts in [(1, 150, [1250]), (2, 200, [2, 120, 500, 1250]), (3, 400, [2, 120, 300])]:
        turned_away = test_random_crowd_is_answered_as_if_alone(seed, size, cell_counts)
        print(f"{turned_away} of {size} were told busy, with {cell_counts} cells")
