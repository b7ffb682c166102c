#!/usr/bin/env python3
"""Runs this folder's tests on the built server, one at a time.

Separate scripts would run side by side, and the crowds would upset the timing of the races.
"""
import crowded_checks
import largest
import races
from client import member, running_server

with running_server():
    ann, bo, cy = member("ann"), member("bo"), member("cy")
    largest.run(ann, bo)
    races.run(ann, bo, cy)
    crowded_checks.run(ann, bo, cy)
