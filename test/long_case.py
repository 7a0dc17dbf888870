#!/usr/bin/env python3
"""Checks that a long case can be asked for and forgotten on a server that's full at the least memory limit."""
from harness import event, expect_forgotten, expect_report_or_full, run_full

LINES = [event("long", hour, "a" * 100, "o" * 100) for hour in range(1_000)]


def check(staff):
    expect_report_or_full(staff, "CASE long")
    assert staff.send(LINES[0]) == "OK duplicate"
    expect_forgotten(staff, "long")


for restarts in [False, True]:
    run_full("32M", event, lambda staff: staff.store(LINES), check, restarts)
