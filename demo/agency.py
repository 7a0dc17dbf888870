#!/usr/bin/env python3
"""Prints the marks and events of 2,000 made-up benefit cases, as they stood on 1 December 2026."""
import random
from datetime import datetime, timedelta

END = datetime(2026, 12, 1)
rng = random.Random(1)


def steps():
    """Yields each step of one case: its activity, its office and the usual days of waiting for it."""
    local = rng.choice(["oslo", "bergen", "bodø"])
    yield "søknad", local, 0

    first, second = rng.sample(["inntekt", "helse"], 2)
    yield first, local, 4
    yield second, local, rng.choice([0, 3, 3, 3])

    yield "vurdering", "sentral", 25 if local == "bodø" else 9
    while rng.random() < 0.3:
        yield "etterspør", "sentral", 1
        yield "svar", "sentral", 14
        yield "vurdering", "sentral", 6

    if rng.random() < 0.01:
        yield "feilsendt", "arkiv", 40
    yield "vedtak", "sentral", 3


for mark in ["søknad opens", "etterspør asks", "svar answers", "vedtak closes"]:
    print("MARK", mark)

for case in range(1, 2001):
    at = END - timedelta(days=rng.randint(1, 330))
    for activity, office, days in steps():
        at += timedelta(hours=round(24 * days * rng.uniform(0.3, 1.7)))
        if at < END:
            print(f"EVENT {case} {activity} {office} {at.isoformat()}Z")
