#!/usr/bin/env python3
"""Rolls over a term far larger than a real one: many files, a large file and a deep folder."""
import datetime
import filecmp
import os
import subprocess
from pathlib import Path

FOLDERS, DAYS, DEPTH = 100, 120, 300
examples = Path(__file__).resolve().parent.parent / "examples"

for number in range(FOLDERS):
    folder = Path(f"fall/Workshops/Advisor {number}")
    folder.mkdir(parents=True)
    for offset in range(DAYS):
        day = datetime.date(2026, 8, 24) + datetime.timedelta(offset)
        (folder / f"{day} sign-up.txt").write_text(f"{number} {day}")
deep = Path(*["d"] * DEPTH)
("fall" / deep).mkdir(parents=True)
("fall" / deep / "video").write_bytes(os.urandom(1 << 20) * 64)

calendars = ["--from", examples / "fall-2026.calendar", "--to", examples / "spring-2027.calendar"]
subprocess.run(
    [os.environ["PROGRAM"], "fall", "spring", *calendars], check=True, stdout=subprocess.DEVNULL
)


def contents(term):
    return sorted(path.read_text() for path in Path(term, "Workshops").glob("*/*"))


assert len(contents("spring")) == FOLDERS * DAYS
assert contents("spring") == contents("fall")
assert filecmp.cmp("fall" / deep / "video", "spring" / deep / "video", shallow=False)
