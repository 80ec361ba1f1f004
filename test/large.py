#!/usr/bin/env python3
"""Rolls over a term far larger than a real one: many files, a large file and a deep folder."""
import datetime
import filecmp
import os
import subprocess
from pathlib import Path

FOLDERS, DAYS, DEPTH = 100, 120, 300
examples = Path(__file__).resolve().parent.parent / "examples"

for number in range(FOLDERS):
    folder = Path(f"fall/Workshops/Advisor {number}")
    folder.mkdir(parents=True)
    for offset in range(DAYS):
        day = datetime.date(2026, 8, 24) + datetime.timedelta(offset)
        (folder / f"{day} sign-up.txt").write_text(f"{number} {day}")
deep = Path(*["d"] * DEPTH)
("fall" / deep).mkdir(parents=True)
("fall" / deep / "video").write_bytes(os.urandom(1 << 20) * 64)

calendars = ["--from", examples / "fall-2026.calendar", "--to", examples / "spring-2027.calendar"]
subprocess.run(
    [os.environ["PROGRAM"], "fall", "spring", *calendars], check=True, stdout=subprocess.DEVNULL
)


def contents(term):
    return sorted(path.read_text() for path in Path(term, "Workshops").glob("*/*"))


assert len(contents("spring")) == FOLDERS * DAYS
assert contents("spring") == contents("fall")
assert filecmp.cmp("fall" / deep / "video", "spring" / deep / "video", shallow=False)

# The same term, with a decision about every sheet. One name isn't UTF-8, and lines end as on Windows.
Path(os.fsdecode(b"fall/caf\xe9")).write_text("menu")
lines, expected = [os.fsdecode(b"rename caf\xe9 => th\xe9")], []
for number in range(FOLDERS):
    for offset in range(DAYS):
        day = datetime.date(2026, 8, 24) + datetime.timedelta(offset)
        path = f"Workshops/Advisor {number}/{day} sign-up.txt"
        if offset == 0:
            lines += [f"move {day} to 2027-03-16 in Workshops/Advisor {number}", f"accept {path}"]
            expected.append(("2027-03-16 sign-up.txt", f"{number} {day}"))
        elif offset % 2:
            lines.append(f"drop {path}")
        else:
            lines.append(f"rename {path} => sheet {offset}")
            expected.append((f"sheet {offset}", f"{number} {day}"))
Path("decisions").write_bytes(os.fsencode("\r\n".join(lines)))
command = [os.environ["PROGRAM"], "fall", "decided", *calendars, "--decisions", "decisions"]
report = subprocess.run(command, check=True, stdout=subprocess.PIPE).stdout
assert report.endswith(b" 0 to decide\nCreated decided.\n")
sheets = Path("decided/Workshops").glob("*/*")
assert sorted((path.name, path.read_text()) for path in sheets) == sorted(expected)
assert Path(os.fsdecode(b"decided/th\xe9")).read_text() == "menu"

# The same term, emptied, with a keep for every other sheet and for the deep file.
for folder in ["Workshops", "d"]:
    Path("fall", folder, ".rollover").write_text("empty")
sheets = sorted(Path("fall/Workshops").glob("*/*"))[::2]
kept = sorted([str(path.relative_to("fall")) for path in sheets] + [str(deep / "video")])
Path("decisions").write_text("\n".join(f"keep {path}" for path in reversed(kept)))
command = [os.environ["PROGRAM"], "fall", "kept", *calendars, "--decisions", "decisions"]
subprocess.run(command, check=True, stdout=subprocess.DEVNULL)
assert contents("kept") == sorted(path.read_text() for path in sheets)
assert filecmp.cmp("fall" / deep / "video", "kept" / deep / "video", shallow=False)
report = Path("kept/Rollover report.txt").read_text(errors="replace").splitlines()
assert [line for line in report if line.startswith("    Kept ")] == [f"    Kept {path}" for path in kept]
