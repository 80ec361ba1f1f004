#!/usr/bin/env python3
"""Checks who can read the saved report, and what's printed about that, on a real disk."""
import os
import shutil
import subprocess
from pathlib import Path

NOTICE = "The saved report is private, since it names items in a private folder.\n"
examples = Path(__file__).resolve().parent.parent / "examples"
calendars = ["--from", examples / "fall-2026.calendar", "--to", examples / "spring-2027.calendar"]
os.umask(0o022)


def roll(*arguments):
    command = [os.environ["PROGRAM"], *arguments, *calendars]
    return subprocess.run(command, check=True, stdout=subprocess.PIPE, text=True).stdout


def check(mode, old="fall", new="spring"):
    """Rolls a term over, expects its saved report to have this mode, and removes the new term."""
    assert NOTICE not in roll(old, new, "--dry-run")
    printed = roll(old, new)
    report = Path(new, "Rollover report.txt")
    assert report.stat().st_mode & 0o7777 == mode, oct(report.stat().st_mode)
    assert printed.endswith(f" to decide\n{NOTICE if mode == 0o600 else ''}Created {new}.\n")
    assert report.read_text().endswith(" to decide\n")
    shutil.rmtree(new)


os.makedirs("fall/Staff only")
os.chmod("fall/Staff only", 0o700)
Path("fall/Staff only/notes.txt").touch()
Path("fall/Sep 21 fair.docx").touch()
check(0o644)

Path("fall/Staff only/Sep 21 appeal hearing J Doe.docx").touch()
check(0o600)
