#!/usr/bin/env python3
"""Checks who can read the saved report, and what's printed about that, on a real disk."""
import errno
import os
import shutil
import struct
import subprocess
import sys
from pathlib import Path

ACCESS, DEFAULT = "system.posix_acl_access", "system.posix_acl_default"
NOTICE = "The saved report is private, since it names items in a private folder.\n"
examples = Path(__file__).resolve().parent.parent / "examples"
calendars = ["--from", examples / "fall-2026.calendar", "--to", examples / "spring-2027.calendar"]
os.umask(0o022)


def roll(*arguments):
    command = [os.environ["PROGRAM"], *arguments, *calendars]
    return subprocess.run(command, check=True, stdout=subprocess.PIPE, text=True).stdout


def check(mode, old="fall", new="spring"):
    """Rolls a term over, expects its saved report to have this mode, and removes the new term."""
    assert NOTICE not in roll(old, new, "--dry-run")
    printed = roll(old, new)
    report = Path(new, "Rollover report.txt")
    assert report.stat().st_mode & 0o7777 == mode, oct(report.stat().st_mode)
    assert printed.endswith(f" to decide\n{NOTICE if mode == 0o600 else ''}Created {new}.\n")
    assert report.read_text().endswith(" to decide\n")
    shutil.rmtree(new)


def acl(user, rights, others):
    """Gives one user these rights, and the owning group and everyone else the other ones."""
    no_id = 0xFFFFFFFF
    entries = [(1, 7, no_id), (2, rights, user), (4, others, no_id), (16, 5, no_id), (32, others, no_id)]
    return struct.pack("<I", 2) + b"".join(struct.pack("<HHI", *entry) for entry in entries)


os.makedirs("fall/Staff only")
os.chmod("fall/Staff only", 0o700)
Path("fall/Staff only/notes.txt").touch()
Path("fall/Sep 21 fair.docx").touch()
check(0o644)

Path("fall/Staff only/Sep 21 appeal hearing J Doe.docx").touch()
check(0o600)

# Nobody else can open this term.
os.chmod("fall", 0o700)
check(0o644)

# A folder above the old term counts, unless it's above the new one too.
os.chmod("fall", 0o755)
os.chmod("fall/Staff only", 0o755)
os.mkdir("archive", 0o700)
os.rename("fall", "archive/fall")
check(0o600, old="archive/fall")
check(0o644, old="archive/fall", new="archive/spring")
os.rename("archive/fall", "fall")

# The report gives an original's path. Here, whoever can enter its folder can list it, and then not.
os.makedirs("archive/forms")
os.mkdir("fall/Forms")
Path("fall/Forms/.rollover").write_text("link ../../archive/forms")
check(0o600)
check(0o644, new="archive/spring")
os.chmod("archive", 0o711)
check(0o600, new="archive/spring")
shutil.rmtree("fall/Forms")

# An ACL shuts one user out, though the mode is still 755.
try:
    os.setxattr("fall/Staff only", ACCESS, acl(1234, 0, 5))
except OSError as error:
    if error.errno != errno.EOPNOTSUPP:
        raise
    Path(os.environ["SKIP_FILE"]).write_text("this disk has no ACLs")
    sys.exit(0)
check(0o600)

# An ACL lets one user into the term, who has to be let into the folder too.
os.setxattr("fall", ACCESS, acl(1234, 5, 0))
os.removexattr("fall/Staff only", ACCESS)
os.chmod("fall/Staff only", 0o750)
check(0o600)
os.setxattr("fall/Staff only", ACCESS, acl(1234, 5, 0))
check(0o644)

# The report's ordinary permissions may come from a default ACL, and a private one overrides that.
os.mkdir("share")
os.setxattr("share", DEFAULT, acl(4321, 5, 0))
check(0o640, new="share/spring")
os.chmod("fall/Staff only", 0o700)
check(0o600, new="share/spring")
