#!/usr/bin/env python3
"""Checks that modes and ACLs are the old term's, and not those of the new term's surroundings."""
import errno
import os
import struct
import subprocess
import sys
from pathlib import Path

ACCESS, DEFAULT = "system.posix_acl_access", "system.posix_acl_default"
examples = Path(__file__).resolve().parent.parent / "examples"


def acl(user):
    """Gives all rights to the owner and to one other user, and none to anyone else."""
    no_id = 0xFFFFFFFF
    entries = [(1, 7, no_id), (2, 7, user), (4, 0, no_id), (16, 7, no_id), (32, 0, no_id)]
    return struct.pack("<I", 2) + b"".join(struct.pack("<HHI", *entry) for entry in entries)


def rights(path):
    stat = os.stat(path)
    acls = {name: os.getxattr(path, name) for name in os.listxattr(path) if "posix_acl" in name}
    return oct(stat.st_mode), stat.st_uid, stat.st_gid, acls


for folder in ["fall/Cases", "fall/Staff", "fall/Archive", "share"]:
    os.makedirs(folder)
Path("fall/Cases/.rollover").write_text("student")
Path("fall/Staff/notes").write_text("notes")
os.chmod("fall/Staff/notes", 0o440)
os.chmod("fall/Staff", 0o3770)
os.chmod("fall/Archive", 0o555)
try:
    os.setxattr("fall/Cases", ACCESS, acl(1234))
    os.setxattr("fall/Cases", DEFAULT, acl(1234))
    os.setxattr("share", DEFAULT, acl(4321))
except OSError as error:
    if error.errno != errno.EOPNOTSUPP:
        raise
    Path(os.environ["SKIP_FILE"]).write_text("this disk has no ACLs")
    sys.exit(0)

calendars = ["--from", examples / "fall-2026.calendar", "--to", examples / "spring-2027.calendar"]
subprocess.run([os.environ["PROGRAM"], "fall", "share/spring", *calendars], check=True)

for path in [".", "Cases", "Cases/.rollover", "Staff", "Staff/notes"]:
    old, new = rights(f"fall/{path}"), rights(f"share/spring/{path}")
    assert old == new, (path, old, new)
assert os.stat("share/spring/Archive").st_mode & 0o7777 == 0o755
