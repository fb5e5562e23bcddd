#!/usr/bin/env python3
"""Joins two pairs of volumes that mke2fs made, and gives each command the wrong second device."""
import re
from images import *

OWNERS = ["--owners", "owners"]
write_owners()

for options in ["", "-U 11111111-2222-3333-4444-555555555555"]:
    for image, letter in zip("abcd", "wxyz"):
        make_volume(f"{image}.img", f"-t ext2 -b 1024 {options}",
                    {f"/{letter}": letter.encode() * 20}, size="8M")
    merge()
    assert run(PROGRAM, "cat", "/x", "a.img", "b.img").stdout == b"x" * 20
    write("unmerged.img", read("d.img"))
    run(PROGRAM, "merge", "c.img", "d.img", *OWNERS, "--report", "other-report")
    expect_crossed("d.img")
    expect_crossed("unmerged.img")

# The devices still know each other once other tools have filled and repaired each joined volume.
write("filler", b"f" * (16 << 20))
for first, second in [("a.img", "b.img"), ("c.img", "d.img")]:
    concatenate(first, second)
    debugfs("joined.img", ["write filler /filler"], writes=True)
    run("e2fsck", "-fyD", "joined.img", codes=(0, 1))
    assert re.search(rb"Free blocks: +\d\n", run("dumpe2fs", "-h", "joined.img").stdout)
    split(8 << 20, first, second)

assert run(PROGRAM, "cat", "/x", "a.img", "b.img").stdout == b"x" * 20
assert merge().stderr == b"these volumes were already joined\n"
expect_crossed("d.img")

# They also do once a journal has been added or removed.
for kind, tunings in [("ext2", ["-j"]), ("ext3", ["-O ^has_journal", "-j"]),
                      ("ext4", ["-O ^has_journal", "-j"])]:
    for image, letter in zip("abcd", "wxyz"):
        make_volume(f"{image}.img", f"-t {kind}", {f"/{letter}": letter.encode()})
    merge()
    run(PROGRAM, "merge", "c.img", "d.img", *OWNERS, "--report", "other-report")
    expect_crossed("d.img")

    concatenate()
    for command in ["e2fsck -fy", *(f"tune2fs {tuning}" for tuning in tunings)]:
        run(*command.split(), "joined.img")
        split(64 << 20)
        assert run(PROGRAM, "cat", "/x", "a.img", "b.img").stdout == b"x"
        expect_crossed("d.img")
