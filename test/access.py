#!/usr/bin/env python3
"""Merges two folders whose modes, flags, owners or attributes debugfs has made to differ."""
from images import *

OPTION, SHAPE = "--accept-access-changes", "-t ext2 -b 1024"
LABEL, NOTE = "ea_set /hr security.selinux hr_t", "ea_set /hr user.note hello"
write_owners("user 500 700\n")

for ours, theirs, word in [
    ([], ["sif /hr mode 040700"], "merged-access-differs"),
    ([], ["sif /hr flags 0x10"], "merged-access-differs"),
    ([], [LABEL], "merged-access-differs"),
    ([LABEL], [], "merged-access-differs"),
    ([], [NOTE], "merged-attributes-dropped"),
    ([NOTE], [], "merged"),
    ([NOTE, LABEL], [LABEL, NOTE], "merged"),
    (["sif /hr uid 700"], ["sif /hr uid 500"], "merged"),
]:
    print(ours, theirs)
    make_volume("a.img", SHAPE, commands=["mkdir /hr", *ours], size="8M")
    make_volume("b.img", SHAPE, {"/hr/pay": b"salaries"}, theirs, size="8M")
    must_ask = word == "merged-access-differs"
    planned = plan()
    assert f"\n{word}\tsecond\t/hr\t/hr\n".encode() in planned.stdout
    assert (OPTION.encode() in planned.stderr) == must_ask

    if must_ask:
        write("report", b"older")
        before = read("a.img"), read("b.img"), read("report")
        said = merge(codes=(1,)).stderr
        assert OPTION.encode() in said and said.endswith(b"1 folder: /hr\n")
        assert (read("a.img"), read("b.img"), read("report")) == before
        merge(OPTION)

    merge()
    check_joined()
    assert read("report") == planned.stdout
    assert b"Mode:  0755" in debugfs("joined.img", ["stat /hr"])
    assert run(PROGRAM, "cat", "/hr/pay", "a.img", "b.img").stdout == b"salaries"
