#!/usr/bin/env python3
"""Joins two folders of 33,000 folders each. Run it in an empty folder, with PROGRAM set."""
import os
import shutil
import sys
from concurrent.futures import ThreadPoolExecutor

sys.path.insert(0, os.path.join(os.path.dirname(__file__), "..", "test"))
from images import *

write_owners()
for top in "ab":
    for i in range(33_000):
        os.makedirs(f"{top}/clients/{top}{i}")


def make(name):
    top, kind = name.split(".")
    run("mke2fs", "-qF", "-t", kind, "-b", "4096", "-N", "40000", "-d", top, name, "256M")


with ThreadPoolExecutor() as pool:
    list(pool.map(make, ["a.ext2", "a.ext4", "b.ext2", "b.ext4"]))

for first, second in [("ext2", "ext2"), ("ext2", "ext4"), ("ext4", "ext2"), ("ext4", "ext4")]:
    shutil.copy(f"a.{first}", "a.img")
    shutil.copy(f"b.{second}", "b.img")
    if first == second == "ext2":
        assert b"dir_nlink" in merge(codes=(1,)).stderr
        continue

    merge()
    check_joined()
    assert run(PROGRAM, "list", "a.img", "b.img").stdout.count(b"\t/clients/") == 66_000

# A folder may already have that many, on either side of a merge.
for joined, other in [("a.img", "b.img"), ("b.img", "a.img")]:
    shutil.copy("joined.img", joined)
    make_volume(other, "-t ext2", {"/clients/new": b"new"})
    merge()
    check_joined()
