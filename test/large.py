#!/usr/bin/env python3
"""Merges two sparse 16 GiB volumes with 20,000 files each, and kills the first try as it writes."""
import os
import subprocess
import time
from images import *

for top in "ab":
    for i in range(20_000):
        write(f"{top}/{i % 200}/{i}-{top if i % 3 else 'both'}", f"{top}{i}".encode())
    run("mke2fs", "-qF", "-t", "ext2", "-d", top, f"{top}.img", "16G")
write_owners()


def is_marked():
    with open("a.img", "rb") as device:
        return b"volmerge" in device.read(2048)


# On a quick disk the merge may finish first, and the second run has to cope with that too.
first_try = subprocess.Popen(
    [PROGRAM, "merge", "a.img", "b.img", "--owners", "owners", "--report", "report"])
while first_try.poll() is None and not is_marked():
    time.sleep(0.001)
first_try.kill()
first_try.wait()
print(merge().stderr.decode())

assert read("report").count(b"renamed") == 6667
assert run(PROGRAM, "list", "a.img", "b.img").stdout.count(b"file\t") == 40_000
assert run(PROGRAM, "cat", "/3/3-both.from-second", "a.img", "b.img").stdout == b"b3"

check_joined()
