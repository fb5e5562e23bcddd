#!/usr/bin/env python3
"""Cuts off merges of ext4 volumes, lets e2fsck try each device, and then finishes them."""
import resource
import signal
from images import *

M = 1 << 20
write_owners()


def limit_writes():
    """The merge's journal and markers are below this, and some of its bookkeeping is above."""
    signal.signal(signal.SIGXFSZ, signal.SIG_IGN)
    resource.setrlimit(resource.RLIMIT_FSIZE, (12 * M, 12 * M))


for first, second in [("ext4", "ext4"), ("ext2", "ext4"), ("ext4", "ext3")]:
    make_volume("a.img", f"-t {first} -g 1024", {"/w": b"www"}, size="16M")
    make_volume("b.img", f"-t {second} -g 1024", {"/x": b"xxx"}, size="16M")
    untouched = read("a.img"), read("b.img")
    cut = subprocess.run(
        [PROGRAM, "merge", "a.img", "b.img", "--owners", "owners", "--report", "report"],
        preexec_fn=limit_writes, capture_output=True)
    assert cut.returncode == 3, cut
    halfway = read("a.img"), read("b.img")
    merge()
    done = read("a.img"), read("b.img")

    for state in [
        (untouched[0], halfway[1][:1536] + untouched[1][1536:]),  # Only the second is marked.
        halfway,
        (halfway[0][:1536] + done[0][1536:], done[1]),  # Only the last sector is left.
    ]:
        write("a.img", state[0])
        write("b.img", state[1])
        concatenate()
        for image in ["a.img", "b.img", "joined.img"]:
            before = read(image)
            if b"volmerge" in before[:2048]:
                assert b"unsupported feature" in run("e2fsck", "-fy", image, codes=(8,)).stderr
                assert read(image) == before

        merge()
        assert (read("a.img"), read("b.img")) == done
    check_joined()
