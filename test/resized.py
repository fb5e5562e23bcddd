#!/usr/bin/env python3
"""Resizes joined volumes with resize2fs, and gives them to each command, whole and split again."""
import random
from images import *

M = 1 << 20
OWNERS = ["--owners", "owners"]
write_owners()


def join(text, options, size=64 * M):
    """Leaves the joined volume in a.img. Its /x is from the second device."""
    make_volume("a.img", options, size=f"{size >> 10}K")
    make_volume("b.img", options, {"/x": text}, size=f"{size >> 10}K")
    os.truncate("a.img", size)  # mke2fs leaves off a last group that's too small.
    merge()
    append_second()


def split(at, second="b.img"):
    run("dd", "if=a.img", f"of={second}", "bs=64K", f"skip={at}", "iflag=skip_bytes", "conv=sparse")
    os.truncate("a.img", at)


def refusal(*arguments):
    return run(PROGRAM, *arguments, codes=(1,)).stderr.decode()


def expect_done(text):
    before = read("a.img"), read("b.img"), read("report")
    assert run(PROGRAM, "cat", "/x", "a.img", "b.img").stdout == text
    assert merge().stderr == b"these volumes were already joined\n"
    assert "has already been run" in refusal("plan", "a.img", "b.img", *OWNERS)
    assert (read("a.img"), read("b.img"), read("report")) == before


def expect_size_kept(size, change):
    os.truncate("a.img", size + change)
    assert merge(codes=(1,)).stderr.startswith(f"volmerge: a.img: it had {size} bytes".encode())
    os.truncate("a.img", size)


def expect_crossed(second):
    assert refusal("list", "a.img", second).startswith(f"volmerge: {second}: it doesn't belong")


print("D: two pairs that are shrunk or grown, and split again")
for size in ["100M", "200M"]:
    for text, second in [(b"theirs", "d.img"), (b"ours", "b.img")]:
        join(text, "-t ext4")
        resize("a.img", size)
        split(64 * M, second)
    expect_done(b"ours")
    expect_crossed("d.img")
    expect_size_kept(64 * M, 4096)

print("Drawn sizes")
for seed in range(30):
    rng = random.Random(seed)
    block, size = rng.choice([1024, 2048, 4096]), rng.randrange(8 * M, 12 * M, 4096)
    options = f"-t {rng.choice(['ext2', 'ext4'])} -b {block} -g 1024 -N 256 -O ^has_journal"
    sizes = [f"{int(size * rng.uniform(1.2, 3)) >> 10}K" for _ in range(rng.choice([1, 2]))]
    print(seed, options, size, sizes)
    for text, second in [(b"theirs", "d.img"), (b"ours", "b.img")]:
        join(text, options, size)
        resize("a.img", *sizes)
        split(size, second)
    expect_done(b"ours")
    expect_crossed("d.img")
    expect_size_kept(size, rng.choice([100, 4096, M]))

print("A volume that has shrunk to fit its first device, and whose second is still there")
join(b"ours", "-t ext4")
split(64 * M)
write("whole.img", read("a.img") + read("b.img"))
resize("whole.img", "48M")
write("a.img", read("whole.img").ljust(64 * M, b"\0"))
expect_done(b"ours")
