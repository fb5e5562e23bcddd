#!/usr/bin/env python3
"""Resizes joined volumes with resize2fs, and gives them to each command, whole and split again."""
import random
from images import *

M = 1 << 20
write_owners()


def make_joined(text, options, size=64 * M):
    """Leaves the joined volume in joined.img. Its /x is from the second device."""
    make_volume("a.img", options, size=f"{size >> 10}K")
    make_volume("b.img", options, {"/x": text}, size=f"{size >> 10}K")
    os.truncate("a.img", size)  # mke2fs leaves off a last group that's too small.
    merge()
    concatenate()


def expect_done(text):
    before = read("a.img"), read("b.img"), read("report")
    assert run(PROGRAM, "cat", "/x", "a.img", "b.img").stdout == text
    assert merge().stderr == b"these volumes were already joined\n"
    assert b"has already been run" in plan(codes=(1,)).stderr
    assert (read("a.img"), read("b.img"), read("report")) == before


def expect_size_kept(size, change):
    os.truncate("a.img", size + change)
    assert merge(codes=(1,)).stderr.startswith(f"volmerge: a.img: it had {size} bytes".encode())
    os.truncate("a.img", size)


print("Two pairs that are shrunk or grown, and split again")
for size in ["100M", "200M"]:
    for text, second in [(b"theirs", "d.img"), (b"ours", "b.img")]:
        make_joined(text, "-t ext4")
        resize("joined.img", size)
        split(64 * M, second=second)
    expect_done(b"ours")
    expect_crossed("d.img")
    expect_size_kept(64 * M, 4096)

print("Drawn sizes")
for seed in range(30):
    rng = random.Random(seed)
    block, size = rng.choice([1024, 2048, 4096]), rng.randrange(8 * M, 12 * M, 4096)
    options = f"-t {rng.choice(['ext2', 'ext4'])} -b {block} -g 1024 -N 256 -O ^has_journal"
    sizes = [f"{int(size * rng.uniform(1.2, 3)) >> 10}K" for _ in range(rng.choice([1, 2]))]
    print(seed, options, size, sizes)
    for text, second in [(b"theirs", "d.img"), (b"ours", "b.img")]:
        make_joined(text, options, size)
        resize("joined.img", *sizes)
        split(size, second=second)
    expect_done(b"ours")
    expect_crossed("d.img")
    expect_size_kept(size, rng.choice([100, 4096, M]))

print("A volume that has shrunk to fit its first device, and whose second is still there")
make_joined(b"ours", "-t ext4")
resize("joined.img", "48M")
write("a.img", read("joined.img").ljust(64 * M, b"\0"))
expect_done(b"ours")


def add_second_backup():
    """Past builds put one in the last group that had room, and resize2fs moves it."""
    blocks = int(field("joined.img", "Block count"))
    last = (blocks - 2) // int(field("joined.img", "Blocks per group"))
    debugfs("joined.img", [f"ssv backup_bgs[1] {last}"], writes=True)


def marker_at():
    block = int(debugfs("joined.img", ["bmap <5> 0"]).split()[-1])
    return block * int(field("joined.img", "Block size"))


print("Resizes that move the second's marker, or would if there were two backups")
for block, sizes, has_two_backups in [(4096, ["48M", "200M"], False), (1024, ["70M"], False),
                                      (1024, ["70M"], True)]:
    make_joined(b"ours", f"-t ext4 -b {block}")
    if has_two_backups:
        add_second_backup()
    resize("joined.img", *sizes)
    assert (marker_at() < 64 * M) == (has_two_backups or block == 4096)
    assert b"\t/x\n" in run(PROGRAM, "list", "joined.img").stdout
    run("cp", "joined.img", "whole.img")
    split(64 * M)
    expect_done(b"ours")

    for image, other in [("a.img", "b.img"), ("b.img", "a.img")]:
        run("cp", "whole.img", image)
        make_volume(other, f"-t ext4 -b {block}", {"/y": b"third"})
        assert merge().stderr.startswith(b"joined: ")
        assert run(PROGRAM, "cat", "/x", "a.img", "b.img").stdout == b"ours"
        check_joined()

print("Drawn resizes that may put the marker on either device")
seen = set()
for seed in range(40):
    rng = random.Random(seed)
    block, size = rng.choice([1024, 2048, 4096]), rng.choice([8, 12]) * M
    kind, is_full = rng.choice(["ext2", "ext4"]), rng.random() < 0.4
    group_size = 4 * M if is_full else block * rng.choice([1024, 4096])
    options = f"-t {kind} -b {block} -g {group_size // block} -N 256 -O ^has_journal"
    sizes = [f"{int(size * rng.uniform(*span)) >> 10}K" for span in [(0.2, 1), (1.5, 3)]]
    if is_full:  # A backup takes the marker's place, and the first device has no room for that.
        sizes = [f"{size + group_size >> 10}K"]
    print(seed, options, size, sizes)
    for text, second in [(b"theirs", "d.img"), (b"ours", "b.img")]:
        make_joined(text, options, size)
        if is_full:
            add_second_backup()
            run("e2fsck", "-fy", "joined.img", codes=(0, 1))
            write("filler", b"f" * size)
            debugfs("joined.img", ["write filler filler"], writes=True)
        resize("joined.img", *sizes, options=["-f"])  # It overestimates the smallest size.
        assert run(PROGRAM, "cat", "/x", "joined.img").stdout == text
        has_marker = marker_at() >= size
        has_backup = any(group * group_size >= size for group in backup_groups("joined.img"))
        seen.add((has_marker, marker_at() > size + 1024 if has_marker else has_backup))
        split(size, second=second)

    # Only a second with neither the marker nor a backup can't be told from another pair's.
    expect_done(b"ours")
    if has_marker or has_backup:
        expect_crossed("d.img")
        expect_size_kept(size, 4096)
    make_volume("d.img", options, size="32M")
    expect_crossed("d.img")
assert len(seen) == 4, seen

print("A volume that has lost its backup, as e2image leaves one, and has a volume in a file")
make_joined(b"ours", "-t ext4")
resize("joined.img", "48M", "200M")
make_volume("d.img", "-t ext4", size="1M")
write("filler", read("d.img")[:4096] * 20_000)
debugfs("joined.img", ["write filler filler", "zap_block 32768"], writes=True)
assert read("joined.img")[64 * M:][:4096] == read("d.img")[:4096]
check("joined.img")
assert run(PROGRAM, "cat", "/x", "joined.img").stdout == b"ours"
os.rename("joined.img", "a.img")
make_volume("b.img", "-t ext4")
assert merge().stderr.startswith(b"joined: ")
