#!/usr/bin/env python3
"""Merges volumes of many shapes that mke2fs made, and has e2fsck and debugfs judge each result."""
import os
import random
import re
import shutil
from images import *

K, M = 1 << 10, 1 << 20

# The size and mke2fs's options for each volume, and the size of their blocks
SHAPES = [
    (16 * M, "", 16 * M, "", 1024),
    (9 * M + 5 * K, "-I 128", 30 * M, "-I 256", 1024),
    (6 * M, "-g 1024 -O ^resize_inode", 40 * M, "-g 512 -O ^resize_inode,^sparse_super", 1024),
    (20 * M + 2 * K, "-g 2048 -N 300", 7 * M, "-I 512", 2048),
    (8 * M, "", 8 * M, "", 4096),
    (32 * M, "-g 2048 -O flex_bg", 24 * M, "-g 1024 -O sparse_super2,^resize_inode", 4096),
]

# Each shape is tried as ext2, and as one of the other pairs.
KINDS = [("ext4", "ext4"), ("ext3", "ext4"), ("ext4", "ext2"), ("ext2", "ext4"), ("ext4", "ext3")]
CASES = [(shape, kinds) for i, shape in enumerate(SHAPES)
         for kinds in [("ext2", "ext2"), KINDS[i % len(KINDS)]]]


def make_tree(top, rng):
    """Few names, so that folders match and files clash with files and with folders."""
    shutil.rmtree(top, ignore_errors=True)
    files = {}
    for _ in range(60):
        names = rng.choices(["a", "b", "c.pdf", "c.from-second.pdf", "عقد"], k=rng.randint(2, 4))
        path = "/" + "/".join(names)
        if not any(f"{path}/".startswith(f"{p}/") or p.startswith(f"{path}/") for p in files):
            files[path] = rng.randbytes(rng.choice([0, 10, 5000, 13 * K, 60 * K, 300 * K]))
            write(top + path, files[path])
    return files


def data_blocks(image, paths):
    """Returns each file's data blocks, without the pointer blocks that debugfs lists with them."""
    stats = debugfs(image, [f'stat "{path}"' for path in paths]).split(b"debugfs: stat")[1:]
    ranges = [re.findall(rb"\([\d-]+\):(\d+)-?(\d*)", stat) for stat in stats]
    return [[b for low, high in found for b in range(int(low), int(high or low) + 1)]
            for found in ranges]


for case, (shape, kinds) in enumerate(CASES):
    first_size, first_options, second_size, second_options, block = shape
    seed = case // 2
    print("shape", seed, kinds)
    rng = random.Random(seed)
    files = {"first": make_tree("a", rng), "second": make_tree("b", rng)}
    make_image("a.img", "a", first_size, f"-b {block} {first_options}", kinds[0])
    make_image("b.img", "b", second_size, f"-b {block} {second_options}", kinds[1])
    blocks = {"first": data_blocks("a.img", files["first"]),
              "second": data_blocks("b.img", files["second"])}
    write_owners()
    merge("--keep-name", ["first", "second", "newer"][seed % 3])
    check_joined()

    lines = [line.split("\t") for line in read("report").decode().splitlines()]
    moved = {(side, old): new for _, side, old, new in lines}
    shutil.rmtree("out", ignore_errors=True)
    os.mkdir("out")
    debugfs("joined.img", ["rdump / out"])
    assert sum(len(names) for _, _, names in os.walk("out")) == sum(map(len, files.values()))
    for side, offset in [("first", 0), ("second", first_size // block)]:
        new_paths = [moved.get((side, path), path) for path in files[side]]
        assert [read("out" + path) for path in new_paths] == list(files[side].values())
        assert any(blocks[side])
        assert data_blocks("joined.img", new_paths) == [
            [offset + b for b in found] for found in blocks[side]]

    # The backups are usable, and the old volumes' are gone.
    backups = re.findall(rb"Backup superblock at (\d+)", run("dumpe2fs", "joined.img").stdout)
    for backup in backups:
        check("joined.img", "-b", backup.decode(), "-B", str(block))
    joined = read("joined.img")
    found = [at for at in range(0, len(joined), K) if joined[at + 56:at + 60] == b"\x53\xef\1\0"
             or joined[at + 56:at + 60] == b"\x53\xef\0\0"]
    assert set(found) == {K, first_size + K, *(int(b) * block for b in backups)}, found

    # Other tools leave the second device alone, and can add to the joined volume.
    assert b"unsupported feature" in run("e2fsck", "-fn", "b.img", codes=(8,)).stderr
    debugfs("joined.img", ["mkdir /new", "write report /new/report"], writes=True)
    check("joined.img")
