#!/usr/bin/env python3
"""Joins each kind of volume with each other, and checks what the joined one has kept."""
import itertools
from images import *

KINDS = ["-t ext2", "-t ext3", "-t ext4"]
VARIANTS = ["-t ext4 -O orphan_file,metadata_csum_seed", "-t ext4 -O ^metadata_csum,uninit_bg",
            "-t ext4 -O ^has_journal,^64bit,^flex_bg -I 128",
            "-t ext3 -O orphan_file", "-t ext2 -O metadata_csum",
            "-t ext3 -O extent,huge_file,dir_nlink,extra_isize"]
KEPT = {"has_journal", "metadata_csum", "extent", "huge_file", "dir_nlink"}
write_owners("user 500 700\n")


def first_block(image, path):
    return int(debugfs(image, [f"bmap {path} 0"]).split()[-1])


def expect_merge_keeps_all(first, second):
    print(first, "with", second)
    make_volume("a.img", first, {"/loans/1001.pdf": b"Rabat"})
    make_volume("b.img", second, {"/loans/1001.pdf": b"Casablanca"},
                ["sif /loans/1001.pdf uid 500"])
    had = features("a.img") | features("b.img")
    block = first_block("b.img", "/loans/1001.pdf")
    assert b" 2 data blocks " in merge().stderr
    check_joined()

    moved = "/loans/1001.from-second.pdf"
    assert read("report").decode().splitlines() == [
        *(f"merged\tsecond\t{path}\t{path}" for path in ["/", "/loans"]),
        f"renamed\tsecond\t/loans/1001.pdf\t{moved}",
        "merged\tsecond\t/lost+found\t/lost+found"]
    assert run(PROGRAM, "cat", moved, "a.img", "b.img").stdout == b"Casablanca"
    assert re.search(rb"User: +700 ", debugfs("joined.img", [f"stat {moved}"]))
    assert first_block("joined.img", moved) == block + 16384
    assert features("joined.img") & KEPT == had & KEPT


for first, second in itertools.product(KINDS, KINDS):
    expect_merge_keeps_all(first, second)

for variant in VARIANTS:
    expect_merge_keeps_all(variant, "-t ext4")
    expect_merge_keeps_all("-t ext4", variant)

for kind in KINDS[1:]:
    expect_merge_keeps_all(f"{kind} -J size=4", f"{kind} -J size=8")
    assert field("joined.img", "Total journal blocks") == "1024"

# The second is so large that the descriptors grow into the first's journal.
for kind in KINDS[1:]:
    options = f"{kind} -b 1024 -g 2048 -N 16 -O ^resize_inode"
    make_volume("a.img", f"{options} -J size=1,location=1", size="4M")
    make_volume("b.img", f"{options} -O ^has_journal", size="4G")
    was = first_block("a.img", "<8>")
    merge()
    check_joined()
    assert first_block("joined.img", "<8>") != was
    assert field("joined.img", "Total journal blocks") == "1024"
