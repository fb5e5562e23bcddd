#!/usr/bin/env python3
"""Damages files in ways that only their sizes show, and has each command answer as e2fsck does."""
from images import *

FLAG = "--drop-duplicates"
LEDGER = bytes(i % 251 + 1 for i in range(12_288))
write("owners", b"user 0 0\ngroup 0 0\nuser 500 700\n")


def is_sound(image):
    return b"? no" not in run("e2fsck", "-fn", image, codes=(0, 4)).stdout


def swap_devices():
    for old, new in [("a.img", "c.img"), ("b.img", "a.img"), ("c.img", "b.img")]:
        os.rename(old, new)


def expect_damaged(words):
    """b.img has to be refused, as the second device and then as the first."""
    assert not is_sound("b.img")
    for device in ["b.img", "a.img"]:
        expect_unsound(device, words)
        expect_unsound(device, words, options=[FLAG])
        swap_devices()


def make_ledgers(kind, theirs, *commands):
    make_volume("a.img", f"-t {kind}", {"/ledger": LEDGER[:4096]})
    make_volume("b.img", f"-t {kind}", {"/ledger": theirs}, commands)


def last_change():
    merge(FLAG)
    join_and_check()
    return re.search(r"(\S+)\tsecond\t/ledger\t", read("report").decode())[1]


print("B: a ledger of three blocks, whose size has shrunk")
for kind in ["ext3", "ext4"]:
    for size in [4096, 8191]:
        make_ledgers(kind, LEDGER, f"sif ledger size {size}")
        expect_damaged("inode 12 has the wrong size")
    make_ledgers(kind, LEDGER, "sif ledger size 8193")
    assert last_change() == "renamed"

make_ledgers("ext4", LEDGER[:4096], "fallocate ledger 1 2")
assert last_change() == "duplicate"
