#!/usr/bin/env python3
"""Damages files in ways that only a size or a hash shows. Each command has to agree with e2fsck."""
import random
import struct
from images import *

FLAG = "--drop-duplicates"
LEDGER = bytes(i % 251 + 1 for i in range(12_288))
write("owners", b"user 0 0\ngroup 0 0\nuser 500 700\n")


def is_sound(image):
    return b"? no" not in run("e2fsck", "-fn", image, codes=(0, 4)).stdout


def swap_devices():
    for old, new in [("a.img", "c.img"), ("b.img", "a.img"), ("c.img", "b.img")]:
        os.rename(old, new)


def expect_damaged(words):
    """b.img has to be refused, as the second device and then as the first."""
    assert not is_sound("b.img")
    for device in ["b.img", "a.img"]:
        expect_unsound(device, words)
        expect_unsound(device, words, options=[FLAG])
        swap_devices()


def make_ledgers(kind, theirs, *commands):
    make_volume("a.img", f"-t {kind}", {"/ledger": LEDGER[:4096]})
    make_volume("b.img", f"-t {kind}", {"/ledger": theirs}, commands)


def ledger_change():
    merge(FLAG)
    check_joined()
    return re.search(r"(\S+)\tsecond\t/ledger\t", read("report").decode())[1]


print("A ledger of three blocks, whose size has shrunk")
for kind in ["ext3", "ext4"]:
    for size in [4096, 8191]:
        make_ledgers(kind, LEDGER, f"sif ledger size {size}")
        expect_damaged("inode 12 has the wrong size")
    make_ledgers(kind, LEDGER, "sif ledger size 8193")
    assert ledger_change() == "renamed"

    # e2fsck passes this too, but the third block still has the only copy of its bytes.
    make_ledgers(kind, LEDGER, "sif ledger size 8192")
    make_volume("a.img", f"-t {kind}", {"/ledger": LEDGER[:8192]})
    assert ledger_change() == "renamed"

make_ledgers("ext4", LEDGER[:4096], "fallocate ledger 1 2")
assert ledger_change() == "duplicate"

print("Drawn sizes, for files with holes and reserved space")
verdicts = set()
for seed in range(150):
    rng = random.Random(seed)
    kind, block = rng.choice(["ext2", "ext4"]), rng.choice([1024, 4096])
    count = rng.choice([1, 2, 3, 13, 14, 300])
    commands = [f"punch f {rng.randrange(count)} {rng.randrange(count, count + 2) - 2}"]
    if kind == "ext4":
        commands += [f"fallocate f 0 {count + 2}", "sif f flags 0x180000"]  # The flag is verity's.
    size = max(0, rng.choice([0, count - 2, count - 1, count]) * block + rng.choice([-1, 0, 1]))
    commands = [command for command in commands if rng.random() < 0.3] + [f"sif f size {size}"]
    make_volume("b.img", f"-t {kind} -b {block}", {"/f": b"x" * count * block}, commands, "8M")
    print(seed, kind, block, count, commands)
    verdicts.add(sound := is_sound("b.img"))
    run(PROGRAM, "list", "b.img", codes=(0 if sound else 1,))
assert verdicts == {True, False}


def make_secret(inode_size, name, value, stored, at):
    """Gives the second's /s an attribute, and flips a bit `at` bytes into what's `stored` of it."""
    write("value", value)
    make_volume("a.img", f"-t ext3 -I {inode_size}")
    make_volume("b.img", f"-t ext3 -I {inode_size}", {"/s": b"secret"},
                [f"ea_set -f value /s {name}"])
    image = bytearray(read("b.img"))
    image[image.index(stored) + at] ^= 4
    write("b.img", image)


print("A list that gave user 500 nothing now lets that user read")
RULE = "02000000f4010000"
LIST = f"02000000 01000600ffffffff {RULE} 04000400ffffffff 10000600ffffffff 20000000ffffffff"
make_secret(128, "system.posix_acl_access", bytes.fromhex(LIST), bytes.fromhex(RULE), 2)
expect_damaged("an attribute of inode 12 has the wrong hash")

print("Another attribute, which has no hash if it's in the inode")
make_secret(128, "user.note", b"abcdefgh", b"abcdefgh", 0)
expect_damaged("an attribute of inode 12 has the wrong hash")
make_secret(256, "user.note", b"abcdefgh", b"abcdefgh", 0)
merge()
check_joined()


def entry_hash(name, value, is_signed):
    """Older kernels took a name's bytes as signed."""
    found = 0
    for byte in name:
        found = (found << 5 | found >> 27) ^ (byte - 256 if is_signed and byte > 127 else byte)
        found &= 0xFFFFFFFF
    for at in range(0, len(value), 4):
        found = (found << 16 | found >> 16) & 0xFFFFFFFF ^ int.from_bytes(value[at:at + 4], "little")
    return found


print("Drawn attributes, with each kind of hash, and a bit flipped in any part that it covers")
verdicts = set()
for seed in range(200):
    rng = random.Random(seed)
    inode_size, path = rng.choice([128, 256]), rng.choice(["/f", "/lost+found", "/"])
    name, value = rng.choice(["remark", "ملاحظة"]), rng.randbytes(rng.choice([0, 1, 7, 8, 301]))
    write("value", value)
    make_volume("b.img", f"-I {inode_size}", {"/f": b"x"},
                [f"ea_set {path} user.a 1", f"ea_set -f value {path} user.{name}"], "1M")
    image, name = bytearray(read("b.img")), name.encode()
    name_at = image.index(name)
    entry = struct.unpack_from("<BBHIII", image, name_at - 16)
    header_at = image.rindex(b"\0\0\2\xea", 0, name_at)
    value_at = header_at + entry[2] + (4 if header_at % 4096 else 0)
    assert image[value_at:value_at + len(value)] == value

    hashes = [0, entry_hash(name, value, False), entry_hash(name, value, True)]
    struct.pack_into("<I", image, name_at - 4, rng.choice(hashes))
    padded = range(value_at, value_at + (len(value) + 3) // 4 * 4)
    for at in rng.choice([[], [name_at - 4], [name_at + 1], padded[:1], padded[-1:]]):
        image[at] ^= 1 << rng.randrange(8)
    write("b.img", image)
    print(seed, inode_size, path, name, len(value))
    verdicts.add(sound := is_sound("b.img"))
    run(PROGRAM, "list", "b.img", codes=(0 if sound else 1,))
assert verdicts == {True, False}
