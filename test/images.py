"""Makes and inspects images with e2fsprogs, for the scripts beside this file."""
import os
import re
import shutil
import subprocess
import sys

os.environ["PATH"] += ":/usr/sbin:/sbin"
PROGRAM = os.environ["PROGRAM"]

if not shutil.which("mke2fs"):
    with open(os.environ["SKIP_FILE"], "w") as reason:
        reason.write("e2fsprogs isn't installed")
    sys.exit(0)


def run(*command, codes=(0,), input=None):
    done = subprocess.run(command, input=input, capture_output=True)
    assert done.returncode in codes, (command, done.returncode, done.stdout[-3000:], done.stderr)
    return done


def write(path, contents):
    os.makedirs(os.path.dirname(path) or ".", exist_ok=True)
    with open(path, "wb") as file:
        file.write(contents)


def read(path):
    with open(path, "rb") as file:
        return file.read()


def make_image(image, folder, size, options="", kind="ext2"):
    # The old bytes aren't zeros, so a block that a merge forgets to clear shows up.
    write(image, b"\xa5" * size)
    run("mke2fs", "-qF", "-t", kind, "-E", "nodiscard", "-d", folder, *options.split(), image)


def debugfs(image, commands, writes=False):
    flags = ["-w"] if writes else []
    return run("debugfs", *flags, "-f", "-", image, input="\n".join(commands).encode()).stdout


def write_owners(extra=""):
    users = "".join(f"user {n} {n}\n" for n in (0, os.getuid()))
    groups = "".join(f"group {n} {n}\n" for n in (0, os.getgid()))
    write("owners", (users + groups + extra).encode())


def plan(*options, codes=(0,)):
    return run(PROGRAM, "plan", "a.img", "b.img", "--owners", "owners", *options, codes=codes)


def merge(*options, codes=(0,)):
    return run(PROGRAM, "merge", "a.img", "b.img", "--owners", "owners", "--report", "report",
               *options, codes=codes)


def check(image, *options):
    """e2fsck exits with 0 after some findings, such as a wrong total, so its words are read too."""
    said = run("e2fsck", "-fn", *options, image).stdout
    assert b"? no" not in said, said


def copy_range(source, start, end, target, target_start):
    """Copies between open files. Holes are skipped, since some images are gigabytes of them."""
    at = start
    while at < end:
        try:
            at = os.lseek(source.fileno(), at, os.SEEK_DATA)
        except OSError:  # Only a hole is left.
            break
        piece = os.pread(source.fileno(), max(0, min(1 << 16, end - at)), at)
        os.pwrite(target.fileno(), piece, target_start + at - start)
        at += len(piece)
    target.truncate(target_start + end - start)


def concatenate(first="a.img", second="b.img"):
    """Puts the devices in joined.img, end to end."""
    with open("joined.img", "wb") as joined:
        for image, start in [(first, 0), (second, os.path.getsize(first))]:
            with open(image, "rb") as device:
                copy_range(device, 0, os.path.getsize(image), joined, start)


def split(at, first="a.img", second="b.img"):
    """Cuts joined.img into two devices again."""
    with open("joined.img", "rb") as joined:
        for image, start, end in [(first, 0, at), (second, at, os.path.getsize("joined.img"))]:
            with open(image, "wb") as device:
                copy_range(joined, start, end, device, 0)


def check_joined():
    """Puts the devices in joined.img, and has e2fsck pass it."""
    concatenate()
    check("joined.img")


def make_volume(image, options, files=None, commands=(), size="64M"):
    """Makes a volume, adds the files, and then runs debugfs's commands.

    Its blocks have 4096 bytes, unless mke2fs's options say otherwise.
    """
    write(image, b"")
    run("mke2fs", "-qF", "-b", "4096", *options.split(), image, size)
    for path, contents in (files or {}).items():
        write("contents", contents)
        folder = os.path.dirname(path)
        making = [] if folder == "/" else [f"mkdir {folder}"]
        debugfs(image, [*making, f"write contents {path}"], writes=True)
    debugfs(image, commands, writes=True)


def field(image, name):
    """Returns what dumpe2fs says of the volume after this name, or None."""
    found = re.search(f"^{name}: +(.*)", run("dumpe2fs", "-h", image).stdout.decode(), re.M)
    return found and found[1]


def features(image):
    return set(field(image, "Filesystem features").split())


def refusals(blamed, pair, viewed, options=()):
    """Each command has to refuse, name the `blamed` device and change nothing.

    `plan` and `merge` are given the `pair` and the options, and `list` and `cat` are given the
    `viewed` devices. Returns the reason that each one gives.
    """
    write("report", b"older")
    before = [read(path) for path in [*pair, "report"]]
    merging = [*pair, "--owners", "owners", *options]
    reasons = []
    for command in [["plan", *merging], ["merge", *merging, "--report", "report"],
                    ["list", *viewed], ["cat", "/x", *viewed]]:
        done = run(PROGRAM, *command, codes=(1,))
        start, said = f"volmerge: {blamed}: ", done.stderr.decode()
        assert said.startswith(start) and done.stdout == b"", done
        reasons.append(said[len(start):])
    assert [read(path) for path in [*pair, "report"]] == before
    return reasons


def expect_unsound(device, *words, options=()):
    """The device is a.img or b.img. Each command has to give these words, and advise e2fsck."""
    for reason in refusals(device, ["a.img", "b.img"], [device], options):
        assert all(part in reason for part in [*words, "e2fsck"]), reason


def expect_crossed(second):
    """Each command has to say that this isn't a.img's second device, and not call it damage."""
    for reason in refusals(second, ["a.img", second], ["a.img", second]):
        assert reason.startswith("it doesn't belong") and "e2fsck" not in reason, reason


def resize(image, *sizes, options=()):
    """Takes the volume through these sizes, and has e2fsck pass the last."""
    for size in sizes:
        run("e2fsck", "-fy", image, codes=(0, 1))
        run("resize2fs", *options, image, size)
    check(image)


def backup_groups(image):
    return [int(group) for group in (field(image, "Backup block groups") or "").split()]
