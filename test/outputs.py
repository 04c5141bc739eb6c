#!/usr/bin/env python3
# Wherever the picture is sent, it arrives whole and alone, and so does the report.
import os
import subprocess
from pathlib import Path
from subprocess import DEVNULL, PIPE

COMMAND = [os.environ["PROGRAM"], "--turns=2", "--length=2", "--exact"]


# Returns standard output and standard error.
def run(out, stdout=PIPE, **options):
    done = subprocess.run([*COMMAND, f"--out={out}"], stdout=stdout, stderr=PIPE, **options)
    assert done.returncode == 0, (out, done.stderr)
    return done.stdout, done.stderr


def run_redirected(out):
    with open("redirected", "wb") as file:
        _, errors = run(out, file)
    return Path("redirected").read_bytes(), errors


report, _ = run("plain.svg")
picture = Path("plain.svg").read_bytes()
assert report.startswith(b"Order A") and picture.endswith(b"</svg>\n")

# The report makes way for a picture on standard output, by whatever name it's sent there.
os.symlink("/dev/stdout", "link-to-stdout")
os.symlink("redirected", "link-to-file")
for out in ["/dev/stdout", "/dev/fd/1", "link-to-stdout"]:
    assert run(out) == (picture, report), out
    assert run_redirected(out) == (picture, report), out
for out in ["redirected", "./redirected", "link-to-file"]:
    assert run_redirected(out) == (picture, report), out

# Otherwise it stays on standard output.
for out, errors in [("plain.svg", b""), ("/dev/null", b""), ("/dev/stderr", picture)]:
    assert run(out) == (report, errors), out
    assert run_redirected(out) == (report, errors), out
assert run("/dev/null", DEVNULL) == (None, b"")

# This is what a shell passes for >(command).
with subprocess.Popen(["cat"], stdin=PIPE, stdout=PIPE) as reader:
    pipe = reader.stdin.fileno()
    assert run(f"/dev/fd/{pipe}", pass_fds=[pipe]) == (report, b"")
    assert reader.communicate()[0] == picture
