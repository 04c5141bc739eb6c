#!/usr/bin/env python3
# Wherever the picture is sent, it arrives whole and alone, and so does the report. No other file
# loses its contents.
import os
import signal
import subprocess
import time
from pathlib import Path
from subprocess import DEVNULL, PIPE

COMMAND = [os.environ["PROGRAM"], "--turns=2", "--length=2", "--exact"]


# Returns standard output and standard error.
def run(out, stdout=PIPE, **options):
    done = subprocess.run([*COMMAND, f"--out={out}"], stdout=stdout, stderr=PIPE, **options)
    assert done.returncode == 0, (out, done.stderr)
    return done.stdout, done.stderr


def run_redirected(out):
    with open("redirected", "wb") as file:
        _, errors = run(out, file)
    return Path("redirected").read_bytes(), errors


report, _ = run("plain.svg")
picture = Path("plain.svg").read_bytes()
assert report.startswith(b"Order A") and picture.endswith(b"</svg>\n")

# The report makes way for a picture on standard output, by whatever name it's sent there.
os.symlink("/dev/stdout", "link-to-stdout")
os.symlink("redirected", "link-to-file")
for out in ["/dev/stdout", "/dev/fd/1", "link-to-stdout"]:
    assert run(out) == (picture, report), out
    assert run_redirected(out) == (picture, report), out
for out in ["redirected", "./redirected", "link-to-file"]:
    assert run_redirected(out) == (picture, report), out

# Otherwise it stays on standard output.
for out, errors in [("plain.svg", b""), ("/dev/null", b""), ("/dev/stderr", picture)]:
    assert run(out) == (report, errors), out
    assert run_redirected(out) == (report, errors), out
assert run("/dev/null", DEVNULL) == (None, b"")

# A report that's lost is an error.
if Path("/dev/full").is_char_device():
    with open("/dev/full", "wb") as full:
        done = subprocess.run([os.environ["PROGRAM"]], stdout=full, stderr=PIPE)
    assert done.returncode == 3 and b"the output is incomplete" in done.stderr

# This is what a shell passes for >(command).
with subprocess.Popen(["cat"], stdin=PIPE, stdout=PIPE) as reader:
    pipe = reader.stdin.fileno()
    assert run(f"/dev/fd/{pipe}", pass_fds=[pipe]) == (report, b"")
    assert reader.communicate()[0] == picture

# A file that isn't a picture is kept, by whatever name it's reached and whoever has it open.
NOTES = b"my notes\n"
notes = Path("notes")
notes.write_bytes(NOTES)
os.symlink("notes", "link-to-notes")
os.link("notes", "other-name")
for out in ["notes", notes.resolve(), "link-to-notes", "other-name"]:
    done = subprocess.run([*COMMAND, f"--out={out}"], capture_output=True)
    assert (done.returncode, done.stdout) == (2, b"") and b"--out" in done.stderr, out
    assert Path(out).read_bytes() == NOTES
with notes.open("ab") as file:
    done = subprocess.run([*COMMAND, "--out=notes"], stdout=file, stderr=PIPE)
assert done.returncode == 2 and notes.read_bytes() == NOTES

# The picture doesn't replace the games, even by way of a link.
GAMES = b"game A\nalways: stay\n"
Path("games").write_bytes(GAMES)
os.symlink("games", "link-to-games")
done = subprocess.run([*COMMAND, "games", "--out=link-to-games"], capture_output=True)
assert done.returncode == 2 and b"would overwrite the games" in done.stderr
assert Path("games").read_bytes() == GAMES

# A standard stream replaces nothing, so it may add the picture to a log.
for out in ["/dev/stdout", "/dev/fd/1", "link-to-stdout", "link-to-notes", "/dev/stderr"]:
    notes.write_bytes(NOTES)
    with notes.open("ab") as file:
        streams = {"stdout": DEVNULL, "stderr": DEVNULL}
        streams["stderr" if out == "/dev/stderr" else "stdout"] = file
        subprocess.run([*COMMAND, f"--out={out}"], check=True, **streams)
    assert notes.read_bytes() == NOTES + picture, out

# A named pipe is only ever written.
os.mkfifo("pipe")
with subprocess.Popen(["cat", "pipe"], stdout=PIPE) as reader:
    assert run("pipe") == (report, b"")
    assert reader.communicate()[0] == picture

# A link is judged by where it leads, before a search that would take days.
os.mkdir("folder")
for name, target in [("to-nowhere", "missing/x.svg"), ("to-folder", "folder")]:
    os.symlink(target, name)
    command = [os.environ["PROGRAM"], "--turns=10000", "--length=18", f"--out={name}"]
    done = subprocess.run(command, capture_output=True, timeout=20)
    assert (done.returncode, done.stdout) == (3, b""), name
os.symlink("folder/new.svg", "to-new")
assert run("to-new") == (report, b"") and Path("folder/new.svg").read_bytes() == picture

# A file that's written during the search is kept too.
command = [os.environ["PROGRAM"], "--turns=20", "--length=16", "--out=late"]
with subprocess.Popen(command, stdout=PIPE, stderr=PIPE) as searching:
    time.sleep(0.1)
    searching.send_signal(signal.SIGSTOP)
    Path("late").write_bytes(NOTES)
    searching.send_signal(signal.SIGCONT)
    assert searching.communicate()[0] == b""
assert searching.returncode == 2 and Path("late").read_bytes() == NOTES
