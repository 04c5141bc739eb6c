#!/usr/bin/env python3
# Runs the examples in README.md, and compares its first lesson with the real file and report.
import os
import re
import subprocess
from pathlib import Path

PROJECT = Path(__file__).resolve().parent.parent
README = (PROJECT / "README.md").read_text(encoding="utf-8")


def blocks(kind):
    return re.findall(rf"^```{kind}\n(.*?)^```$", README, re.DOTALL | re.MULTILINE)


def run(*arguments):
    return subprocess.check_output([os.environ["PROGRAM"], *arguments], text=True)


os.symlink(PROJECT / "examples", "examples")
build, *commands = [line.split() for block in blocks("sh") for line in block.splitlines()]
assert build == ["stet", "build"] and all(command[0] == "tmp/main" for command in commands)
reports = [run(*command[1:]) for command in commands]

assert blocks("games")[0] == Path(commands[0][1]).read_text(encoding="utf-8")
assert blocks("report") == [reports[0]] == [run()]

for games in blocks("games"):
    Path("games").write_text(games, encoding="utf-8")
    run("games")
