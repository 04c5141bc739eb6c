#!/usr/bin/env python3
# Plays pictures in Chromium, to see that no words are written over others in real fonts.
import json
import os
import re
import shutil
import subprocess
import sys
from pathlib import Path
from urllib.parse import unquote

CHROMIUM = shutil.which("chromium") or sys.exit("this test needs chromium on the PATH")

# Asks what's under each text at moments through the loop, and what's over each letter in the chart.
PAGE = """<!doctype html><meta charset="utf-8"><body style="margin: 0; width: 1280px">%s<script>
// The animation's clock doesn't start until just after the page has loaded.
onload = () => setTimeout(() => {
  const svg = document.querySelector("svg");
  const texts = [...svg.querySelectorAll("text")];
  const duration = svg.querySelector("animate").getSimpleDuration();
  const found = {seen: [], overlaps: []};
  svg.pauseAnimations();
  for (const moment of [0, 0.2, 0.4, 0.6, 0.99]) {
    svg.setCurrentTime(moment * duration);
    for (const text of texts) {
      const box = text.getBoundingClientRect();
      for (let x = box.left + 1; x < box.right; x += 4) {
        const here = document.elementsFromPoint(x, (box.top + box.bottom) / 2);
        const owners = new Set(here.map(element => element.closest("text")));
        const words = texts.filter(each => owners.has(each)).map(each => each.textContent);
        found.seen.push(...words.filter(each => !found.seen.includes(each)));
        if (words.length > 1) found.overlaps.push(words);
        if (text.matches(".badge") && here[0] != text) found.overlaps.push([moment, ...words]);
      }
    }
  }
  document.body.textContent = "FOUND" + encodeURIComponent(JSON.stringify(found));
});
</script>"""


def check(games, turns, length, *options):
    Path("games").write_text(games, encoding="utf-8")
    options = [f"--turns={turns}", f"--length={length}", *options]
    subprocess.check_output([os.environ["PROGRAM"], "games", *options])
    picture = Path("chance.svg").read_text(encoding="utf-8")
    Path("page.html").write_text(PAGE % picture, encoding="utf-8")

    flags = ["--headless", "--no-sandbox", "--window-size=1280,2400", "--user-data-dir=profile"]
    flags += ["--virtual-time-budget=5000"]  # This waits for the timeout.
    page = subprocess.check_output(
        [CHROMIUM, *flags, "--dump-dom", "page.html"], stderr=subprocess.DEVNULL, text=True
    )
    found = json.loads(unquote(re.search("FOUND([^<]*)", page)[1]))
    assert not found["overlaps"], found["overlaps"][0]

    # The animation ran, and the whole picture was in the window.
    assert {f"Turn 0 of {turns}", f"Turn {turns} of {turns}"} <= set(found["seen"])
    assert any(words.startswith("The dashed line") for words in found["seen"])
    return found["seen"]


# Games that share a curve, and games whose curves end close together.
BETS = {"A": (1, 18), "B": (2, 12), "C": (8, 4), "D": (35, 1)}
ROULETTE = [f"game {g}\nalways: win {n} at {k}/38, else lose 1" for g, (n, k) in BETS.items()]
assert set(BETS) <= set(check("\n".join(ROULETTE), turns=40, length=1))

PARRONDO = """
game A
  always: win 1 at 49.5%, else lose 1
game B
  if fortune mod 3 = 0: win 1 at 9.5%, else lose 1
  otherwise: win 1 at 74.5%, else lose 1
"""
check(PARRONDO, turns=200, length=5)

CAPITALS = "WHEN THE WHEEL SHOWS A NUMBER WE NAMED, WE WIN MUCH MORE MONEY"
DESCRIPTIONS = [CAPITALS, "an ordinary one " * 9, "W" * 60, "Ж" * 60, "運" * 60, "🎲" * 60]

for start, stake in [(0, 1), (1_000_000, 1), (-1_000_000_000, 1_000_000_000)]:
    games = [
        f"game {name}: {description}\nalways: win {stake} at 1/9, else lose {stake}"
        for name, description in zip("WMABCD", DESCRIPTIONS)
    ]
    check("\n".join([f"start {start}", *games]), turns=14, length=1)
    check("\n".join([f"start {start}", *games]), 14, 1, "--long-run")

# The longest order that mixes games, beside long numbers: W seventeen times, and then M.
LONGEST = """
start -1000000000
game W
  always: lose 999999999
game M
  if fortune mod 1000 = 17: win 1
  otherwise: lose 1000000000
"""
check(LONGEST, turns=18, length=18)

# A long leader in wide letters, with long numbers: M pays on one remainder, and W on the rest.
OVERTAKEN = """
start -999999990
game W
  if fortune mod 15 = 14: lose 999999989
  otherwise: win 999999976
game M
  if fortune mod 15 = 14: win 999999991
  otherwise: lose 999999989
"""
seen = check(OVERTAKEN, 14, 15, "--long-run")
assert f"In the long run the leader is {'W' * 14}M, which wins. It overtakes W, which wins." in seen

# The longest footnote, with a duck that's far from the water.
JACKPOT = "game W\nalways: win 1000000000 at 1/1000000, else lose 1"
seen = check(JACKPOT, 14, 1, f"--duck={'W' * 13}", f"--seed={-2**63}")
assert any(words.endswith(f"13 turns given and the rest from seed {-2**63}.") for words in seen)
