#!/usr/bin/env python3
# Checks the built program against the model with --duck, and tries letters that have no chance.
import random
import subprocess
import sys
from itertools import filterfalse
from pathlib import Path

sys.dont_write_bytecode = True
import model
from checks import check, check_all, run, solve


def check_refusal(lesson, options, letters, order):
    Path("chance.svg").unlink(missing_ok=True)
    try:
        run(lesson, *options, f"--duck={letters}")
    except subprocess.CalledProcessError as refusal:
        assert (refusal.returncode, refusal.stdout) == (2, "") and not Path("chance.svg").exists()
        assert refusal.stderr.startswith("chance: --duck can't be used")
        assert f" on turn {len(letters)} of order {order}," in refusal.stderr
    else:
        raise AssertionError(f"{letters} has no chance in {order}")


# Tosses letters that every tank's duck can follow, and tries the last one that some duck couldn't.
def check_tossed(lesson, *options):
    search, _ = solve(lesson, options)
    luck = random.Random(lesson.title)

    def stuck(tried):
        return [o for o in search.shown if len(model.duck_path(lesson, o, tried)) <= len(tried)]

    letters, refused = "", None
    for _ in range(luck.choice([lesson.turns, luck.randint(1, lesson.turns)])):
        longer = [letters + letter for letter in luck.sample("WLS", 3)]
        refused = next(filter(stuck, longer), refused)
        letters = next(filterfalse(stuck, longer), letters)
    if refused:
        check_refusal(lesson, options, refused, stuck(refused)[0])
    if letters:
        check(lesson, *options, letters=letters)


check_all([model.PARRONDO, *model.HANDMADE, *map(model.generated, range(80))], by=check_tossed)
check_all([model.generated(seed, False) for seed in range(40)], "--long-run", by=check_tossed)

# The rarest runs, which take the duck far from the water. After four turns the leader has a tank.
for lesson in [model.PARRONDO, *model.HANDMADE[:6]]:
    for letter in "WL":
        check(lesson, letters=letter * lesson.turns)
check(model.PARRONDO._replace(turns=4), "--long-run", letters="WWLW")
