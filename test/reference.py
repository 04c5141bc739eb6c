#!/usr/bin/env python3
# Compares what the built program prints and draws for Parrondo's games with Python's own fractions.
import os
import re
import subprocess
from collections import defaultdict
from fractions import Fraction
from itertools import cycle, islice, product
from xml.etree import ElementTree

TURNS = 40
SVG = "{http://www.w3.org/2000/svg}"


def history(order):
    chances = {0: Fraction(1)}
    for game in islice(cycle(order), TURNS):
        after = defaultdict(Fraction)
        for fortune, chance in chances.items():
            wins = Fraction(495 if game == "A" else 95 if fortune % 3 == 0 else 745, 1000)
            after[fortune + 1] += chance * wins
            after[fortune - 1] += chance * (1 - wins)
        chances = after
        yield chances


def mean(chances):
    return sum(fortune * chance for fortune, chance in chances.items())


def check_printed(printed, histories):
    tables = iter(printed.split("\n\n"))
    for order, turns in histories.items():
        player = 0
        for turn, chances in enumerate(turns, 1):
            heading, *rows = next(tables).splitlines()
            assert heading.startswith(f"Order {order}, turn {turn},"), heading
            assert Fraction(heading.split()[-1]) == mean(chances), heading
            assert {int(row.split()[0]): Fraction(row.split()[1]) for row in rows} == chances
            [moved] = [int(row.split()[0]) for row in rows if row.endswith("the player")]
            assert abs(moved - player) == 1, heading
            player = moved


# A browser silently ignores an animation that breaks one of these rules.
def check_animations(picture):
    animations = [element for element in picture.iter() if "keyTimes" in element.attrib]
    assert len({element.get("dur") for element in animations}) == 1
    for element in animations:
        times = [float(time) for time in element.get("keyTimes").split(";")]
        assert times == sorted(times) and times[0] == 0 and times[-1] == 1
        assert len(times) == len(element.get("values").split(";"))


def check_water(picture, histories):
    tanks = [g for g in picture.iter(SVG + "g") if re.match(r"url\(#water", g.get("fill", ""))]
    assert len(tanks) == len(histories)
    for tank, turns in zip(tanks, histories.values()):
        assert sum(float(column.get("height")) for column in tank) > 0.997
        for column in tank:
            fortune = round(float(column.get("x")) + float(column.get("width")) / 2)
            last = float(column[0].get("values").split(";")[-1])
            assert last == float(column.get("height"))
            assert abs(last - turns[-1].get(fortune, 0)) <= 0.00005, fortune


orders = ["".join(games) for length in range(1, 6) for games in product("AB", repeat=length)]
best = max(orders, key=lambda order: mean(list(history(order))[-1]))
histories = {order: list(history(order)) for order in ["A", "B", best]}

printed = subprocess.check_output([os.environ["PROGRAM"], "--exact"], text=True)
check_printed(printed, histories)
picture = ElementTree.parse("chance.svg").getroot()
check_animations(picture)
check_water(picture, histories)
