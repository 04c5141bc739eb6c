#!/usr/bin/env python3
# Compares what the built program prints and draws with the model in model.py.
import os
import re
import subprocess
import sys
from xml.etree import ElementTree

sys.dont_write_bytecode = True
import model
from model import decimal, mean

SVG = "{http://www.w3.org/2000/svg}"


def run(lesson):
    command = [os.environ["PROGRAM"], "--exact"]
    if lesson is not model.PARRONDO:
        with open("games", "w") as file:
            file.write(model.text_of(lesson))
        command += ["games", f"--turns={lesson.turns}", f"--length={lesson.length}"]
        command += [f"--seed={lesson.seed}"]
    return subprocess.check_output(command, text=True)


# Returns the player's fortune after each turn. Fractions are compared as text, so in lowest terms.
def check_turns(paragraphs, lesson, order, turns):
    player, last_change = [lesson.start], 0
    for number, turn in enumerate(turns[1:], 1):
        heading, *rows = next(paragraphs).splitlines()
        game = model.game_name(order, number)
        assert heading == f"Order {order}, turn {number}, game {game}: expected fortune {mean(turn)}"
        listed = [[str(fortune), str(chance)] for fortune, chance in sorted(turn.chances.items())]
        assert [row.removesuffix("<- the player").split() for row in rows] == listed, heading

        [fortune] = [int(row.split()[0]) for row in rows if row.endswith("<- the player")]
        possible = model.possible_outcomes(lesson.games[game], player[-1], last_change)
        last_change = fortune - player[-1]
        assert last_change in [outcome.change for outcome in possible], heading
        player.append(fortune)
    return player


def check_summary(paragraphs, lesson, search):
    def rows(orders):
        return [f"{o} {decimal(search.expected[o])} {search.prospect(o)}" for o in orders]

    tried = model.counted(len(search.expected), "order")
    assert [" ".join(line.split()) for text in paragraphs for line in text.splitlines()] == [
        f"Expected fortune after {model.counted(lesson.turns, 'turn')}, starting from {lesson.start}",
        "Each game alone:",
        *rows(lesson.games),
        f"Best of {tried}, up to length {lesson.length}:",
        *rows(search.ranking[:5]),
        search.verdict(),
    ]


# A browser silently ignores an animation that breaks one of these rules.
def check_animations(picture):
    animations = [element for element in picture.iter() if "keyTimes" in element.attrib]
    assert len({element.get("dur") for element in animations}) == 1
    for element in animations:
        times = [float(time) for time in element.get("keyTimes").split(";")]
        assert times == sorted(times) and times[0] == 0 and times[-1] == 1
        assert len(times) == len(element.get("values").split(";"))


def check_water(picture, histories):
    tanks = [g for g in picture.iter(SVG + "g") if re.match(r"url\(#water", g.get("fill", ""))]
    assert len(tanks) == len(histories)
    for tank, turns in zip(tanks, histories.values()):
        assert sum(float(column.get("height")) for column in tank) > 0.997
        for column in tank:
            fortune = round(float(column.get("x")) + float(column.get("width")) / 2)
            last = float(column[0].get("values").split(";")[-1])
            assert last == float(column.get("height"))
            assert abs(last - turns[-1].chances.get(fortune, 0)) <= 0.00005, fortune


def check(lesson):
    search = model.Search(lesson)
    paragraphs = iter(run(lesson).split("\n\n"))
    for order, turns in search.shown.items():
        check_turns(paragraphs, lesson, order, turns)
    check_summary(paragraphs, lesson, search)

    picture = ElementTree.parse("chance.svg").getroot()
    check_animations(picture)
    if lesson is model.PARRONDO:
        check_water(picture, search.shown)


for lesson in [model.PARRONDO, *model.HANDMADE, *map(model.generated, range(80))]:
    try:
        check(lesson)
    except Exception:
        print(model.text_of(lesson), file=sys.stderr)
        raise
