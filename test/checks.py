# Compares what the built program prints and draws for a lesson with the model in model.py.
# reference.py and duck.py choose the lessons.
import os
import subprocess
import sys
from collections import Counter
from itertools import islice, permutations
from math import dist, gcd

import model
import viewer
from long_run import LongRun
from model import decimal, mean


def run(lesson, *options):
    command = [os.environ["PROGRAM"], "--exact", *options]
    if lesson is not model.PARRONDO:
        with open("games", "w") as file:
            file.write(model.text_of(lesson))
        command += ["games", f"--turns={lesson.turns}", f"--length={lesson.length}"]
        command += [f"--seed={lesson.seed}"]
    return subprocess.check_output(command, text=True, stderr=subprocess.PIPE)


# Returns the player's fortune after each turn. Fractions are compared as text, so in lowest terms.
def check_turns(paragraphs, lesson, order, turns):
    player, last_change = [lesson.start], 0
    for number, turn in enumerate(turns[1:], 1):
        heading, *rows = next(paragraphs).splitlines()
        game = model.game_name(order, number)
        title = f"Order {order}, turn {number}, game {game}"
        assert heading == f"{title}: expected fortune {mean(turn)}"
        listed = [[str(fortune), str(chance)] for fortune, chance in sorted(turn.chances.items())]
        assert [row.removesuffix("<- the player").split() for row in rows] == listed, heading

        [fortune] = [int(row.split()[0]) for row in rows if row.endswith("<- the player")]
        possible = model.possible_outcomes(lesson.games[game], player[-1], last_change)
        last_change = fortune - player[-1]
        assert last_change in [outcome.change for outcome in possible], heading
        player.append(fortune)
    return player


def lines_of(paragraphs):
    return [" ".join(line.split()) for text in paragraphs for line in text.splitlines()]


def check_summary(paragraphs, lesson, search):
    def rows(orders):
        return [f"{o} {decimal(search.expected[o])} {search.prospect(o)}" for o in orders]

    played = model.counted(lesson.turns, "turn")
    tried = model.counted(len(search.expected), "order")
    assert lines_of(islice(paragraphs, 4)) == [
        f"Expected fortune after {played}, starting from {lesson.start}",
        "Each game alone:",
        *rows(lesson.games),
        f"Best of {tried}, up to length {lesson.length}:",
        *rows(search.ranking[:5]),
        search.verdict(),
    ]


def check_long_run_summary(paragraphs, lesson, search, long_run):
    def rows(orders):
        return [f"{o} {long_run.gains[o]} {long_run.prospect(o)}" for o in orders]

    def shares(order):
        parts = long_run.shares[order]
        assert sum(parts.values()) == 1
        return ", ".join(f"{name}{number} {part}" for (name, number), part in parts.items())

    assert lines_of(paragraphs) == [
        "Long-run gain per turn",
        "Each game alone:",
        *rows(lesson.games),
        f"Leaders of {model.counted(len(search.expected), 'order')}, up to length {lesson.length}:",
        *rows(long_run.listed),
        "Share of turns under each rule:",
        *(f"{order}: {shares(order)}" for order in search.shown),
        long_run.verdict(),
    ]


# A browser silently ignores an animation that breaks one of these rules.
def check_animations(picture):
    animations = [element for element in picture.iter() if "keyTimes" in element.attrib]
    assert len({element.get("dur") for element in animations}) == 1
    for element in animations:
        times = [float(time) for time in element.get("keyTimes").split(";")]
        assert times == sorted(times) and times[0] == 0 and times[-1] == 1
        assert len(times) == len(element.get("values").split(";"))


def by_column(axes, turn):
    levels = Counter()
    for fortune, chance in turn.chances.items():
        levels[axes.column_of(fortune)] += chance
    return levels


# The tolerances here and below are the rounding of the numbers in the SVG.
def check_water(card, axes, moment, turn):
    left, floor = viewer.value(card.pan, "transform", moment)
    across, up = viewer.value(card.zoom, "transform", moment)
    assert floor == 0 and abs(up - axes.y_of(1)) < 0.00051

    drawn = {}
    for rect in card.columns:
        x = left + across * (float(rect.get("x")) + float(rect.get("width")) / 2)
        column = axes.column_at(x)
        assert abs(x - axes.middle_of(column)) < 0.07 and column not in drawn
        [drawn[column]] = viewer.value(rect, "height", moment)

    levels = by_column(axes, turn)
    for column, height in drawn.items():
        assert abs(height - levels[column]) <= 0.00005 + 1e-12, (column, height)
    assert sum(levels[column] for column in axes.in_view()) >= 0.998
    assert sum(drawn[column] for column in axes.in_view()) > 0.997
    assert max(drawn.values()) <= axes.ceiling


def is_at(point, x, y):
    return abs(point[0] - x) < 0.07 and abs(point[1] - y) < 0.07


def check_markers(card, axes, moment, lesson, turn, player):
    column = axes.column_of(player)
    surface = axes.y_of(by_column(axes, turn)[column])
    assert column in axes.in_view()
    assert is_at(viewer.value(card.duck, "transform", moment), axes.middle_of(column), surface)
    assert is_at(viewer.value(card.wedge, "transform", moment), axes.x_of(mean(turn)), 0)
    assert is_at(viewer.value(card.start_line, "transform", moment), axes.x_of(lesson.start), 0)
    readout = viewer.words(viewer.only_seen(card.readouts, moment))
    assert readout == f"duck {player}expected {decimal(mean(turn))}"


# The duck goes straight from one column to the next, and visits no other on its way.
def check_hop(card, pour, before, after):
    begins, ends = viewer.lifetime(pour)
    times, _ = viewer.keys(viewer.animation_of(card.duck, "transform"))
    path = [viewer.value(card.duck, "transform", t)[0] for t in times if begins <= t <= ends]
    assert path == sorted(path, reverse=after < before)


def check_jets(axes, pour, turn):
    flows = Counter()
    for (source, target), chance in turn.flows.items():
        flows[axes.column_of(source), axes.column_of(target)] += chance

    drawn = {}
    for jet in pour.iter("path"):
        source, *_, target, _ = viewer.numbers(jet.get("d"))
        ends = axes.column_at(source), axes.column_at(target)
        assert ends in flows and ends not in drawn
        drawn[ends] = float(jet.get("stroke-width"))

    for ends, chance in flows.items():
        thickness = chance / axes.ceiling * min(axes.pitch * 0.8, 28)
        if ends in drawn:
            assert abs(drawn[ends] - thickness) < 0.0051
        else:
            assert thickness < 0.15 + 1e-9 or not set(ends) & set(axes.in_view())


def check_heading(card, order):
    if len(order) == 1:
        assert viewer.words(card.heading).startswith(f"{order} alone")
        return

    box, *letters = card.heading.find("g")
    assert "".join(map(viewer.words, letters)) == order
    for number, pour in enumerate(card.pours, 1):
        x = float(letters[(number - 1) % len(order)].get("x"))
        assert all(viewer.value(box, "transform", t) == [x, 0] for t in viewer.lifetime(pour))


def check_chart(chart, lesson, search, moments):
    for curve, dot, turns in zip(chart.curves, chart.dots, search.shown.values(), strict=True):
        assert len(curve) == 2 * len(turns)
        for moment, number, _ in moments:
            x = chart.width * number / lesson.turns
            y = chart.y_of(mean(turns[number]) - lesson.start)
            assert -0.07 < y < chart.height + 0.07 and is_at(curve[2 * number:], x, y)
            assert is_at(viewer.value(dot, "transform", moment), x, y)
            assert abs(viewer.value(chart.revealed, "width", moment)[0] - x) < 0.07


# A viewer goes by a curve's color and any name on its dot, and these have to fit just its own tank.
def check_chart_key(chart, cards):
    for card, color, dot in zip(cards, chart.colors, chart.dots, strict=True):
        circle = dot.find("circle")
        assert circle.get("stroke" if circle.get("fill") == "none" else "fill") == color
        name = viewer.words(dot)
        fitting = [other for other in cards if other.color == color and name in ("", other.name)]
        assert fitting == [card], [other.name for other in fitting]


# How near a dot, a letter or a line comes to a point.
def distance(shape, point):
    (x, y), (to_x, to_y) = shape.at, shape.to or shape.at
    along = (point[0] - x) * (to_x - x) + (point[1] - y) * (to_y - y)
    along = min(max(along / (dist((x, y), (to_x, to_y)) ** 2 or 1), 0), 1)
    return dist(point, (x + along * (to_x - x), y + along * (to_y - y))) - shape.radius


# Each game's letter is on a disc of its color, which is inside the card and which nothing touches.
# It's at the end of its curve, or a line of that color joins them. Returns the heights of both.
def check_letters(chart, lesson, moment):
    drawn = [shape for dot in chart.dots for shape in viewer.shapes(dot, moment)]
    letters = [shape for shape in drawn if shape.tag == "text"]
    assert [letter.words for letter in letters] == list(lesson.games)

    heights = []
    for letter, dot, color in zip(letters, chart.dots, chart.colors):
        disc = drawn[drawn.index(letter) - 1]
        assert (disc.tag, disc.at, disc.color) == ("circle", letter.at, color) and disc.radius >= 7
        for at, origin, size in zip(disc.at, chart.origin, chart.card_size):
            assert disc.radius <= origin + at <= size - disc.radius, letter

        end = viewer.value(dot, "transform", moment)
        touching = [
            shape for shape in drawn
            if shape is not disc and shape is not letter
            and distance(shape, disc.at) < disc.radius + 0.3
        ]
        if is_at(disc.at, *end):
            assert not touching, (letter, touching)
        else:
            [line] = touching
            assert (line.tag, line.color) == ("line", color) and is_at(line.at, *end)
        heights.append((end[1], disc.at[1]))
    return heights


# The letters are clear while the water pours, too. At rest, they're in the order of their curves.
def check_all_letters(chart, lesson, card):
    for begins, ends in map(viewer.lifetime, card.pours):
        for along in [0.1, 0.3, 0.45, 0.6, 0.8]:
            check_letters(chart, lesson, begins + along * (ends - begins))
    for moment in {moment for moment, _, _ in moments_at_rest(card)}:
        heights = check_letters(chart, lesson, moment)
        for (end, letter), (lower_end, other) in permutations(heights, 2):
            assert letter < other or end > lower_end - 0.07


def check_ranking(picture, lesson, search):
    *_, side, _ = picture.findall("g")
    title, note, *cells = map(viewer.words, side.findall("g")[-1].iter("text"))
    assert title == f"Best of {model.counted(len(search.expected), 'order')}"
    assert note == f"by expected fortune after {model.counted(lesson.turns, 'turn')}"
    ranked = [cell for order in search.ranking for cell in (order, decimal(search.expected[order]))]
    assert cells == ranked[:max(len(cells), 10)]
    assert viewer.words(picture.find("title")) == search.verdict()
    assert search.verdict() in map(viewer.words, picture.findall("text"))


# Each turn is looked at as it has just poured, and as the next begins to, perhaps after a zoom.
# Returns each moment, the turn that has been played by then, and the turn on the counter.
def moments_at_rest(card):
    moments = [(0, 0, 0)]
    for number, pour in enumerate(card.pours, 1):
        begins, ends = viewer.lifetime(pour)
        moments += [(begins, number - 1, number), (ends, number, number)]
    return moments + [(1, number, number), (viewer.STILL, number, number)]


# `players` has the fortunes that were printed for each order, which the ducks have to follow.
def check_picture(picture, lesson, search, players):
    check_animations(picture)
    fortunes = [f for turns in search.shown.values() for turn in turns for f in turn.chances]
    step = gcd(*(fortune - lesson.start for fortune in fortunes)) or 1
    per_column = int(viewer.text_starting(picture, "Each column holds").split()[3].replace(",", ""))

    for card, (order, turns) in zip(viewer.cards(picture), search.shown.items(), strict=True):
        assert len(card.pours) == lesson.turns
        for moment, number, counter in moments_at_rest(card):
            assert viewer.turn_counter(picture, moment) == f"Turn {counter} of {lesson.turns}"
            axes = viewer.Axes(card, moment, step, per_column)
            check_water(card, axes, moment, turns[number])
            check_markers(card, axes, moment, lesson, turns[number], players[order][number])

        for number, pour in enumerate(card.pours, 1):
            axes = viewer.Axes(card, viewer.lifetime(pour)[0], step, per_column)
            check_jets(axes, pour, turns[number])
            check_hop(card, pour, *players[order][number - 1:number + 1])
        check_heading(card, order)

    check_chart(viewer.Chart(picture), lesson, search, moments_at_rest(card))
    check_chart_key(viewer.Chart(picture), viewer.cards(picture))
    check_all_letters(viewer.Chart(picture), lesson, card)
    check_ranking(picture, lesson, search)


def check_long_run_picture(picture, search, long_run):
    *_, verdict, last_line = map(viewer.words, picture.findall("text"))
    assert (verdict, last_line) == (search.verdict(), long_run.verdict())
    for card, order in zip(viewer.cards(picture), search.shown, strict=True):
        mark = "Long-run leader" if order == long_run.leader else ""
        gain = f"long-run gain {decimal(long_run.gains[order])} per turn"
        assert list(map(viewer.words, card.long_run)) == [gain + mark]
        assert card.name == (order if len(order) == 1 else
                             "Best order" if order == search.best else "Leader")


def check_footnote(picture, lesson, letters):
    given, seed = f"{model.counted(len(letters), 'turn')} given", f"seed {lesson.seed}"
    luck = given if len(letters) == lesson.turns else f"{given} and the rest from {seed}"
    footnote = viewer.text_starting(picture, "The dashed line")
    assert footnote.endswith(f"one player, with {luck if letters else seed}.")


def solve(lesson, options):
    search = model.Search(lesson)
    long_run = LongRun(lesson, search) if "--long-run" in options else None
    if long_run:
        search.shown[long_run.leader] = model.history(lesson, long_run.leader)
    return search, long_run


# Only the players are compared with anything that depends on the letters.
def check(lesson, *options, letters=""):
    search, long_run = solve(lesson, options)
    duck = [f"--duck={letters}"] if letters else []
    paragraphs = iter(run(lesson, *options, *duck).split("\n\n"))
    players = {o: check_turns(paragraphs, lesson, o, turns) for o, turns in search.shown.items()}
    for order, player in players.items():
        assert player[:len(letters) + 1] == model.duck_path(lesson, order, letters), letters

    check_summary(paragraphs, lesson, search)
    picture = viewer.load("chance.svg")
    check_picture(picture, lesson, search, players)
    check_footnote(picture, lesson, letters)
    if long_run:
        check_long_run_summary(paragraphs, lesson, search, long_run)
        check_long_run_picture(picture, search, long_run)
    else:
        assert not list(paragraphs) and not any(card.long_run for card in viewer.cards(picture))


def check_all(lessons, *options, by=check):
    for lesson in lessons:
        try:
            by(lesson, *options)
        except Exception as error:
            print(model.text_of(lesson), *options, getattr(error, "stderr", ""), file=sys.stderr)
            raise
