# Reads the saved SVG as someone watching it would: plays it to a moment, and measures what's there
# against its own axes. A moment is a share of the whole loop, and STILL is without animation.
import re
from bisect import bisect_right
from collections import namedtuple
from functools import cache
from xml.etree import ElementTree

STILL = None


def load(path):
    picture = ElementTree.parse(path).getroot()
    for element in picture.iter():
        element.tag = element.tag.split("}")[1]
    return picture


def numbers(text):
    return [float(number) for number in re.findall(r"-?[\d.]+", text)]


@cache
def keys(animation):
    return numbers(animation.get("keyTimes")), animation.get("values").split(";")


def animation_of(element, attribute):
    return next((child for child in element if child.get("attributeName") == attribute), None)


# The numbers in an attribute, which may be animated.
def value(element, attribute, moment):
    animation = animation_of(element, attribute)
    if animation is None or moment is STILL:
        return numbers(element.get(attribute))
    times, values = keys(animation)
    at = min(bisect_right(times, moment), len(times) - 1)
    along = (moment - times[at - 1]) / (times[at] - times[at - 1]) if moment < 1 else 1
    return [a + (b - a) * along for a, b in zip(numbers(values[at - 1]), numbers(values[at]))]


def is_seen(group, moment):
    if moment is STILL:
        return group.get("display") != "none"
    times, values = keys(animation_of(group, "display"))
    return values[bisect_right(times, moment) - 1] != "none"


def only_seen(groups, moment):
    [seen] = [group for group in groups if is_seen(group, moment)]
    return seen


# When a group appears, and when it goes.
def lifetime(group):
    times, values = keys(animation_of(group, "display"))
    at = values.index("inline")
    return times[at], times[at + 1]


def words(element):
    return "".join(element.itertext())


def text_starting(picture, prefix):
    [text] = [words(text) for text in picture.iter("text") if words(text).startswith(prefix)]
    return text


def turn_counter(picture, moment):
    return words(only_seen(picture.find("g"), moment))


# The parts of one order's card.
class Card:
    def __init__(self, card):
        self.heading, self.readouts, tank, *self.long_run = card.findall("g")
        title = self.heading.find(".//tspan")
        self.name, self.color = title.text.removesuffix(" alone"), title.get("fill")
        *self.sceneries, contents, self.start_line, self.wedge, self.duck = tank.findall("g")
        self.pours, self.pan = contents
        self.zoom = self.pan.find("g")
        self.columns = self.zoom.findall("g/rect")


def cards(picture):
    return [Card(group) for group in picture.findall("g[linearGradient]")]


# The glasses and axes that a card shows at one moment. Neighboring fortunes differ by `step`, and a
# column holds `per_column` of them. A column is known by its lowest fortune, as each label is.
class Axes:
    def __init__(self, card, moment, step, per_column):
        scenery = only_seen(card.sceneries, moment)
        glass, *grid_lines = scenery.findall("path")
        glass_width, gap = numbers(glass.get("stroke-dasharray"))
        left, _, width = numbers(glass.get("d"))
        count = round(width / (glass_width + gap))
        self.pitch = width / count
        self.middles = [left + glass_width / 2 + n * self.pitch for n in range(count)]

        texts = scenery.findall("text")
        marks = [
            (numbers(text.text)[0] / 100, -numbers(line.get("d"))[1])
            for text, line in zip(texts, grid_lines)
        ]
        self.ceiling, self.height = marks[-1]
        assert marks == [(self.ceiling / 2, self.height / 2), (self.ceiling, self.height)]

        self.step, self.stride = step, step * per_column
        labels = [(int(text.text), float(text.get("x"))) for text in texts[len(marks):]]
        assert len(labels) >= 2
        fortune, x = labels[0]
        self.first = fortune - self.stride * self.nearest(x + self.pitch * (1 - 1 / per_column) / 2)
        for fortune, x in labels:
            assert fortune == self.column_of(fortune) and abs(x - self.x_of(fortune)) < 0.07

    def nearest(self, x):
        return round((x - self.middles[0]) / self.pitch)

    def in_view(self):
        return [self.first + n * self.stride for n in range(len(self.middles))]

    def column_of(self, fortune):
        return fortune - (fortune - self.first) % self.stride

    def column_at(self, x):
        return self.first + self.nearest(x) * self.stride

    def middle_of(self, column):
        return self.middles[0] + (column - self.first) // self.stride * self.pitch

    # A column's fortunes are spread evenly about its middle.
    def x_of(self, fortune):
        along = (2 * (fortune - self.first) - (self.stride - self.step)) / (2 * self.stride)
        return self.middles[0] + float(along) * self.pitch

    def y_of(self, chance):
        return -float(chance) / self.ceiling * self.height


# A line goes from `at` to `to`.
Shape = namedtuple("Shape", "tag at to radius color words")


# What a group draws at a moment, from the bottom layer up.
def shapes(group, moment, origin=(0, 0)):
    x, y = (a + b for a, b in zip(origin, value(group, "transform", moment)))
    for part in group:
        to = None
        if part.tag == "line":
            to = x + value(part, "x2", moment)[0], y + value(part, "y2", moment)[0]
        if part.tag == "g":
            yield from shapes(part, moment, (x, y))
        elif part.tag in ("circle", "line", "text"):
            color = part.get("stroke") or part.get("fill")
            yield Shape(part.tag, (x, y), to, float(part.get("r", 0)), color, words(part))


# The plot of expected gains, whose curves are in the same order as the cards.
class Chart:
    def __init__(self, picture):
        [plot] = picture.findall(".//g[@class='curves']/..")
        curves, *self.dots = plot.findall("g")
        self.curves = [numbers(curve.get("d")) for curve in curves]
        self.colors = [curve.get("stroke") for curve in curves]
        card = picture.find(".//g[@class='curves']/../../rect")
        self.origin = numbers(plot.get("transform"))
        self.card_size = float(card.get("width")), float(card.get("height"))
        self.revealed = plot.find("clipPath/rect")
        self.width = float(self.revealed.get("width"))

        marks = []
        for line, label in zip(plot.findall("path"), plot.findall("text")):
            size = {"k": 1e3, "M": 1e6, "B": 1e9, "T": 1e12}.get(label.text[-1], 1)
            marks.append((numbers(label.text)[0] * size, numbers(line.get("d"))[1]))
        (self.lowest, self.height), (self.highest, top) = marks[0], marks[-1]
        assert top == 0 and all(abs(y - self.y_of(gain)) < 0.051 for gain, y in marks)

    def y_of(self, gain):
        return (self.highest - float(gain)) / (self.highest - self.lowest) * self.height
