# A plain model of the games, written from README.md with Python's own fractions, and the lessons
# that the scripts try. Each part of a lesson is built along with the text that spells it.
import operator
import random
from collections import defaultdict, namedtuple
from fractions import Fraction
from itertools import product
from string import ascii_uppercase

Condition = namedtuple("Condition", "text holds")
Outcome = namedtuple("Outcome", "change chance text")
Rule = namedtuple("Rule", "conditions outcomes")
Lesson = namedtuple("Lesson", "title start games turns length seed")

# `chances` is by fortune, and `flows` by the fortunes before and after the turn.
Turn = namedtuple("Turn", "chances flows")

SIGNS = {"<": operator.lt, "<=": operator.le, "=": operator.eq, ">=": operator.ge, ">": operator.gt}
JUST_WON = Condition("just won", lambda fortune, last_change: last_change > 0)
JUST_LOST = Condition("just lost", lambda fortune, last_change: last_change < 0)


def compared(sign, limit):
    return Condition(f"fortune {sign} {limit}", lambda fortune, _: SIGNS[sign](fortune, limit))


def remainder(divisor, left):
    text = f"fortune mod {divisor} = {left}"
    return Condition(text, lambda fortune, _: fortune % divisor == left)


def move(change):
    return f"win {change}" if change > 0 else f"lose {-change}" if change < 0 else "stay"


# Takes pairs of a change and its written chance, and then the change that has what's left.
def outcomes(*listed, rest):
    made = []
    for change, text in listed:
        chance = Fraction(text[:-1]) / 100 if text.endswith("%") else Fraction(text)
        made.append(Outcome(change, chance, f"{move(change)} at {text}"))
    left = 1 - sum(outcome.chance for outcome in made)
    return made + [Outcome(rest, left, f"else {move(rest)}" if made else move(rest))]


def text_of(lesson):
    lines = [f"# {lesson.title}", f"start {lesson.start}"]
    for name, rules in lesson.games.items():
        lines.append(f"game {name}")
        for rule in rules:
            conditions = " and ".join(condition.text for condition in rule.conditions)
            heading = f"if {conditions}" if conditions else "otherwise"
            lines.append(f"  {heading}: {', '.join(outcome.text for outcome in rule.outcomes)}")
    return "\n".join(lines)


def possible_outcomes(rules, fortune, last_change):
    for rule in rules:
        if all(condition.holds(fortune, last_change) for condition in rule.conditions):
            return [outcome for outcome in rule.outcomes if outcome.chance > 0]


def game_name(order, turn):
    return order[(turn - 1) % len(order)]


# The duck's fortunes from the start, as far as it can follow the letters.
def duck_path(lesson, order, letters):
    path, change = [lesson.start], 0
    for turn, letter in enumerate(letters, 1):
        possible = possible_outcomes(lesson.games[game_name(order, turn)], path[-1], change)
        changes = [o.change for o in possible if move(o.change)[0].upper() == letter]
        if not changes:
            break
        change = min(changes, key=abs)
        path.append(path[-1] + change)
    return path


# Turn 0 is the start.
def history(lesson, order):
    states = {(lesson.start, 0): Fraction(1)}
    turns = [Turn({lesson.start: Fraction(1)}, {})]
    for turn in range(1, lesson.turns + 1):
        after, chances, flows = (defaultdict(Fraction) for _ in range(3))
        for (fortune, last), chance in states.items():
            for outcome in possible_outcomes(lesson.games[game_name(order, turn)], fortune, last):
                to, flow = fortune + outcome.change, chance * outcome.chance
                after[to, (to > fortune) - (to < fortune)] += flow
                chances[to] += flow
                flows[fortune, to] += flow
        states = after
        turns.append(Turn(dict(chances), dict(flows)))
    return turns


def mean(turn):
    return sum(fortune * chance for fortune, chance in turn.chances.items())


# Four places, with halves away from zero, and a minus sign on any loss.
def decimal(fraction):
    units, places = divmod(int(abs(fraction) * 10_000 + Fraction(1, 2)), 10_000)
    return f"{'-' if fraction < 0 else ''}{units}.{places:04}"


def counted(count, noun):
    return f"{count:,} {noun}{'' if count == 1 else 's'}"


class Search:
    def __init__(self, lesson):
        self.lesson = lesson
        lengths = range(1, lesson.length + 1)
        orders = ["".join(games) for n in lengths for games in product(lesson.games, repeat=n)]
        self.expected = {order: mean(history(lesson, order)[-1]) for order in orders}
        unrepeated = [order for order in orders if order not in (order + order)[1:-1]]
        self.ranking = sorted(unrepeated, key=lambda order: -self.expected[order])
        self.best = max(orders, key=self.expected.get)
        self.shown = {order: history(lesson, order) for order in [*lesson.games, self.best]}

    def prospect(self, order):
        gain = self.expected[order] - self.lesson.start
        return "wins" if gain > 0 else "loses" if gain < 0 else "breaks even"

    def verdict(self):
        best = self.best
        if self.prospect(best) != "wins":
            return f"No order that was tried wins. The best is {best}, which {self.prospect(best)}."
        if len(best) == 1:
            return f"Game {best} wins by itself, and no order that was tried beats it."
        if all(self.prospect(name) == "loses" for name in self.lesson.games):
            return f"Every game loses by itself, yet repeating {best} wins."
        return f"Repeating {best} wins, and beats every game by itself."


def coin(wins, *conditions, gain=1, loss=1):
    return Rule(conditions, outcomes((gain, wins), rest=-loss))


PARRONDO_GAMES = {"A": [coin("49.5%")], "B": [coin("9.5%", remainder(3, 0)), coin("74.5%")]}
PARRONDO = Lesson("the default run", 0, PARRONDO_GAMES, turns=40, length=5, seed=1)

BILLION = 1_000_000_000
STREAKS = {
    "L": [coin("1/5")],
    "C": [coin("90%", JUST_LOST), coin("5%")],
    "S": [coin("93%", JUST_WON), coin("5%")],
}

HANDMADE = [
    Lesson("streaks", 20, STREAKS, 14, 3, 7),
    Lesson("five fortunes to a column", 7, {"R": [coin("1/37", gain=35)]}, 60, 1, 2),
    Lesson("shared columns, in debt", -1003, {"R": [coin("36/37", gain=3, loss=105)]}, 40, 1, 3),
    Lesson("a hundred between columns", 30, {"A": [coin("1/2", gain=100, loss=100)]}, 10, 2, 4),
    Lesson("the largest stakes", -BILLION, {"A": [coin(".3", gain=BILLION, loss=7)]}, 9, 1, 5),
    Lesson("a prize out of view", 0, {"A": [coin("1/100000", gain=BILLION)]}, 6, 1, 6),
    Lesson("nothing moves", 5, {"A": [Rule([], outcomes(rest=0))]}, 4, 2, 7),
    Lesson("a sure slide", 0, {"A": [coin("0")], "B": [coin("0", loss=2)]}, 120, 1, 8),
    Lesson("one turn, and ties", 0, {name: [coin("1/2")] for name in "ZYXWVUT"}, 1, 2, -9),
    Lesson("every letter", 0, {name: [coin(f"{ord(name)}%")] for name in ascii_uppercase}, 2, 1, 9),
]


def generated(seed, may_compare=True):
    luck = random.Random(seed)
    unit = luck.choice([1, 1, 1, 4, 25_000])
    start = luck.randint(-9, 9) * luck.choice([1, unit])
    changes = [unit * n for n in [0, 1, -1, luck.choice([2, -3, 30, -45])]]

    def condition():
        divisor = luck.randint(1, 4)
        return luck.choice([
            JUST_WON,
            JUST_LOST,
            remainder(divisor, luck.randrange(divisor)),
            compared(luck.choice(list(SIGNS)), start + unit * luck.randint(-2, 2)),
        ][:4 if may_compare else 3])

    def rule(condition_count):
        spellings = ["0", "1/2", "1/3", "2/7", "0.25", ".125", "49.5%", "5%", "0.01%"]
        listed = [(luck.choice(changes), luck.choice(spellings)) for _ in range(luck.randint(0, 2))]
        made = outcomes(*listed, rest=luck.choice(changes))
        if luck.random() < 0.3:
            made[-1] = made[-1]._replace(text=f"{move(made[-1].change)} at {made[-1].chance}")
        return Rule([condition() for _ in range(condition_count)], made)

    games = {
        name: [rule(luck.randint(1, 2)) for _ in range(luck.randint(0, 3))] + [rule(0)]
        for name in luck.sample("ABCXYZ", luck.randint(1, 3))
    }
    turns, length = luck.randint(1, 11), luck.randint(1, 3)
    return Lesson(f"generated from {seed}", start, games, turns, length, seed)


# The first turn picks a fortune's remainder. Most later moves keep it, so there are several ruts,
# and a few lead from one remainder to another.
def rutted(seed):
    luck = random.Random(seed)
    divisor = luck.randint(3, 5)

    def rule(left):
        steps = [luck.choice([1, -1, 2]) if left == 0 or luck.random() < 0.2 else 0 for _ in "ab"]
        first, second = (step + divisor * luck.randint(-2, 2) for step in steps)
        chance = luck.choice(["1", "1/2", "1/3", "0.1"])
        return Rule([remainder(divisor, left)], outcomes((first, chance), rest=second))

    games = {
        name: [*map(rule, range(divisor - 1)), rule(divisor - 1)._replace(conditions=[])]
        for name in "QP"
    }
    return Lesson(f"ruts from {seed}", -divisor, games, luck.randint(1, 4), 4, seed)


# Up to 26 games of a few kinds, whose curves coincide, run close together or keep crossing.
def crowded(seed):
    luck = random.Random(seed)
    kinds = luck.sample([
        [coin("1/2")],
        [coin("49.9%")],
        [coin("45%")],
        [coin("1")],
        [coin("0")],
        [coin("0", JUST_WON, loss=2), coin("1", gain=2)],
        [coin("1", JUST_LOST), coin("0")],
        PARRONDO_GAMES["B"],
    ], luck.randint(1, 6))
    games = {name: luck.choice(kinds) for name in ascii_uppercase[:26 - seed]}
    return Lesson(f"a crowd from {seed}", 0, games, luck.randint(1, 5), 1 + (len(games) < 9), seed)
