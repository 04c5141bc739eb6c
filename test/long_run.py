# A plain model of the long run, written from README.md. It shares no method with the program: it
# takes a whole round of the order at a time, and solves one system of equations for each order.
import re
from collections import Counter
from fractions import Fraction
from math import lcm

import model


def modulus_of(lesson):
    return lcm(*map(int, re.findall(r"fortune mod (\d+)", model.text_of(lesson))))


# Takes the chance of each remainder and last result. Returns those a round later, and the expected
# number of the round's turns under each rule.
def play_round(lesson, order, modulus, chances):
    uses = Counter()
    for name in order:
        after = Counter()
        for (left, last), chance in chances.items():
            for number, rule in enumerate(lesson.games[name], 1):
                if all(condition.holds(left, last) for condition in rule.conditions):
                    break
            uses[name, number] += chance
            for change, odds, _ in rule.outcomes:
                after[(left + change) % modulus, (change > 0) - (change < 0)] += chance * odds
        chances = {state: chance for state, chance in after.items() if chance}
    return chances, uses


# Returns one solution. Each equation is its coefficients, followed by what they add up to.
def solve(equations):
    pivots = {}
    for row in equations:
        for column, pivot in pivots.items():
            row = [a - row[column] * b for a, b in zip(row, pivot)]
        column = next((at for at, a in enumerate(row) if a), None)
        if column is not None:
            row = [Fraction(a) / row[column] for a in row]
            pivots = {at: [a - p[column] * b for a, b in zip(p, row)] for at, p in pivots.items()}
            pivots[column] = row
    assert len(equations) not in pivots
    return [pivots[at][-1] if at in pivots else 0 for at in range(len(equations))]


# Let D(x) be x less what a round makes of it. The average of the chances over many rounds is the
# only p with D(p) = 0 that differs from the start by some D(h), so D(D(h)) = D(start).
def shares_of(lesson, order):
    modulus = modulus_of(lesson)
    start = lesson.start % modulus, 0
    states, rounds = [start], {}
    for state in states:
        rounds[state], _ = play_round(lesson, order, modulus, {state: Fraction(1)})
        states += [to for to in rounds[state] if to not in states]

    def drop(x):
        return [a - sum(b * rounds[s].get(to, 0) for b, s in zip(x, states) if b)
                for a, to in zip(x, states)]

    units = [[int(state == other) for other in states] for state in states]
    h = solve(list(zip(*(drop(drop(unit)) for unit in units), drop(units[0]))))
    average = {state: a - b for state, a, b in zip(states, units[0], drop(h))}
    _, uses = play_round(lesson, order, modulus, average)
    return {
        (name, number): Fraction(uses[name, number]) / len(order)
        for name, rules in lesson.games.items() if name in order
        for number in range(1, len(rules) + 1)
    }


def gain_of(lesson, shares):
    return sum(
        share * outcome.change * outcome.chance
        for (name, number), share in shares.items()
        for outcome in lesson.games[name][number - 1].outcomes
    )


class LongRun:
    def __init__(self, lesson, search):
        self.best = search.best
        self.shares = {order: shares_of(lesson, order) for order in search.ranking}
        self.gains = {order: gain_of(lesson, shares) for order, shares in self.shares.items()}
        ranked = sorted(search.ranking, key=lambda order: -self.gains[order])
        kept = [o for at, o in enumerate(ranked) if not any(self.echoes(o, a) for a in ranked[:at])]
        self.leader = ranked[0]
        self.listed = list(dict.fromkeys([*kept[:5], search.best]))

    def echoes(self, order, other):
        is_rotation = len(order) == len(other) and order in other + other
        return is_rotation and self.gains[order] == self.gains[other]

    def prospect(self, order):
        gain = self.gains[order]
        return "wins" if gain > 0 else "loses" if gain < 0 else "breaks even"

    def verdict(self):
        leads = f"In the long run the leader is {self.leader}, which {self.prospect(self.leader)}."
        overtakes = f" It overtakes {self.best}, which {self.prospect(self.best)}."
        return leads if self.leader == self.best else leads + overtakes
