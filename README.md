# Chance poured like water

Define a few betting games, and this command finds the repeating order of them with the highest
expected fortune. It then saves an animated SVG in which probability pours between fortunes turn by
turn, for that order and for each game alone. A rubber duck hops on top as one sample player.

    stet build                                   # writes tmp/main
    tmp/main                                     # Parrondo's games, saved as chance.svg
    tmp/main examples/streaks.games --out streaks.svg --turns 30 --length 6 --seed 7
    tmp/main --turns 3 --exact                   # also prints every fraction of every turn

Open the SVG in a browser. A viewer that can't animate shows the last turn. By default there are 40
turns, and orders of up to 5 games, so the first run ends with:

    Every game loses by itself, yet repeating ABABB wins.

## Writing games

    # A line that begins with # is a comment. The start is 0 if you leave it out.
    start 0

    game A: a description, which is optional
      always: win 1 at 49.5%, else lose 1

    game B
      if fortune mod 3 = 0: win 1 at 0.095, else lose 1
      if just lost and fortune < 0: win 2 at 1/4, stay at 1/4, lose 1 at 1/2
      otherwise: win 1 at 74.5%, else lose 1

- A game's name is one capital letter. The first rule that fits is used, and the last has to be
  `otherwise` or `always`.
- A condition is `just won`, `just lost`, `fortune mod M = R`, or `fortune` compared with a number
  by `<`, `<=`, `=`, `>=` or `>`. Put spaces between the words, and join conditions with `and`.
- An outcome is `win N`, `lose N` or `stay`. A rule's chances have to add up to exactly one. `else`
  takes what's left, and a rule with one outcome needs no chance.

The command exits with 1 for a mistake in the games, 2 for a bad option or a file that can't be
read, and 3 if it can't write its output.

Exact fractions grow with every turn. Parrondo's games take well under a second by default, about
10 s with `--length 14`, and about 20 s with `--turns 1000 --length 3`, whose picture is 16 MB.

## What's proved
- After every turn, the exact probabilities add up to one.
- In a turn, each fortune and last result receives exactly the probability that the game's outcomes
  send to it. The expected fortune is the exact average over that distribution.
- Every order up to the chosen length is tried, and none has a higher expected fortune than the one
  that's called best.
- The sample player only takes an outcome whose chance is above zero, and is never anywhere that
  the distribution calls impossible.

## What's only tested
- Reading a file of games, choosing the rule that fits, and playing an order's games in turn. These
  are compared with a model that follows every path. That a rule's chances add up to one is checked
  whenever a file is read.
- How ties are settled, and that the player's outcomes come up as often as they should.
- All that's printed and drawn, including reducing and rounding fractions. For Parrondo's games, the
  printed fractions and the final water levels are compared with Python's fractions. The picture is
  drawn with floats.
