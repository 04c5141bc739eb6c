# Notes

## Open questions
None.

## Rules that must always hold
1. After every turn, each fortune has exactly the chance that the teacher's games give it. The
   chances are exact fractions that add up to one.
2. A game whose chances don't add up to one is refused, and never quietly mended.
3. Every repeating order up to the chosen length is tried. None of them has a higher expected
   fortune after the last turn than the best order, or a higher long-run gain than the leader.
4. The long-run gain is exactly what the expected gain per turn tends to. An order's shares add up
   to exactly one, and weight its rules' average winnings to exactly that gain.
5. The duck never makes a move that has zero probability, even if `--duck` asks for one. The same
   seed and letters always give the same duck, and the letters change no probability, expected
   fortune, ranking or long-run gain.
6. The picture shows what was computed. Its duck is the player that `--exact` marks, and its chart
   names every game and has each curve at its true values.
7. A file that isn't a picture never loses its contents, and a refused run creates or changes no
   file.

## Other rules

### Games
- A fortune may go below zero, and `mod` is never negative, so -1 mod 3 is 2.
- The last result is that of the one turn before, whichever game was played in it. On the first
  turn, and after `stay`, neither `just won` nor `just lost` holds.
- Amounts are within a billion of zero, and there are at most a billion turns, so that a fortune
  can't overflow. A number in a chance has at most 5,000 digits.

### The report
- A loss that's too small for four decimal places is written -0.0000, and such a gain still wins.
- A tie goes to the shorter order, and then to the one whose games are defined earlier in the file.
  Orders with the same long-run gain keep the sequence of that ranking, so the best order leads
  unless another has a higher gain.
- A repetition such as ABAB is tried and counted, but is left out of the ranking and of the list of
  leaders.
- Shares are listed for the orders that have a tank, in the same sequence. A line has every rule of
  its order's games, in the file's sequence, even one that's never used.

### The duck
- Each tank's duck starts from the same seed. A turn that `--duck` gives uses up none of its luck.

### The picture
- The tanks are for each game alone, then the best order and then the leader, and none is drawn
  twice. The leader's tank is marked whichever it is. A leader that's neither a game alone nor the
  best order is gold, and its curve is dashed so that it hides no other.
- The tanks share their columns, but each has its own vertical scale. If over 96 columns would be
  needed, each holds several fortunes. Up to 0.1% of the water may be out of view on each side, and
  jets that are too thin to see aren't drawn.
- Colors repeat after five games, so a thin line ties each game's curve in the chart to its letter.
  The letters travel just ahead of the curves, are stacked as the curves are, and never overlap. The
  chart is taller for over 20 games. Games that share a whole curve color it in stripes.
- The picture shows up to 60 characters of a description, or 30 wide ones such as Chinese. It's cut
  off sooner if it would reach the numbers beside it.

### Saving
- The picture is saved after the search and before the report. So after a fault that shows only on
  saving, such as a full disk or a read-only folder, no result is printed.
- A file that can't be read isn't known to be a picture, so it isn't replaced.
- With `>> log`, an `--out` of `/dev/stdout`, or of a link to the log, adds the picture to the log.
  `--out log` would replace it, and so is refused like any other file.

### Which refusal comes first
1. An empty `--duck`, then an unknown letter, and then too many letters.
2. A file of games that can't be read, or that has a mistake.
3. With `--long-run`, the first game that compares the fortune, even in a rule that can't be
   reached, and then `mod` numbers whose least common multiple is too large.
4. A search of too many orders.
5. A bad `--out`.
6. After the search, a letter of `--duck` that has no chance. The message names the first such tank,
   and its first such turn.
