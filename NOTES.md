# Notes

## Open questions
None.

## Rules that must always hold
1. After every turn, the probabilities are exact fractions that add up to one.
2. The chance of a fortune is what the teacher's games say that it is: nothing flows anywhere else.
3. Every repeating order up to the chosen length is tried, and none of them has a higher expected
   fortune after the last turn than the one that's called best.
4. The sample player never makes a move that has zero probability, even if `--duck` asks for one.
   The same seed and letters always give the same player.
5. A game whose chances don't add up to one is refused, and never quietly mended.
6. The picture shows the numbers that were computed.
7. The long-run gain is exactly what the turn-by-turn expected gain per turn tends to. An order's
   shares add up to exactly one, and weight its rules' average winnings to exactly that gain.
8. No order that's tried has a higher long-run gain than the leader.
9. The letters of `--duck` move only the duck. Every probability, expected fortune, ranking and
   long-run gain is the same as without them.
10. After every turn, the duck in the picture has the fortune that `--exact` marks as the player's.
11. A file that isn't a picture never loses its contents, and a refused run creates or changes no
    file.
12. The chart names every game, and its curves are at their true values.

## Other rules
- An order wins if its expected fortune ends above the start, and loses if it ends below.
- A loss that's too small for four decimal places is written -0.0000, and such a gain still wins.
- A tie goes to the shorter order, and then to the one whose games are defined earlier in the file.
- A repetition such as ABAB is tried and counted, but is left out of the ranking.
- The games don't have to lose. If one of them is best alone, it isn't drawn a second time.
- A fortune may go below zero, and `mod` is never negative, so -1 mod 3 is 2.
- "Last result" is that of the one turn before, whichever game was played in it.
- On the first turn, and after `stay`, neither `just won` nor `just lost` holds.
- A "short" search has orders of at most 20 games, and at most a million of them. A larger one is
  refused.
- No run is refused for the time or memory that its turns, prizes or long-run gains would take.
- Amounts are within a billion of zero, and there are at most a billion turns, so that a fortune
  can't overflow.
- A number in a chance has at most 5,000 digits.
- Each tank's player starts from the same seed. A turn that `--duck` gives uses up none of its luck.
- A prize or a loss whose chance is zero doesn't count when `--duck` takes the smallest.
- An empty `--duck`, an unknown letter and too many letters are refused in that sequence, before the
  games are read. A letter with no chance is refused after the search, since only orders with a tank
  count. The message names the first such tank, and its first such turn.
- The tanks share their columns, but each has its own vertical scale. If over 96 columns would be
  needed, each holds several fortunes. Jets that are too thin to see aren't drawn.
- Colors repeat after five games, so a thin line ties each game's curve in the chart to its letter.
  The letters travel just ahead of the curves, are stacked as the curves are, and never overlap. The
  chart is taller for over 20 games. Games that share a whole curve color it in stripes.
- The picture shows up to 60 characters of a description, or 30 wide ones such as Chinese. It's cut
  off sooner if it would reach the numbers beside it.
- `--out` is checked after every other refusal that comes before the search, and again on saving.
- The picture is saved after the search and before the report. So after a fault that shows only on
  saving, such as a full disk or a read-only folder, no result is printed.
- A file that can't be read isn't known to be a picture, so it isn't replaced.
- With `>> log`, an `--out` of `/dev/stdout`, or of a link to the log, adds the picture to the log.
  `--out log` would replace it, and so is refused like any other file.
- Orders with the same long-run gain keep the sequence of the ranking by expected fortune, so the
  best order leads unless another has a higher gain.
- The list of leaders leaves out repetitions, and any rotation of a higher-placed order with exactly
  the same gain. A rotation with another gain stays.
- Shares are listed for each game alone, then the best order and then the leader, none twice. A line
  has every rule of its order's games, in the file's sequence, even one that's never used.
- `--long-run` refuses a file that compares the fortune, even in a rule that can't be reached, and
  names the first such game. Otherwise it refuses `mod` numbers whose least common multiple, over
  the whole file, is over 60. Both come before the refusal of a search that isn't short.
- The leader's tank is marked even if it's a game alone or the best order. A leader that's neither
  comes last, in gold, and its curve is dashed so that it hides no other.
