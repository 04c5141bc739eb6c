# Notes

## Open questions
- The spec doesn't say when the expected fortune is compared. It's compared after the last turn, so
  the best order can change with the number of turns. A lucky start can decide too: from a fortune
  of 1, Parrondo's game B "wins" over 40 turns, though it loses in the long run. Should games be
  judged by their long-run gain instead?
- Should a run that's too large be refused? Today it starts, with no word on how long it will take.
  Parrondo's games take 95 s and 1 GB for `--turns 2000 --length 1`, and a billion turns are
  accepted. A lottery with six outcomes takes a minute and 4 GB for 40 turns, even with
  `--length 1`. A limit on the work would stop these early, but would also refuse a patient teacher.
- Should shared columns follow the games' rhythm? With five fortunes to a column, a coin that wins
  or loses 1 fills two and three of them by turns. The heights are right, but a smooth bell looks
  jagged. Ten to a column would smooth it, with half the detail.
- "Last result" is taken to mean the one turn before, whichever game was played in it. A game can't
  look two turns back.

## Rules that must always hold
1. After every turn, the probabilities are exact fractions that add up to one.
2. The chance of a fortune is what the teacher's games say that it is: nothing flows anywhere else.
3. Every repeating order up to the chosen length is tried, and none of them has a higher expected
   fortune than the one that's called best.
4. The sample player never makes a move that has zero probability, and a seed always gives the same
   player.
5. A game whose chances don't add up to one is refused, and never quietly mended.
6. The picture shows the numbers that were computed.

## Other rules
- An order wins if its expected fortune ends above the start, and loses if it ends below.
- A loss that's too small for four decimal places is written -0.0000, and such a gain still wins.
- A tie goes to the shorter order, and then to the one whose games are defined earlier in the file.
- A repetition such as ABAB is tried and counted, but is left out of the ranking.
- The games don't have to lose. If one of them is best alone, it isn't drawn a second time.
- A fortune may go below zero, and `mod` is never negative, so -1 mod 3 is 2.
- On the first turn, and after `stay`, neither `just won` nor `just lost` holds.
- A "short" search has orders of at most 20 games, and at most a million of them. A larger one is
  refused.
- Amounts are within a billion of zero, and there are at most a billion turns, so that a fortune
  can't overflow.
- A number in a chance has at most 5,000 digits.
- Each tank's player starts from the same seed.
- The tanks share their columns, but each has its own vertical scale. If over 96 columns would be
  needed, each holds several fortunes. Jets that are too thin to see aren't drawn.
- Colors repeat after five games, so a game's curve in the chart also carries its letter.
- The picture shows up to 60 characters of a description, or 30 wide ones such as Chinese. It's cut
  off sooner if it would reach the numbers beside it.
- The picture replaces any file with its name, except the file of games. It's saved after the search
  and before the report, so if it can't be saved, no result is printed.
