# Notes

## Open questions
- The spec doesn't say when the expected fortune is compared. It's compared after the last turn, so
  the best order can change with the number of turns.
- "Last result" is taken to mean the one turn before, whichever game was played in it. A game can't
  look two turns back.

## Rules that must always hold
1. After every turn, the probabilities are exact fractions that add up to one.
2. The chance of a fortune is what the teacher's games say that it is: nothing flows anywhere else.
3. Every repeating order up to the chosen length is tried, and none of them has a higher expected
   fortune than the one that's called best.
4. The sample player never makes a move that has zero probability, and a seed always gives the same
   player.
5. A game whose chances don't add up to one is refused, and never quietly mended.
6. The picture shows the numbers that were computed.
