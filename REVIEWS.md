# Reviews

## 2027-01-08, after `--duck`
No bug was found.

### What was tried
- About 5,000 new random lessons, with given letters, rare prizes and stakes of up to a billion, half
  of them with `--long-run`. The report and the picture matched the Python model in test/ each time.
- About 10,000 more with `--long-run` and `mod` numbers of up to 60. None failed the program's own
  checks of its gains and shares.
- `--duck` with no letters, unknown or broken characters, one letter too many, and a ruined gambler.
- Chances of 5,000 digits, a rule with 1,000 outcomes, 26 games, and 1,000 given wins.
- Slips in a file, such as `1,000`, `0,5`, three times 33% and a comment after a rule. Each was
  refused with its line. Descriptions with markup or control characters gave valid XML.
- Links, pipes, a full disk, a closed output, and `--out` leading to the games in three ways.
- Five pictures in Chromium, with rare runs, a leader's tank, and Hebrew and Arabic descriptions.

### For the owner to decide
README.md or NOTES.md gives each of these, so none counts as a bug, but each could hurt a teacher.

1. **One tank can refuse the class's results for all of them.** With these games, `--duck W` exits
   with 2 and draws nothing, though the class may have played only A. The ticket's own example,
   `--duck WWLSW`, is refused on Parrondo's games. This is the open question in NOTES.md.

       game A
         always: win 1 at 1/2, else lose 1
       game B
         always: lose 1

2. **That refusal waits for the whole search.** `--duck WWLSW --length 18` worked for 3 min 42 s,
   and then printed only that order A can't stay on turn 4. A game alone always has a tank, so this
   answer doesn't depend on the search. Should such a letter be refused at once?

3. **One given win can flatten every tank.** With these games and `--turns 10 --length 1`, each
   column holds 1 fortune. With `--duck W` it holds 20, and with `--duck WWLW` it holds 50, since B's
   duck takes the jackpot. All of A's water then sits in two columns, from the first turn to the
   last, so the class can't follow its own tosses. Should the tanks still share their columns then?

       game A
         always: win 1 at 49.5%, else lose 1
       game B
         always: win 1000 at 1/100000, else lose 1

4. **`--out` replaces another file of games without a word.** `a.games --out b.games` turns b.games
   into a picture, and exits with 0. Only the file that's being read is protected.
