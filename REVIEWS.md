# Reviews

## 2027-01-08, after `--duck`
No bug was found.

### What was tried
- About 5,000 new random lessons, with given letters, rare prizes and stakes of up to a billion, half
  of them with `--long-run`. The report and the picture matched the Python model in test/ each time.
- About 10,000 more with `--long-run` and `mod` numbers of up to 60. None failed the program's own
  checks of its gains and shares.
- `--duck` with no letters, unknown or broken characters, one letter too many, and a ruined gambler.
- Chances of 5,000 digits, a rule with 1,000 outcomes, 26 games, and 1,000 given wins.
- Slips in a file, such as `1,000`, `0,5`, three times 33% and a comment after a rule. Each was
  refused with its line. Descriptions with markup or control characters gave valid XML.
- Links, pipes, a full disk, a closed output, and `--out` leading to the games in three ways.
- Five pictures in Chromium, with rare runs, a leader's tank, and Hebrew and Arabic descriptions.

### For the owner to decide
README.md or NOTES.md gives each of these, so none counts as a bug, but each could hurt a teacher.

1. **One tank can refuse the class's results for all of them.** With these games, `--duck W` exits
   with 2 and draws nothing, though the class may have played only A. The ticket's own example,
   `--duck WWLSW`, is refused on Parrondo's games. This is the open question in NOTES.md.

       game A
         always: win 1 at 1/2, else lose 1
       game B
         always: lose 1

2. **That refusal waits for the whole search.** `--duck WWLSW --length 18` worked for 3 min 42 s,
   and then printed only that order A can't stay on turn 4. A game alone always has a tank, so this
   answer doesn't depend on the search. Should such a letter be refused at once?

3. **One given win can flatten every tank.** With these games and `--turns 10 --length 1`, each
   column holds 1 fortune. With `--duck W` it holds 20, and with `--duck WWLW` it holds 50, since B's
   duck takes the jackpot. All of A's water then sits in two columns, from the first turn to the
   last, so the class can't follow its own tosses. Should the tanks still share their columns then?

       game A
         always: win 1 at 49.5%, else lose 1
       game B
         always: win 1000 at 1/100000, else lose 1

4. **`--out` replaces another file of games without a word.** `a.games --out b.games` turns b.games
   into a picture, and exits with 0. Only the file that's being read is protected.

## 2027-01-08, a second look
No bug was found.

### What was tried
- Seven SVGs played as files in Chromium, with up to 1,000 turns, 26 games, and a start near minus a
  billion. At 656 points, each one tank after one turn, the water, duck, wedge and captions that the
  browser placed matched `--exact`. Screenshots partway through a turn and a zoom looked right.
- 1,000 random lessons with `--long-run`, each run again with one thing changed: how the chances are
  written, the start, the scale of the stakes, the sequence of the games, or the number of turns.
  The long-run gains and the ducks changed only as they should.
- 4,000 consecutive seeds after a given letter. The duck's paths came up about as often as they should.
- Four runs saving one picture at once, and 200 runs signaled near the save. The picture was always
  whole, and no stray file was left.
- Output appended to a log, or sent to a socket, a terminal or a deleted file. Games read from a pipe,
  odd file names and links, and the options' other spellings and extremes.
- Other line endings and encodings, Unicode noncharacters, a file repeated, the picture given as the
  games, and chances too small for a float.
- The time for roulette, dice, scratch cards, a ruined gambler, and 290 MB of `--exact`.

### For the owner to decide
The four cases above still stand. None of these breaks a rule in SPEC.md, README.md or NOTES.md.

1. **Three small lotteries take three minutes with the default options.** This is the nearest to a
   bug. It isn't counted as one only because README.md warns that many prizes are slow. But its
   example is one game that's slow by itself, and these aren't: `--length 1` draws the same three
   tanks in 0.5 s. The rest goes on mixed orders that are never drawn, and of which only the expected
   fortune is shown. A Python script ranked all 363 exactly in 0.02 s, with the same first five.
   A and B without C take 54 s. Should the search be quick for games like these?

       game A
         always: win 4 at 1/10, win 19 at 1/100, win 499 at 1/2000, else lose 1
       game B
         always: win 2 at 1/8, win 49 at 1/200, win 9999 at 1/100000, else lose 1
       game C
         always: win 35 at 1/38, else lose 1

2. **A rule on a game's first line is taken for its description, without a word.** This prints that B
   wins, with 19.6000. With the `if` on a line of its own, B loses, with -0.8694. Should a description
   that reads as a rule be refused?

       game B: if fortune mod 3 = 0: win 1 at 0.095, else lose 1
         otherwise: win 1 at 74.5%, else lose 1

3. **A slip in `--out` throws the search away.** `--length 14 --out missing/x.svg` does the whole
   search, and then exits with 3 and prints no result, as NOTES.md says. After a long search, should
   the report still be printed, or the folder be checked first?

4. **Games that tie hide each other in the chart.** Roulette's bets all lose 1/19 a turn, such as
   `win 1 at 18/38, else lose 1` and `win 35 at 1/38, else lose 1`. With four of them, the chart shows
   one curve and one letter, the last game's, though the first is called best. The tanks and the
   ranking are right. Should the chart name every game on a shared curve?

5. **A tail of exactly 0.1% can be out of view,** though the footnote says "under 0.1%". With
   `always: win 1000 at 0.1%, else lose 1` and `--turns 1`, the tank ends at 3, and the prize is never
   seen. Should it be shown, or the footnote say "up to"?
