# Chance poured like water

This command is for teaching probability. You write a few small betting games in a file, and it
tries every short repeating order of them, such as A, B, B, A, B, B. It reports which order ends
with the highest expected fortune, and that can be a winning order even when every game loses by
itself.

It also saves an animated picture. Each game alone, and the best order, gets a **tank**, which is a
row of glass columns with one for each fortune. The water in a column is the probability of having
that fortune, and it pours from column to column as the turns go by. A rubber **duck** hops on top
as one sample player.

## A first lesson
Build the program once, from this folder. That writes it to tmp/main.

```sh
stet build
```

The file examples/parrondo.games has two games. In each turn, the player wins or loses 1.

```games
# Parrondo's paradox: each of these games loses by itself, but taking turns can win.
start 0

game A: a coin that's slightly unfair
  always: win 1 at 49.5%, else lose 1

game B: a bad coin on multiples of three, and a good one elsewhere
  if fortune mod 3 = 0: win 1 at 9.5%, else lose 1
  otherwise: win 1 at 74.5%, else lose 1
```

This command plays 40 turns of every order of up to 5 games, and saves the picture as lesson.svg.

```sh
tmp/main examples/parrondo.games --turns 40 --length 5 --out lesson.svg
```

It prints this report.

```report
Expected fortune after 40 turns, starting from 0

Each game alone:
  A  -0.4000  loses
  B  -0.8694  loses

Best of 62 orders, up to length 5:
  ABABB  2.9306  wins
  ABBAB  2.6444  wins
  ABB    2.3663  wins
  BBABA  2.2236  wins
  BBA    1.8837  wins

Every game loses by itself, yet repeating ABABB wins.
```

An order **wins** if its expected fortune ends above the start, and **loses** if it ends below. The
**best order** is the one whose expected fortune ends highest. Open lesson.svg in a browser to watch
A, B and ABABB being played. A viewer that can't animate shows the last turn.

Those games and numbers are the defaults, so `tmp/main` by itself prints the same report, and saves
its picture as chance.svg. `--seed` gives the duck other luck, `--exact` also prints the exact
probability of every fortune after each turn, and `--help` lists all the options.

```sh
tmp/main examples/streaks.games --turns 30 --length 6 --seed 7 --out streaks.svg
tmp/main --turns 3 --exact
```

## Writing games
A game is a list of rules, and each turn uses the first rule that fits the player.

```games
# A line that begins with # is a comment. The start is 0 if you leave it out.
start 0

game A: a description, which is optional
  always: win 1 at 49.5%, else lose 1

game B
  if fortune mod 3 = 0: win 1 at 0.095, else lose 1
  if just lost and fortune < 0: win 2 at 1/4, stay at 1/4, lose 1 at 1/2
  otherwise: win 1 at 74.5%, else lose 1
```

- A game's name is one capital letter. Its last rule has to be `otherwise` or `always`.
- A condition is `just won`, `just lost`, `fortune mod M = R`, or `fortune` compared with a number
  by `<`, `<=`, `=`, `>=` or `>`. Put spaces between the words, and join conditions with `and`.
- An outcome is `win N`, `lose N` or `stay`. A rule's chances have to add up to exactly one. `else`
  takes what's left, and a rule with one outcome needs no chance.
- A rule needs a line of its own. So a description is refused if it has a colon, and its first word
  before that is `if`, `always` or `otherwise`. `always a loser` and `odds: 2 to 1` are fine.

## Tossing for the duck
Have the class play a few turns, and give the results to `--duck`. Each capital letter is one turn,
from the first: `W` for a win, `L` for a loss and `S` for staying. This duck wins twice, loses and
wins again.

```sh
tmp/main --duck WWLW
```

- The duck wins or loses what that turn's rule pays. Of several prizes or losses, it takes the
  smallest that has a chance. The result counts for `just won` and `just lost` like any other.
- Every tank's duck follows the same letters, and so does `<- the player` under `--exact`. After the
  last letter, it plays on from where it stands, with luck from `--seed`.
- The letters change no probability, expected fortune, ranking or long-run gain. The view widens to
  keep the duck in it, so after a rare run each column may hold more fortunes. The footnote says
  how many turns were given.

An empty list, an unknown letter or more letters than turns is a bad option. So is a letter that has
no chance in any one tank, even if the others could follow it, since the duck never makes an
impossible move. Parrondo's games never stay, for example, so they refuse an `S`. The message names
the turn, the order and the game.

## The long run
"Best" and "wins" speak of the last turn. With `--length 2`, repeating AB wins after 40 turns, yet
it loses 0.0067 a turn in the end. `--long-run` adds that to the report and the picture.

```sh
tmp/main --length 2 --long-run
```

- An order's **long-run gain** is the limit of its expected gain from the start, divided by the
  number of turns. Games may cycle, or luck may trap the player in one of several ruts, and then
  each counts by its chance.
- The **leader** is the order with the highest long-run gain. The report lists the first five, and
  then the best order. It leaves out a rotation, such as BBA of ABB, that has the same gain as a
  higher one.
- A rule's **share** is the part of the turns that use it in the long run. B2 is B's second rule.

Gains and shares are exact, and `--exact` prints them as fractions, along with the leader's turns.
In the picture, the leader gets a tank and a curve, and every tank shows its long-run gain.

The long run can be worked out only for games that see no more than the last result and the
fortune's remainder. So `--long-run` refuses a file that compares the fortune by `<`, `<=`, `=`,
`>=` or `>`, or whose `mod` numbers have a least common multiple over 60.

## Saving the picture
The picture goes to chance.svg, or to the file that `--out` names. An ordinary file with something
in it is replaced only if it begins with `<svg`, as the pictures do. Any other is refused as a bad
option, and that goes for chance.svg too. That refusal comes before the search, and so does the
report of a missing folder, or of an `--out` that's itself a folder.

`--out` may also name a pipe. If it leads to standard output, as `/dev/stdout` does, the report goes
to standard error.

## Exit codes
The command exits with 1 for a mistake in the games, 2 for a bad option, a file that can't be read
or games that `--long-run` refuses, and 3 if it can't write its output.

## How long it takes
A search may have orders of up to 20 games, and up to a million orders in all. A larger one is
refused. No run is refused for the time or memory that it would take.

Exact fractions grow with every turn, and chances with many digits take longer too. Parrondo's games
take well under a second by default, about 1 s with `--length 14`, 20 s with `--length 18`, and 5 s
with `--turns 1000 --length 3`, whose picture is 16 MB.

A tank keeps every possible fortune, so many different prizes cost far more. A lottery with six
outcomes can take 1 s for 20 turns, but a minute and 7 GB for the default 40. The orders that get no
tank are still quick to judge, so long as the file is one that `--long-run` would accept. Three
lotteries with two to four outcomes each take half a second by default. In any other file, every
order keeps every fortune, and such lotteries take minutes.

The time that `--long-run` adds doesn't depend on `--turns`. These times are for two games, on four
cores.

| Games | `--length` | Time added |
|-|-|-|
| Parrondo's | 5 | under 0.1 s |
| Parrondo's | 18, the most allowed | 4 s, and 600 MB in all |
| Parrondo's with `mod 60` | 5 | 0.1 s |
| Parrondo's with `mod 60` | 14 | a minute |
| `mod 60`, `just won` and `just lost`, with stakes of 1 or 2 | 5 | 1 s |
| The same | 8 | 20 s |
| The same, with 121 rules in each game | 5 | 15 s |
| `mod 60`, `just won` and `just lost`, with five outcomes a rule and stakes up to 29 | 5 | 30 s |

At `mod 60`, each step in `--length` takes two to four times as long, so the longest searches would
take hours or days.

## What's proved
The program is written in Stet, whose compiler proves claims about the code for every input.
`stet prove` checks the ones below. They measure the program against two definitions that it never
runs: src/notation.stet says what a file of games means, and src/paths.stet lists every way that an
order's turns could go.

- If a file is accepted, the games are the ones that it spells: the same start, the same rules in
  the same order, and exactly the conditions, stakes and chances that were written. No game's first
  line hides a rule, by going on with the word `if`, `always` or `otherwise` and then a colon.
- A turn uses the first rule that fits the player's fortune and last result.
- After every turn, the table of fortunes has each possible fortune once, in order, and no other.
  Each has exactly the probability that comes of playing the order's games in turn from the start,
  and these add up to one. The expected fortune is their exact average.
- Every order up to the chosen length is tried, and is judged by its expected fortune after the last
  turn. No order beats the one that's called best, and no shorter order ties with it.
- An order "wins" if its expected fortune ends above the start, and "loses" if it ends below.
- The duck sets out from the start, and only makes moves that have a chance above zero, whether by
  luck or by `--duck`. Its fortune is always one that's in the turn's table.
- `--duck`'s letters are read as written. If they're accepted, the duck has each letter's result,
  and takes the smallest such prize or loss that can happen.
- The letters change no table of fortunes, and no expected fortune.
- No order that's tried has a higher long-run gain than the leader, which is one of them. The next
  section says how those gains are known to be right.
- The orders that are chosen for a tank are each game alone, the best order and any leader, and no
  others. Drawing them is only tested.
- No search begins until a check of the output has passed, and the picture's file is checked again
  when it's saved. What that check refuses is only tested.

The proofs cover runs that finish, and don't rule out a crash or running out of memory. They begin
at the file's text and end at exact fractions, before those become text or the picture's floats.

## What's checked as it runs
- Whenever a file is read, each rule's chances are checked to add up to one.
- Reducing a fraction, and giving a game's chances one denominator, rely on the library's greatest
  common divisor, which isn't proved. Each of those divisions is checked to leave no remainder, so a
  fault there would stop the program, and wouldn't change a probability.
- Every long-run gain is checked against the games, for one turn from each remainder, last result
  and place in the order. It's proved that a gain that passes is exactly the limit: however many
  turns are played, the expected gain stays within a fixed amount of the long-run gain times the
  number of turns. One that failed would stop the program. That none fails is only tested.
- Whenever an order's shares are printed, they're checked to add up to one, and to weight its rules'
  average winnings to its long-run gain.

## What's only tested
`stet test --scripts` tries these on many cases, but they aren't proved.

- A valid file is accepted, and a mistake is refused. The options, reading and saving work as this
  page says, and its examples run as shown.
- The search is quick for a file that `--long-run` would accept, whatever its prizes.
- Ties between orders of one length go the right way, and the verdict fits the numbers.
- The ranking runs from best to worst, and begins with the order that's called best.
- Each share is the limit for its own rule, the leaders and their ties are listed rightly, and
  `--long-run` refuses just the files that it should. test/long_run.py works out the gains and
  shares by another method.
- `--duck` is refused if some tank's duck can't follow it, and not otherwise.
- Every tank's duck is given the letters, and is the player that `--exact` marks.
- The letters leave the rankings and long-run gains alone. The code for those never sees them.
- A seed always gives the same player, and outcomes come up as often as they should.
- The numbers are written out rightly, and the picture shows them. test/reference.py, which needs
  Python 3.10 or later, runs the built program on over two hundred lessons, half of them with
  `--long-run`, and compares it with a model that uses Python's fractions. It checks everything
  that's printed. It then plays the SVG, and after every turn measures the water, the jets, the
  duck, the wedge and the chart against the picture's own axes. Some of the lessons have several
  fortunes to a column. test/duck.py does the same for over a hundred runs with `--duck`, including
  very rare ones.
- Every game's letter in the chart is in the clear and tied to its curve, for up to 26 games, both
  during and after each turn.
- The animation runs in a browser, with no words written over others. test/browser.py needs
  `chromium` on the PATH, and no other browser is tried.

Other motion within a turn or a zoom has only a few spot checks.
