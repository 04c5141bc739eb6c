# These odds depend only on the last result. Each game loses by itself, but a loss on purpose sets
# up a comeback, and a comeback starts a streak.
start 20

game L: a long shot
  always: win 1 at 1/5, else lose 1

game C: a comeback, which favors whoever just lost
  if just lost: win 1 at 90%, else lose 1
  otherwise: win 1 at 5%, else lose 1

game S: a streak, in which luck tends to last
  if just won: win 1 at 93%, else lose 1
  otherwise: win 1 at 5%, else lose 1
