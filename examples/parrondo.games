# Parrondo's paradox: each of these games loses by itself, but taking turns can win.
start 0

game A: a coin that's slightly unfair
  always: win 1 at 49.5%, else lose 1

game B: a bad coin on multiples of three, and a good one elsewhere
  if fortune mod 3 = 0: win 1 at 9.5%, else lose 1
  otherwise: win 1 at 74.5%, else lose 1
