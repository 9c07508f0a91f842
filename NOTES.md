# Notes

## Open questions
None.

## Rules that must always hold
1. A broadcast moves every robot that matches it, and no others.
2. Any broadcasts that gather exactly the faulty robots win, however many they are. Nothing wins
   while a faulty robot is loose or a healthy one is gathered.
3. Every level can be won at par, with the kinds of broadcast that it allows.
4. No level has a shortcut: par is the fewest conditions that win it.
5. My score is the number of conditions that I broadcast. My best is one that I really won with,
   and it never gets worse.
6. Undo puts every robot back where it was before the last broadcast.
7. The screen tells the truth about which robots are faulty, matched and gathered, in its words and
   its colors as well as its characters.
8. One press of q never loses a broadcast or a score, unless the question was already on the screen.
9. Resizing the terminal, and asking to quit and then backing out, change no broadcast, filter or
   score.
10. An Esc that drops conditions never changes whether I'm recalling or sending back.

## Other rules
- A level has 12 to 24 robots, no two alike, and at least three of them are faulty.
- Every level is open from the start.
- A filter with no conditions is allowed in every level. It matches every robot and costs nothing.
- A filter that contradicts itself can be broadcast. It moves nobody, and its conditions count.
- Undo makes the broadcast the current filter again, in place of any that was being built. Undone
  conditions don't count.
- Each level keeps its broadcasts while you visit another. A filter that wasn't sent is dropped.
- Sending, x and a change of level start a fresh RECALL. An Esc that closes a dialog does nothing
  else.
- Hints cost nothing, but the scores say how many were asked for. After the last, they start over.
  There are none while the level is won.
- q asks first if any level has a broadcast or a score to lose. A second q quits with status 0, and
  Esc or Enter withdraws the question. It stays open through a resize. Ctrl-C never asks.
- On a terminal that's too small, the question replaces the request to enlarge it. It fits in 40 by
  6, and a smaller terminal shows as much as fits. No key reaches the hidden game.
- q closes the help or the scores if they're on the screen. If they're hidden because the terminal
  is too small, they're still open after you back out.
- Every key counts, however soon it follows another. Terminals send Alt and a key as Esc and that
  key, so the game takes it as those two.
