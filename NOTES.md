# Notes

## Open questions
None.

## Rules that must always hold
1. A robot obeys the lowest broadcast in the list that matches it, whichever keys built the list. A
   broadcast moves no robot that it doesn't match, and f never changes, drops or reorders the
   broadcasts that were already out.
2. Any broadcasts that gather exactly the faulty robots win, however many they are. Nothing wins
   while a faulty robot is loose or a healthy one is gathered.
3. Every level can be won at par, with the kinds of broadcast that it allows, and none can be won
   with fewer conditions.
4. My score is the number of conditions that I broadcast. Every best that I'm shown is one that I
   won with, and really wins its level, whatever is in the save. A best never gets worse. A saved
   one never goes missing, whatever another window does, even if the game is killed as it saves.
5. Undo puts every robot back where it was before the last broadcast that I sent, by Enter or by f.
   With no broadcasts out, it brings back the last list of broadcasts that x cleared, exactly as it
   was and with the same order of undo.
6. The screen tells the truth about which robots are faulty, matched and gathered, in its words and
   its colors as well as its characters.
7. One press of q never loses a broadcast or a score, unless the question was already on the screen.
   A list that x cleared doesn't count.
8. Resizing the terminal, and asking to quit and then backing out, change no broadcast, filter or
   score.
9. An Esc that drops conditions never changes whether I'm recalling or sending back.
10. Unless I chose `--no-save`, if I leave by q, Ctrl-C or a stopping signal and get no warning, I
    come back to the broadcasts, bests and hints that I last saw, apart from what another window
    changed. So I do after a kill, unless the header said "NOT SAVED" or the save had gone.
    A window that started without reaching its save keeps the saved play that it never showed.
11. A damaged save is never overwritten or removed, even if it's damaged while I play.

## Other rules

### Playing
- A level has 12 to 24 robots, no two alike, and at least three of them are faulty.
- Every level is open from the start.
- A filter with no conditions is allowed in every level. It matches every robot and costs nothing.
- A filter that contradicts itself can be broadcast. It moves nobody, and its conditions count.
- Undo makes the broadcast the current filter again, in place of any that was being built. Undone
  conditions don't count.
- Each level remembers the last list that x cleared, until the game ends. It isn't saved.
- f works in every level, and with no broadcasts out it does what Enter does. It does nothing where
  Enter would carry on after a win, while a dialog is open, or while the terminal is too small.
- A long list scrolls to the end that changed: the top for f or its undo, and the bottom for Enter
  or its undo. One that u brings back shows the broadcast that was sent last.
- Each level keeps its broadcasts while you visit another. A filter that wasn't sent is dropped, as
  it is when you leave the game.
- Sending by Enter or f, x, a u that brings a list back and a change of level start a fresh RECALL.
  An Esc that closes a dialog does nothing else.
- Hints cost nothing, but the scores say how many were asked for. After the last, they start over.
  There are none while the level is won.
- A hint takes the place of the level's tip, and x shows the tip again, even with no broadcasts out.
  The next h, or coming back to the level, then shows the last hint without counting another.
- Every key counts, however soon it follows another. Terminals send Alt and a key as Esc and that
  key, so the game takes it as those two.

### Quitting
- q tries to save, and asks only if a broadcast or a best would still be lost. It doesn't ask for
  hints, the level that I'm on, or taking broadcasts back. A second q quits with status 0, and Esc
  or Enter withdraws the question. It stays open through a resize.
- Ctrl-C and stopping signals, such as SIGTERM or SIGHUP, never ask. Their last save may take up to
  15 seconds.
- On a terminal that's too small, the question replaces the request to enlarge it. It fits in 40 by
  6, and a smaller terminal shows as much as fits. No key reaches the hidden game.
- q closes the help or the scores if they're on the screen. If they're hidden because the terminal
  is too small, they're still open after you back out.

### Saving
- Opening a seed saves it, unless there's no terminal. A save also has the level that I'm on.
- After a save fails, each change tries again, and so does leaving. If that fails too, standard
  error says why. A save also fails if it has waited five seconds for another window's.
- If a save is removed or damaged while I play, all that was in it counts as unsaved. The next
  change puts a removed one back. So does leaving, unless I never sent a broadcast or took a hint.
- If the folder is out of reach, leaving says so even with nothing to lose.
- A save is damaged if it can't be read or doesn't fit its levels. Opening it exits with 1 and names
  the file, and so does `--list`, which then doesn't say "No saved games." Other seeds still open,
  and so does `--new`.
- Between two windows on one seed, a change of broadcasts counts from when I made it, even if it's
  saved late. The level that I'm on, and the latest seed, come from whichever window saved last. A
  window doesn't show the other's play until it's reopened.
- A window that starts without reaching its save shows a blank game. When it first manages to save,
  each list that it changed replaces the saved one, whatever the clock says, even if it emptied that
  list again. The same goes for a window that found no save, and couldn't write one.
- The latest seed is the one that was last opened or changed. Once it's forgotten, the one that was
  played before it is the latest. If the list of recent seeds can't be read, the latest is the one
  whose save was written last.
- A damaged save can be the latest. A start with no options then exits with 1, and `--list` calls no
  seed the latest. If a failing disk hides whether there's a save to resume, the start exits with 1.
