# Reviews

## 2027-01-09, at f85795e: no bug found

All of this was tried on the built program, in a terminal.

- **Play.** 10,500 random keys on 15 seeds, with kills, resumes and resizes among them, matched a
  separate model's robots, header, filter and radio. Few of those games were won, so wins were tried
  in short scripted games.
- **f and u.** Lists just under and over the radio's height, one of 1,000 broadcasts, a broadcast
  taller than the radio, f behind a dialog and on a small terminal, and undo after coming back.
- **Saves.** Empty, cut short, doubled, with an unknown field, dated 9999, of another seed, removed
  or replaced during play, and reached through links. Odd and unset folders, and the extreme seeds.
- **Failures.** A write that fails, a window stopped in the middle of saving, 30 kills of two
  windows as both saved, signals, a closed terminal, Ctrl-Z, and Esc just before another key.

### For the owner to decide

None of these is counted as a bug. The first four are gaps that README.md or NOTES.md names, and
each can lose a player's work. All use `--seed 1`.

1. **A second window replaces a level's list, and neither window says so.** Open level 12 in two
   windows. Type c, f, r, t, f in one, and then g, Enter in the other. The first still shows its two
   broadcasts, and q there doesn't ask. The next start has only "1 RECALL green". Bests are kept.
2. **So does a start while the folder is out of reach.** Send red, green and blue in level 1, and
   quit. Move the folder away, and put a file in its place. The game starts blank, with "NOT SAVED".
   Put the folder back, and type y, Enter. The warning goes, and yellow replaces the three saved
   broadcasts, which this window never showed.
3. **A save that goes during play is noticed only by a change or q.** Win level 1 with d, Enter,
   remove seed-1.json, and press Ctrl-C. There's no warning in the header or on standard error, and
   `--list` says "No saved games." Rule 11 makes no exception for this. If the whole folder is
   removed and a file takes its place, even q leaves without a word, since that counts as a folder
   that's only out of reach.
4. **While saving fails, q doesn't ask about a restart that begins the same way.** With red, green
   and blue saved and the folder out of reach, type x, r, Enter, h, h, q. It quits at once, and the
   shorter list and the hints aren't saved. The header and standard error do warn.
5. **Level 11's tip can mislead since f was added.** It says "A robot obeys the last broadcast it
   matched, so you can recall it again." Type Tab, r, Enter, r, f. The red robots stay at work,
   rightly, though the recall was sent last. "Last" there means lowest in the list.
6. **A sound save is refused if its file is a link out of the folder.** The start exits with 1,
   calls it "damaged or can't be read", and prints advice about package.stet that a player can't
   follow. The file is left alone, and a link to the whole folder works.

## 2027-01-09, at 0ac4d65: one bug, which takes two rare events

This looked where the review above didn't. All but the sweep of seeds was on the built program.

- **Wins.** All twelve levels of 40 random seeds were won from the screen, robot by robot and then
  often on par from the hints, with f, Enter and kills. Bests, the scores and `--list` were right.
- **Seeds.** 80,000 of those that `--new` deals had the right pars and sizes, no two robots alike
  and at least three faulty. The slowest took 0.13 s.
- **The terminal.** Function and keypad keys, pastes, terminal replies, invalid UTF-8, keys typed
  just after q, 16 colors and none, sizes from 0 by 0 to 500 by 200, pipes and odd options. Sends
  and undos were mixed with the arrows, the page keys, the wheel and clicks on the radio.
- **Saves.** Real permission errors on each file and folder, before and during play. The folder
  removed, moved or swapped for a copy during play, and a save dated ahead of the clock. A list of
  200,000 broadcasts took under 0.1 s for a send, and `--list` took 6 s for 365 saves.

### Bug

1. **Broadcasts are lost without a warning, if the clock was set back and the game started with its
   folder out of reach.** Use `--seed 1`, and only one window at a time.
   - **Input.** Type r, Enter, q. Set the clock back an hour. (I moved level 1's `plan_changed` in
     seed-1.json an hour ahead instead.) Move the save folder away, and put a file in its place.
     Start again: the game is blank, with "NOT SAVED". Type g, Enter, b, Enter. Put the folder
     back, and type h. The warning goes, and the radio has green and blue. Type q, and start again.
   - **Right answer.** "1 RECALL green" and "2 RECALL blue". By rule 11 I come back to what I last
     saw, since the header had no warning and no other window was open. If they can't be saved, the
     warning should stay and q should ask, by rule 8.
   - **What it did.** q quit at once, with status 0 and nothing on standard error. The next start
     had only "1 RECALL red". The same happens without the h. With either event alone, green and
     blue are kept.

### For the owner to decide

None of these is counted as a bug. The six above are still open.

1. **It can say that a saved game wasn't saved.** Play seed 1, make recent.json read-only, and start
   `--seed 2`. Type r, Enter, q. The header says "NOT SAVED", and standard error says "the game
   wasn't saved". But seed 2 has its broadcast, and only which seed is the latest went unrecorded.
2. **One hint hides a level's tip for good.** In level 8, type h. The hint replaces "New: Tab
   switches to SEND BACK", and the tip doesn't return after x, after the last hint or in a new
   start. The same goes for level 12's tip about f.
3. **One x throws a list away, and nothing gets it back.** Win level 1 with d, Enter, and type x, u.
   The list stays empty, and is saved so. x is next to c, d and s, and doesn't ask. The best is
   kept, but no key shows the broadcasts that won it.
