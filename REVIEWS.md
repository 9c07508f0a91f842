# Reviews

## 2027-01-09, at f85795e: no bug found

All of this was tried on the built program, in a terminal.

- **Play.** 10,500 random keys on 15 seeds, with kills, resumes and resizes among them, matched a
  separate model's robots, header, filter and radio. Few of those games were won, so wins were tried
  in short scripted games.
- **f and u.** Lists just under and over the radio's height, one of 1,000 broadcasts, a broadcast
  taller than the radio, f behind a dialog and on a small terminal, and undo after coming back.
- **Saves.** Empty, cut short, doubled, with an unknown field, dated 9999, of another seed, removed
  or replaced during play, and reached through links. Odd and unset folders, and the extreme seeds.
- **Failures.** A write that fails, a window stopped in the middle of saving, 30 kills of two
  windows as both saved, signals, a closed terminal, Ctrl-Z, and Esc just before another key.

### For the owner to decide

None of these is counted as a bug. The first four are gaps that README.md or NOTES.md names, and
each can lose a player's work. All use `--seed 1`.

1. **A second window replaces a level's list, and neither window says so.** Open level 12 in two
   windows. Type c, f, r, t, f in one, and then g, Enter in the other. The first still shows its two
   broadcasts, and q there doesn't ask. The next start has only "1 RECALL green". Bests are kept.
2. **So does a start while the folder is out of reach.** Send red, green and blue in level 1, and
   quit. Move the folder away, and put a file in its place. The game starts blank, with "NOT SAVED".
   Put the folder back, and type y, Enter. The warning goes, and yellow replaces the three saved
   broadcasts, which this window never showed.
3. **A save that goes during play is noticed only by a change or q.** Win level 1 with d, Enter,
   remove seed-1.json, and press Ctrl-C. There's no warning in the header or on standard error, and
   `--list` says "No saved games." Rule 11 makes no exception for this. If the whole folder is
   removed and a file takes its place, even q leaves without a word, since that counts as a folder
   that's only out of reach.
4. **While saving fails, q doesn't ask about a restart that begins the same way.** With red, green
   and blue saved and the folder out of reach, type x, r, Enter, h, h, q. It quits at once, and the
   shorter list and the hints aren't saved. The header and standard error do warn.
5. **Level 11's tip can mislead since f was added.** It says "A robot obeys the last broadcast it
   matched, so you can recall it again." Type Tab, r, Enter, r, f. The red robots stay at work,
   rightly, though the recall was sent last. "Last" there means lowest in the list.
6. **A sound save is refused if its file is a link out of the folder.** The start exits with 1,
   calls it "damaged or can't be read", and prints advice about package.stet that a player can't
   follow. The file is left alone, and a link to the whole folder works.
