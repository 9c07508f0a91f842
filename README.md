# Recall Just Those Robots

This is a puzzle for the terminal. Some robots in the warehouse are faulty, and the radio can't call
them by name. It can only broadcast descriptions, such as "yellow, carrying a crate, outside aisle
4". Gather every faulty robot `[x_x]` and no healthy one `[^_^]`, with as few conditions as you can.

## Win your first level

You need a UTF-8 terminal of at least 80 by 24. Build the game, and start it on seed 1:

    stet build
    tmp/main --seed 1

1. Look at the five faulty robots. Each carries a drum `(≡)`, and no healthy robot does.
2. Press `d`. The filter becomes "carrying a drum", and says "matches 5 faulty and 0 healthy".
3. Press Enter to broadcast it. The game says "★ Just those robots, and on par!"
4. Press Enter again for level 2, or `q` to quit.

Par is the fewest conditions that can win a level. A seed has twelve levels, and always the same
ones. These are the other ways to start:

    tmp/main              # Resume your latest game, or deal twelve new levels.
    tmp/main --seed 42    # Resume that seed, or start it.
    tmp/main --new        # Deal twelve new levels, and keep your other games.
    tmp/main --list       # List the saved games.
    tmp/main --no-save    # Play without reading or writing a save.

## Playing

To get this screen, start `tmp/main --seed 1 --level 12`, and press `c`, Enter, `w`, `4`, `4`.

```text
 Level 12: Total recall                                    conditions 1   par 7
               (≡)     (≡)     ▓▓▓ ✓                 ╭ Radio ──────────────────╮
aisle [^_^]   [^_^]   [x_x]   [x_x]   [^_^]   [x_x]  │ ✓ 4 of 10 faulty        │
  1    ═══     ═══     O-O     O-O     O-O     O-O   │ ✗ 0 healthy taken       │
───────blue───yellow─━yellow━━green━━━yellow━━green━━│ ─────────────────────── │
       (≡)     (≡)     ▓▓▓ ✓   ▓▓▓ ✓   (≡)           │ 1 RECALL carrying a     │
aisle [x_x]   [^_^]   [x_x]   [x_x]   [^_^]   [x_x]  │   crate                 │
  2    O-O     ═══     / \     / \     / \     O-O   │                         │
─────━━blue━━─yellow──green───yellow───red───━━red━━━│                         │
       (≡)                     ▓▓▓ ✓           (≡)   │                         │
aisle [^_^]   [^_^]   [x_x]   [x_x]   [^_^]   [^_^]  │                         │
  3    ═══     / \     O-O     O-O     ═══     / \   │                         │
──────green───green──━━red━━━━yellow━──blue───yellow─│                         │
       (≡)     (≡)     (≡)     (≡)     (≡)           │                         │
aisle [^_^]   [^_^]   [^_^]   [^_^]   [x_x]   [^_^]  │                         │
  4    ═══     O-O     / \     O-O     ═══     O-O   │                         │
──────green───yellow──yellow───red─────red────yellow─╰─────────────────────────╯
 Work backward: which broadcast could safely go out last? f puts one first.
────────────────────────────────────────────────────────────────────────────────
  red  yellow  green  blue                aisle 1  aisle 2  aisle 3 -aisle 4
  crate ▓▓▓  drum (≡)  empty             +wheels O-O  treads ═══  legs / \
  RECALL  on wheels, outside aisle 4
  matches 7 faulty and 1 healthy
 enter send  tab switch  u undo  h hint  n next  s scores  ? help  q quit
```

The robots that match your filter stay lit. A gathered robot gets ✓ if it's faulty and ✗ if it's
healthy. Each robot obeys the lowest broadcast in the list that matches it. So you can work
backward: find the broadcast that can safely go last, and put each earlier one above it with `f`.

| Key | What it does |
|-|-|
| `r` `y` `g` `b` | Asks for red, yellow, green or blue. |
| `1` `2` `3` `4` | Asks for an aisle. |
| `c` `d` `e` | Asks for a crate, a drum or empty hands. |
| `w` `t` `l` | Asks for wheels, treads or legs. |
| The same key again | Twice rules the trait out ("not red"), and three times drops it. |
| Enter | Broadcasts the filter at the bottom of the list, or goes on after a win. |
| `f` | Broadcasts the filter at the top of the list. |
| Tab | Switches between RECALL and SEND BACK, from level 8. |
| Backspace | Drops the last condition. |
| Esc | Drops all the conditions. With none to drop, it switches back to RECALL. |
| `u` | Undoes the broadcast that you sent last. With none out, it brings back the list that `x` cleared. |
| `x` | Clears the level's list. |
| ↑ ↓ | Scrolls a long list. |
| `n` `p` | Goes to the next or the previous level. |
| `h` `s` `?` `q` | Gives a hint, shows the scores and the seed, shows the help, or quits. |

## Saving

The game saves each change in `$XDG_STATE_HOME/recall`, or if that variable isn't set, in
`~/.local/state/recall`. Each seed has a file, such as `seed-1.json`, and `recent.json` says which
is the latest. To forget a seed, quit the game and remove its file.

If saving fails, the header says "NOT SAVED". You can play on, and `q` asks before it loses a
broadcast or a best score. NOTES.md has the rules for damaged saves and for two windows at once.

There are two known limits. A save that's a link out of its folder is refused as damaged. And if
only `recent.json` can't be written, the game says that it wasn't saved, though the seed's file was.

## What's proved

The proofs are about calls that return. None of them rules out a panic, or a loop that never ends.

**The puzzle**

- A robot obeys the lowest broadcast that matches it. No broadcast moves one that it doesn't match.
- A level is won exactly when the gathered robots are the faulty ones.
- Every level can be won on par, and nothing beats par. A level that allows SEND BACK needs it for
  par. The generator checks each level for shortcuts, with a solver that's proved to miss none.
- Your score is the number of conditions in the list. A win becomes your best unless your best is as
  good. No key loses a best or makes it worse, if the terminal library's own claims are true.

**What each action does**

- Sending is never refused. It adds your broadcast at the top or the bottom, and keeps the others.
- Undo takes back just the broadcast that was sent last. With none out, it brings back the last list
  that was cleared, once, and with the same order of undo.
- Only sending, undoing and clearing change a list, and only in the level that you're on.
- Dropping conditions never switches between RECALL and SEND BACK.

**Quitting**

- Apart from Ctrl-C and signals, the game quits only if it has asked you, or has no broadcast or
  best to lose. It doesn't ask about a hint, an undo or a cleared list, or about a list that another
  window has since replaced. Nothing counts as saved while the folder is out of reach.
- Ctrl-C and stopping signals try the same last save as `q`.
- Asking, backing out and typing on a terminal that's too small change no broadcast, filter or
  score.

**Saves**

- Every best wins its level, whatever is in a save. That's checked each time a save is read.
- An undamaged save reads back as it was written, and resumes with the same broadcasts, order of
  undo, bests and hints.
- The game tries to save each change of broadcasts, bests or hints as it handles your key. It counts
  the change as saved only if the write succeeded.
- Merging your game into a save keeps the lower best, the higher count of hints and the list with
  the later date. It refuses a damaged save, and never makes one.
- If a window started without its save, merging puts its dated lists in place of the saved ones, and
  keeps the rest. That holds for any saved date but the very last, in the year 20237.
- A file is only ever written by the library's all-or-nothing update, and none is removed.

## What's only tested

- **The generator.** That it ever finds a good level is only tested, and 6,000 seeds each took about
  a tenth of a second or less. The levels' sizes, pars and robots are tested on 25 seeds.
- **The keys.** Tests check which key does which action, that the filter has what you typed, that
  fast typing loses nothing, and that a dialog keeps your keys from the game behind it.
- **The screen.** Tests type the same keys into the game and a plain model of it, and read the
  screen back after each one. That covers the robots, the scores, the "NOT SAVED" warning, and that
  the question about quitting shows and takes a second `q`.
- **The words.** The conditions, level 11's tip and the help are compared with what the robots do.
  Following the hints wins every level of ten seeds on par.
- **The files.** Tests check that the right file is read, that the merged save is what's written,
  and that `q` knows what the file has. They also check that the last save gets through after a
  signal, or else says why not. They kill the game, cut the power, fail the disk, and remove, damage
  or hide the save.
- **The dates.** Tests check that just the lists that you changed get dates, and that a later change
  gets a later one, even if the clock is set back. They check that a window which started without
  its save overrules it only once.
- **The options.** The latest seed, `--new`, `--list`, `--no-save` and that older saves still open
  are only tested too.
