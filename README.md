# Recall Just Those Robots

A puzzle for the terminal. Some robots in the warehouse are faulty, and the radio can't call them
by name. It can only broadcast descriptions, such as "yellow, carrying a crate, outside aisle 4".
Gather every faulty robot `[x_x]` and no healthy one `[^_^]`, with as few conditions as you can.

```text
 Level 12: Total recall                                    conditions 1   par 7
               (≡)     (≡)     ▓▓▓ ✓                 ╭ Radio ──────────────────╮
aisle [^_^]   [^_^]   [x_x]   [x_x]   [^_^]   [x_x]  │ ✓ 4 of 10 faulty        │
  1    ═══     ═══     O-O     O-O     O-O     O-O   │ ✗ 0 healthy taken       │
───────blue───yellow─━yellow━━green━━━yellow━━green━━│ ─────────────────────── │
       (≡)     (≡)     ▓▓▓ ✓   ▓▓▓ ✓   (≡)           │ 1 RECALL carrying a     │
aisle [x_x]   [^_^]   [x_x]   [x_x]   [^_^]   [x_x]  │   crate                 │
  2    O-O     ═══     / \     / \     / \     O-O   │                         │
─────━━blue━━─yellow──green───yellow───red───━━red━━━│                         │
       (≡)                     ▓▓▓ ✓           (≡)   │                         │
aisle [^_^]   [^_^]   [x_x]   [x_x]   [^_^]   [^_^]  │                         │
  3    ═══     / \     O-O     O-O     ═══     / \   │                         │
──────green───green──━━red━━━━yellow━──blue───yellow─│                         │
       (≡)     (≡)     (≡)     (≡)     (≡)           │                         │
aisle [^_^]   [^_^]   [^_^]   [^_^]   [x_x]   [^_^]  │                         │
  4    ═══     O-O     / \     O-O     ═══     O-O   │                         │
──────green───yellow──yellow───red─────red────yellow─╰─────────────────────────╯
 Work backward: which broadcast could safely go out last? f puts one first.
────────────────────────────────────────────────────────────────────────────────
  red  yellow  green  blue                aisle 1  aisle 2  aisle 3 -aisle 4
  crate ▓▓▓  drum (≡)  empty             +wheels O-O  treads ═══  legs / \
  RECALL  on wheels, outside aisle 4
  matches 7 faulty and 1 healthy
 enter send  tab switch  u undo  h hint  n next  s scores  ? help  q quit
```

## Running it

It needs a UTF-8 terminal of at least 80 by 24.

    stet build
    tmp/main                        # your latest game, or twelve new levels
    tmp/main --new                  # twelve new levels, keeping your other games
    tmp/main --level 12 --seed 1    # the level in the picture
    tmp/main --list                 # a line for each saved game
    tmp/main --no-save              # read and write nothing

The same seed gives the same levels, and the scores show which seed you have.

## Saving

The game saves itself when you open a seed, and at each change. For each seed it keeps the level
that you're on, and each level's broadcasts, best and count of hints. Undo still works when you
come back, but an unsent filter isn't kept. `--seed N` resumes that seed or starts it.
Without it, you resume the one last opened or changed.

Saves are in `$XDG_STATE_HOME/recall`, or if that variable isn't set, `~/.local/state/recall`. Each
seed has a file, such as `seed-1.json`, and `recent.json` says which is the latest.

- **To forget a seed,** quit any window that has it open, and remove its file:
  `rm "${XDG_STATE_HOME:-$HOME/.local/state}/recall/seed-1.json"`.
- **If saving fails,** the header says "NOT SAVED", and you can play on. Each change tries again,
  and so does q, which asks first if a broadcast or a best would be lost. If you quit while the
  warning shows, standard error says why.
- **If a save goes missing while you play,** the next change puts it back. So do q, Ctrl-C and a
  stopping signal, such as SIGTERM or SIGHUP, or else standard error says why not. Only q ever asks.
  A kill, such as SIGKILL, can't put a removed save back.
- **If the folder goes out of reach,** it may be gone for good, so nothing in it counts as saved. q
  then asks if you have any broadcast or best.
- **With two windows on one seed,** each level keeps the lower best, the higher count of hints, and
  the broadcasts that were changed last. A window doesn't show the other's play until it's reopened.
- **If a window starts without reaching its save,** it shows a blank game. When it first manages to
  save, each list that it changed replaces the saved one, whatever the clock says. Other lists stay,
  and bests and hints merge as always.
- **A damaged save,** which can't be read or doesn't fit its levels, is never overwritten or
  removed. Opening it exits with status 1 and names the file, and so does `--list`. Other seeds
  still open, and so does `--new`.

## Playing

| Key | What it does |
|-|-|
| `r` `y` `g` `b` | Red, yellow, green, blue |
| `1` `2` `3` `4` | The aisle |
| `c` `d` `e` | Crate, drum, empty-handed |
| `w` `t` `l` | Wheels, treads, legs |
| the same key again | Twice rules the trait out ("not red"), and three times drops it |
| Enter | Broadcasts the filter at the end of the list, or goes on after a win |
| `f` | Broadcasts the filter first: it becomes number 1, and the others move down |
| Tab | Switches between RECALL and SEND BACK, from level 8 |
| Backspace | Drops the last condition |
| Esc | Drops them all, and keeps RECALL or SEND BACK. With none to drop, switches back to RECALL |
| `u`, `x` | Undo the broadcast that you sent last, by either key; restart the level. With no broadcasts out, `u` brings back the list that `x` cleared |
| ↑ ↓ | Scroll a long list of broadcasts |
| `n`, `p` | Next level, previous level |
| `h`, `s`, `?`, `q` | Hint, scores, help, quit |

The robots that match your filter stay lit. A gathered robot gets ✓ if it's faulty and ✗ if it's
healthy. The robots stand as if the whole list had gone out from the top, so each obeys the lowest
broadcast that matches it. That lets you work backward: find the broadcast that can safely go last,
and put each earlier one above it with `f`. Par is the number of conditions in the solution that the
level was generated from.

Each level remembers the last list that `x` cleared, until the game ends. With no broadcasts out,
`u` brings it back, once, and further presses take its broadcasts back in the usual order. A cleared
list isn't saved, and q doesn't ask about it.

A hint takes the place of the level's tip, and `x` shows the tip again, even with no broadcasts out.
The next `h` then shows the hint that you last had, without counting another. So does coming back to
the level.

## What's proved

The proofs are about calls that return. None of them rules out a panic, or a loop that never ends.

**The puzzle**

- A robot obeys the lowest broadcast in the list that matches it, and is never gathered unless a
  recall matched it. A broadcast at the end moves every robot that it matches, and no others. One
  that's put first moves only those of them that no broadcast below it matches.
- A level counts as won exactly when the gathered robots are the faulty ones, whichever broadcasts
  did it.
- Every level can be won on par, with the kinds of broadcast that it allows.
- Nothing beats par, in any level of any seed. A level that allows SEND BACK can't be won on par
  without it. The generator checks both for each level that it makes, with a solver that's proved
  to miss no way of winning. That it ever finds a level that passes is only tested.
- Your score is the number of conditions in the list. A new game has no bests. When you send a
  winning broadcast, your score becomes your best, unless your best is already as good. While you
  play, a best only ever changes to the score of a list that has won.

**Playing**

These rules are about what each action does. Which key does which action, when f does nothing, and
that a dialog keeps your keys from the game behind it, are only tested.

- Sending puts the broadcast that you built at the top or the bottom, and leaves the others as they
  were and in their order. It's never refused, since you can only build a SEND BACK in a level that
  allows one. That the filter has the conditions that you typed is only tested.
- Undo takes back the broadcast that was sent last, and no other. A restart takes back them all, and
  an undo straight after it gives back exactly that list, with the same order of undo, best and
  hints. With no broadcasts out, undo brings back the last list that was cleared, and only once.
- No other action changes a list, whether it's out or cleared, and no action changes a level that
  you aren't on.
- Dropping conditions, one or all, never switches between RECALL and SEND BACK. Esc drops them all,
  or switches to RECALL if there are none.
- Until you quit, nothing loses a best, makes it worse or changes the puzzle. This one is proved for
  every key, trusting the terminal library's own claims.

**Quitting**

- Apart from Ctrl-C and signals, the game quits only if it has asked you, or has no broadcast or
  best to lose. That the question is on the screen, and takes a second q, is only tested.
- Under `--no-save`, or if the folder is out of reach, any broadcast or best is something to lose.
  Otherwise it's one that's missing from the save, unless the save has a best that's as good, or a
  newer list for that level. A hint or the taking back of broadcasts doesn't count, and nor does a
  list that was cleared, so you can lose those without being asked.
- Ctrl-C and stopping signals go through the same last save as q. That tries to write, unless it has
  just looked and no best, hint or later list is missing. That the write gets through after a
  signal, or else standard error says why, is only tested.
- Asking, backing out and typing on a terminal that's too small change no broadcast, filter or
  score.

**Saving**

These rules are about what a save holds. That the right file is read, that the merged save is what's
written to it, and that q knows what the file has, are only tested.

- Whatever is in a save, every best in the game wins its level, with the kinds of broadcast that it
  allows. That's checked each time a save is read.
- An undamaged save reads back as it was written. A game that resumes from it has exactly its
  broadcasts, bests and hints, and undoes in the same order.
- Saving merges your game into the save. Each level keeps the lower best, the higher count of hints,
  and the list with the later date. A list that you haven't changed gets no new date. That a later
  change gets a later date is only tested.
- For a window that started without its save, merging puts each list that has a date in place of the
  saved one, and keeps the other saved lists. That holds for any saved date but the very last, in
  the year 20237. That just the lists that you changed have dates, and that only the window's first
  save merges this way, are only tested.
- Merging refuses a damaged save, and never makes one.
- The game tries to save each change of broadcasts, bests or hints as it handles your key, and
  counts it as saved only if the write succeeded. That the header warns otherwise is only tested.
- A file is only ever written by the library's all-or-nothing update, and none is removed.

## What's only tested

- That the generator finishes. It draws again until a level is good enough, and 6,000 seeds each
  took about a tenth of a second or less for all twelve levels.
- Each level's size and par, that no two of its robots are alike and at least three are faulty, and
  that sending back starts at level 8. These are tried on 25 seeds.
- The keys and the screen. src/playing.tests types the same keys into the game and a plain model of
  it. After each key it reads back every robot, with its paint, tint and dimming, and the header,
  the radio, the filter, the legend and the verdict. It reads the scores whenever they open. It also
  resizes the terminal, opens the dialogs and asks to quit, in any order. It builds lists with both
  Enter and f, and checks which end of a long one shows.
- That keys reach the game. src/main.tests types them fast and slowly, and in each of the ways that
  terminals send Enter, Backspace and the arrows.
- The words. Each condition's wording is compared with what it matches, for every possible robot.
  The rule in level 11's tip and the help is compared with what the robots do.
- The hints. Typing what they say wins every level of ten seeds on par. Whether the tip or a hint
  shows, and which hint, is compared with the plain model.
- The options, the help, and that the question about quitting fits in 40 by 6. src/window.tests
  plays the whole game in a simulated window, and test/run.stet plays the built program.
- Coming back. src/saving.tests kills the game, cuts the power and fails the disk as one or two
  windows save, and src/playing.tests plays three windows against the plain model. There and in
  src/mishaps.tests, the folder goes out of reach and the clock is set back. That file also leaves
  by q, Ctrl-C and signals after the save is removed or damaged. The latest seed, `--new`, `--list`,
  that `--no-save` touches no file and that saves from before f still open are only tested too.
