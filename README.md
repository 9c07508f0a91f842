# Recall Just Those Robots

A puzzle for the terminal. Some robots in the warehouse are faulty, and the radio can't call them
by name. It can only broadcast descriptions, such as "yellow, carrying a crate, outside aisle 4".
Gather every faulty robot `[x_x]` and no healthy one `[^_^]`, with as few conditions as you can.

```text
 Level 12: Total recall                                    conditions 1   par 7
               (≡)     (≡)     ▓▓▓ ✓                 ╭ Radio ──────────────────╮
aisle [^_^]   [^_^]   [x_x]   [x_x]   [^_^]   [x_x]  │ ✓ 4 of 10 faulty        │
  1    ═══     ═══     O-O     O-O     O-O     O-O   │ ✗ 0 healthy taken       │
───────blue───yellow─━yellow━━green━━━yellow━━green━━│ ─────────────────────── │
       (≡)     (≡)     ▓▓▓ ✓   ▓▓▓ ✓   (≡)           │ 1 RECALL carrying a     │
aisle [x_x]   [^_^]   [x_x]   [x_x]   [^_^]   [x_x]  │   crate                 │
  2    O-O     ═══     / \     / \     / \     O-O   │                         │
─────━━blue━━─yellow──green───yellow───red───━━red━━━│                         │
       (≡)                     ▓▓▓ ✓           (≡)   │                         │
aisle [^_^]   [^_^]   [x_x]   [x_x]   [^_^]   [^_^]  │                         │
  3    ═══     / \     O-O     O-O     ═══     / \   │                         │
──────green───green──━━red━━━━yellow━──blue───yellow─│                         │
       (≡)     (≡)     (≡)     (≡)     (≡)           │                         │
aisle [^_^]   [^_^]   [^_^]   [^_^]   [x_x]   [^_^]  │                         │
  4    ═══     O-O     / \     O-O     ═══     O-O   │                         │
──────green───yellow──yellow───red─────red────yellow─╰─────────────────────────╯
 Work backward: which broadcast could safely go out last?
────────────────────────────────────────────────────────────────────────────────
  red  yellow  green  blue                aisle 1  aisle 2  aisle 3 -aisle 4
  crate ▓▓▓  drum (≡)  empty             +wheels O-O  treads ═══  legs / \
  RECALL  on wheels, outside aisle 4
  matches 7 faulty and 1 healthy
 enter send  tab switch  u undo  h hint  n next  s scores  ? help  q quit
```

## Running it

It needs a UTF-8 terminal of at least 80 by 24.

    stet build
    tmp/main                        # twelve new levels
    tmp/main --level 12 --seed 1    # the level in the picture

Nothing is saved. The same seed gives the same levels, and the scores show which seed you have.

## Playing

| Key | What it does |
|-|-|
| `r` `y` `g` `b` | Red, yellow, green, blue |
| `1` `2` `3` `4` | The aisle |
| `c` `d` `e` | Crate, drum, empty-handed |
| `w` `t` `l` | Wheels, treads, legs |
| the same key again | Twice rules the trait out ("not red"), and three times drops it |
| Enter | Broadcasts the filter, or goes on after a win |
| Tab | Switches between RECALL and SEND BACK, from level 8 |
| Backspace | Drops the last condition |
| Esc | Drops them all, and keeps RECALL or SEND BACK. With none to drop, switches back to RECALL |
| `u`, `x` | Undo a broadcast, restart the level |
| ↑ ↓ | Scroll a long list of broadcasts |
| `n`, `p` | Next level, previous level |
| `h`, `s`, `?`, `q` | Hint, scores, help, quit |

The robots that match your filter stay lit. A gathered robot gets ✓ if it's faulty and ✗ if it's
healthy. Broadcasts go out in order, and a robot obeys the last one that it matched. Par is the
number of conditions in the solution that the level was generated from.

## What's proved

The proofs are about calls that return. None of them rules out a panic, or a loop that never ends.

- A broadcast moves every robot that it describes, and no others. No robot is gathered unless a
  recall described it.
- A level counts as won exactly when the gathered robots are the faulty ones, whichever broadcasts
  did it.
- Every level has a solution that wins it with par conditions, using only the kinds of broadcast
  that it allows. A broadcast is refused only if it sends robots back in a level that doesn't allow
  that, and the one that you're building is never of that kind.
- Nothing beats par, in any level of any seed, and a level that allows sending back can't be won on
  par without it. The generator checks this for every level as it makes it, with a solver that's
  proved to miss no plan. That it ever finds a level that passes is only tested.
- The score is the number of conditions that were broadcast. A game starts with no best scores.
  Sending a winning broadcast records its score unless the best is as good. A best changes only to
  the score of broadcasts that are out and have won.
- Until you quit, no key loses a level's best score, makes it worse or changes the puzzle. This
  proof covers all of the code that handles the keys, and trusts the terminal library's own claims.
- No action changes a level other than the one on the screen, and only sending, undoing and
  restarting change its broadcasts. Sending adds the one that you built, undo takes back the last
  and no other, and a restart leaves none. Which key does which action is only tested.
- Dropping conditions, one or all, never switches between RECALL and SEND BACK. Esc's action drops
  them all, and switches to RECALL if there were none.
- Apart from Ctrl-C and signals, the game ends only when the question about quitting is open or no
  level has a broadcast or a score. Asking, backing out and the keys of a terminal that's too small
  change no broadcast, filter or score. That an open question is on the screen, and that it takes a
  second q to answer it, are only tested.

## What's only tested

- That the generator finishes. It draws again until a level is good enough, and 6,000 seeds each
  took about a tenth of a second or less for all twelve levels.
- Each level's size and par, that no two of its robots are alike and at least three are faulty, and
  that sending back starts at level 8. These are tried on 25 seeds.
- The keys and the screen. src/playing.tests types the same keys into the game and a plain model of
  it. After each key it reads back every robot, with its paint, tint and dimming, and the header,
  the radio, the filter, the legend and the verdict. It reads the scores whenever they open. It also
  resizes the terminal, opens the dialogs and asks to quit, in any order.
- That keys reach the game. src/main.tests types them fast and slowly, and in each of the ways that
  terminals send Enter, Backspace and the arrows.
- The words. Each condition's wording is compared with what it matches, for every possible robot.
- The hints. Typing what they say wins every level of ten seeds on par.
- The options, the help, and that the question about quitting fits in 40 by 6. src/window.tests
  plays the whole game in a simulated window, and test/run.stet plays the built program.
