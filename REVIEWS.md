# Reviews

## 2027-01-08, at b152fe4

Two bugs, both in the controls. I found no wrong answer from the rules, the hints or the outlook.

### What I tried

All on the built page in Chromium, with phones emulated, except the last item.

- 66 games of random clicks, drags and keys, in all three squares and against each rival, with 1,000
  reloads, some in mid-drop, and with looking at other hours and playing from them. At each step a
  separate model checked the totals, the forecast, the outlook, each table's hour, that each hint's
  line cuts off just the tables that it names, and a built line's hour. Nothing differed.
- Double clicks and taps, keys in dialogs and on the slider, dragging off the picture, dark mode,
  phones both ways up, two tabs, blocked and full storage, and quitting and killing the browser.
- The gap that README.md names in the hour of a long line. In 92 tries of *Build 2*, none gave way
  early in the next round.
- 300 games of the page's sweeper, through the rules alone. It never lost to a scoop that it would
  have survived by standing still.

### Bugs

**1. On a small phone held sideways, swiping toward the buttons plays moves and doesn't scroll.**
- Input: a touch screen of 640×360, in the sweeper's turn at noon in Piazza Vaniglia. Swipe the
  title up out of the way, and then go on swiping up from the foot of the screen, to reach
  *Let it drop*.
- Right answer: the button can be reached without changing the game. No turn can be ended by touch
  without it, and TICKET.md has the game played on phones.
- What it did: the picture is taller than the screen, and all but fills it. The page didn't move, two
  swipes each stood a board, and the third gave "No moves left this round". Rows 4 to 8 and the
  button stayed out of sight. Swipes in the 8-pixel margins didn't scroll either. At 667×375 only the
  outermost 3 pixels or so did, and at 740×360 the margins work. I couldn't emulate a fast flick.

**2. A double click on *Cancel* makes a move, and the move is kept.** This one is small.
- Input: a first visit, at 1280×800. Once it's the sweeper's turn, open *New game*, and double-click
  *Cancel* with 120 ms between the clicks.
- Right answer: the game is as it was. TICKET.md has *Cancel* leave the kept game alone, and a
  double click on *Lock the tilt*, *Back to now* or *Play from here* acts just once.
- What it did: a board stood at K6–K7, the card said "1 move left", and a reload kept it so. If a
  board is there already, it's lifted. In the cone's turn, the tilt went from B to J. At 1920×1080
  the board stood at I5–J5. A double click on *Start* likewise opens the new game tilted to J.

### For the owner to decide

I saw each of these. README.md or the page owns up to most of them.

- **A forgotten tab can wipe out the game.** Leave one tab at noon, and play another to 6 pm. Click
  once on the first tab's picture, even on the sky, and reload the second: it's at noon, with no
  warning and no way back.
- **A failed save is silent.** With storage full from noon, play to 1 pm and reload: it's noon again.
  Killing the browser a second after a drop brought back an earlier game. Quitting it lost nothing.
- ***Build* can throw away a won game.** Play Pistachio Steps against a friend, with these tilts and
  with these boards standing at each drop:

  | Hour | Tilt | Boards |
  |-|-|-|
  | noon | I | I2–I3, F3–G3 |
  | 1 pm | I | I2–I3, F3–G3, K4–K5, F7–G7 |
  | 2 pm | F | I2–I3, K4–K5, F7–G7, E5–F5, F5–F6 |
  | 3 pm | C | F7–G7, E5–F5, F5–F6, C2–C3, C3–C4 |
  | 4 pm | B | E5–F5, C2–C3, C3–C4, B6–C6, C6–C7 |
  | 5 pm | B | E5–F5, B6–C6, C6–C7, J5–J6, A8–B8 |
  | 6 pm | J | B6–C6, J5–J6, A8–B8, K5–K6, G7–G8 |

  Lock H at 7 pm, and the sweeper is set to win. Build "4 boards seal tables 6, 7 and 8", which says
  "No steady pour tops it today". It takes B6–C6 and K5–K6, and now the cone wins. Taking J5–J6 and
  K5–K6 would have built the same line and still won. The forecast does show the loss, and
  *Take back* undoes it. Some hint's *Build* turned a survivable scoop into a losing one 20 times in
  150 games, and in 18 of them no choice of spares would have helped.
- **The welcome covers the main button on a phone.** At 390×800, 412×780 and 360×740 it lies over
  *Let it drop* for five seconds after a reload, and takes a tap that's meant for the button.
- **A hint counts moves that are already spent.** In Pistachio Steps, pour every scoop at B, and at
  7 pm stand I1–I2 and J1–J2. Two lines still say "2 to place", with no moves left in the game, and
  only *Take back* or lifting those boards makes them possible.
