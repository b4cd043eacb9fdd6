# Reviews

## 2027-01-08, at b152fe4

Two bugs, both in the controls. I found no wrong answer from the rules, the hints or the outlook.

### What I tried

All on the built page in Chromium, with phones emulated, except the last item.

- 66 games of random clicks, drags and keys, in all three squares and against each rival, with 1,000
  reloads, some in mid-drop, and with looking at other hours and playing from them. At each step a
  separate model checked the totals, the forecast, the outlook, each table's hour, that each hint's
  line cuts off just the tables that it names, and a built line's hour. Nothing differed.
- Double clicks and taps, keys in dialogs and on the slider, dragging off the picture, dark mode,
  phones both ways up, two tabs, blocked and full storage, and quitting and killing the browser.
- The gap that README.md names in the hour of a long line. In 92 tries of *Build 2*, none gave way
  early in the next round.
- 300 games of the page's sweeper, through the rules alone. It never lost to a scoop that it would
  have survived by standing still.

### Bugs

**1. On a small phone held sideways, swiping toward the buttons plays moves and doesn't scroll.**
- Input: a touch screen of 640×360, in the sweeper's turn at noon in Piazza Vaniglia. Swipe the
  title up out of the way, and then go on swiping up from the foot of the screen, to reach
  *Let it drop*.
- Right answer: the button can be reached without changing the game. No turn can be ended by touch
  without it, and TICKET.md has the game played on phones.
- What it did: the picture is taller than the screen, and all but fills it. The page didn't move, two
  swipes each stood a board, and the third gave "No moves left this round". Rows 4 to 8 and the
  button stayed out of sight. Swipes in the 8-pixel margins didn't scroll either. At 667×375 only the
  outermost 3 pixels or so did, and at 740×360 the margins work. I couldn't emulate a fast flick.

**2. A double click on *Cancel* makes a move, and the move is kept.** This one is small.
- Input: a first visit, at 1280×800. Once it's the sweeper's turn, open *New game*, and double-click
  *Cancel* with 120 ms between the clicks.
- Right answer: the game is as it was. TICKET.md has *Cancel* leave the kept game alone, and a
  double click on *Lock the tilt*, *Back to now* or *Play from here* acts just once.
- What it did: a board stood at K6–K7, the card said "1 move left", and a reload kept it so. If a
  board is there already, it's lifted. In the cone's turn, the tilt went from B to J. At 1920×1080
  the board stood at I5–J5. A double click on *Start* likewise opens the new game tilted to J.

### For the owner to decide

I saw each of these. README.md or the page owns up to most of them.

- **A forgotten tab can wipe out the game.** Leave one tab at noon, and play another to 6 pm. Click
  once on the first tab's picture, even on the sky, and reload the second: it's at noon, with no
  warning and no way back.
- **A failed save is silent.** With storage full from noon, play to 1 pm and reload: it's noon again.
  Killing the browser a second after a drop brought back an earlier game. Quitting it lost nothing.
- ***Build* can throw away a won game.** Play Pistachio Steps against a friend, with these tilts and
  with these boards standing at each drop:

  | Hour | Tilt | Boards |
  |-|-|-|
  | noon | I | I2–I3, F3–G3 |
  | 1 pm | I | I2–I3, F3–G3, K4–K5, F7–G7 |
  | 2 pm | F | I2–I3, K4–K5, F7–G7, E5–F5, F5–F6 |
  | 3 pm | C | F7–G7, E5–F5, F5–F6, C2–C3, C3–C4 |
  | 4 pm | B | E5–F5, C2–C3, C3–C4, B6–C6, C6–C7 |
  | 5 pm | B | E5–F5, B6–C6, C6–C7, J5–J6, A8–B8 |
  | 6 pm | J | B6–C6, J5–J6, A8–B8, K5–K6, G7–G8 |

  Lock H at 7 pm, and the sweeper is set to win. Build "4 boards seal tables 6, 7 and 8", which says
  "No steady pour tops it today". It takes B6–C6 and K5–K6, and now the cone wins. Taking J5–J6 and
  K5–K6 would have built the same line and still won. The forecast does show the loss, and
  *Take back* undoes it. Some hint's *Build* turned a survivable scoop into a losing one 20 times in
  150 games, and in 18 of them no choice of spares would have helped.
- **The welcome covers the main button on a phone.** At 390×800, 412×780 and 360×740 it lies over
  *Let it drop* for five seconds after a reload, and takes a tap that's meant for the button.
- **A hint counts moves that are already spent.** In Pistachio Steps, pour every scoop at B, and at
  7 pm stand I1–I2 and J1–J2. Two lines still say "2 to place", with no moves left in the game, and
  only *Take back* or lifting those boards makes them possible.

## 2027-01-08, a second look, at d0e3972

One new bug, in how the game is kept. The code is the same as in the review above, so its bugs
stand too. I found no wrong answer from the rules, and no crash.

### What I tried

On the built page in Chromium, with phones emulated:

- The browser's Back and Forward, leaving or freezing the page in mid-drop, 15 damaged or forged
  saves, damaged settings, and winning a star in one tab while another mutes.
- The numbers that are painted on the canvas, against a separate model, in 466 random positions at
  three sizes. None differed. In 1,395 presses of *Build* there, the layout never shifted another
  hint's *Build* under the pointer.
- Where the focus goes after each button, the hours by keyboard in a finished game, Caps Lock, a
  right click in mid-drag, pinching, and double clicks on *Play again* and *Swap sides*.
- A whole game with reduced motion and forced colors, a screen 320 wide, and whether sound starts
  after a reload and stops at *Mute*.
- Nine idle minutes, in which memory stayed level, and a processor four times slower, on which the
  longest pause in play was 0.4 seconds.

Through the rules alone:

- 4,500 games of the page's sweeper. It never lost to a scoop that it would have survived by
  standing still, and the cone won at least once in each square against each rival.
- 12,000 tries of *Build*, some after other moves. Each hint kept its row, and a finished line kept
  its hour. No hint failed to warn when this scoop then spoiled one of its tables.

### Bugs

**1. The browser's Back button brings back an old game, which then replaces the kept one.**
- Input, all in one tab: play Piazza Vaniglia against a friend, with every scoop at F, until 1 pm.
  Go to another site. Open the page again by its address, and play on to 5 pm. Press Back twice,
  click the sky over column B, and reload.
- Right answer: Back shows the game at 5 pm. TICKET.md says that opening the page later "carries on
  the game that I last played". README.md allows for a second tab, but there's only one here.
- What it did: Back showed 1 pm, with totals of 12 = 11 + 1. After the click, the reload said
  "Welcome back. It’s 1 pm.", and four rounds were gone from the kept game, with no warning.
- It needs no click if you first left while the noon scoop was dropping. Then Back alone turned a
  kept game at 4 pm into one at 1 pm.
- Forward twice still showed the later game, but didn't keep it again.

### For the owner to decide

I saw each of these on the page. The counts come from the rules alone.

- **One click too many wipes a finished game.** Against the page, *Swap sides* appears just where
  *Let it drop* was, at 1280×800 and at 390×800. Sweep in Pistachio Steps, lose, and click the same
  spot as in every other round. It's noon, and the lost game's hours can't be looked at or played
  from again.
- **Pinching the picture makes a move, and doesn't zoom.** At 390×800 the depths are under 7 pixels
  high, which invites a pinch. One in the middle of Piazza Vaniglia stood a board at C4–C5.
  Pinching the title does zoom.
- **The hints can leave out the line that saves the game.** README.md says that the choice of three
  is only tested. Play Pistachio Steps against a friend, with these boards standing at each drop:

  | Hour | Tilt | Boards |
  |-|-|-|
  | noon | C | C2–C3, A3–A4 |
  | 1 pm | E | C2–C3, A3–A4, E3–E4, H6–H7 |
  | 2 pm | C | C2–C3, A3–A4, E3–E4, H6–H7, J7–J8 |
  | 3 pm | I | E3–E4, H6–H7, J7–J8, I3–I4, H4–I4 |
  | 4 pm | I | H6–H7, I3–I4, H4–I4, J5–J6, K5–K6 |
  | 5 pm | I | H6–H7, H4–I4, J5–J6, K5–K6, F7–G7 |
  | 6 pm | H | H6–H7, J5–J6, K5–K6, E5–F5, F5–F6 |

  Lock J at 7 pm. All three hints say "But this scoop tops it!", and building any of them loses.
  Moving F5–F6 to J7–J8 finishes a narrowest line that isn't listed, and wins. Of 726 losing scoops
  in 900 games, 29 could be stopped by building an unlisted line, and by no listed one.
- **A long line can give way before its hint's hour,** as README.md and *How to play* warn. Play
  Pistachio Steps with the first two rows of boards above, but tilt G and then E. Lock F at 2 pm.
  "4 boards seal tables 2 and 6" says "Pouring at H tops it at 4 pm". Press *Build 2*, and it says
  3 pm, at I. That scoop does spoil table 2, even with the line finished. Of 3,883 such hints, 13
  lost a table in the very next round, before their hour.
- **The letter keys need a Latin layout.** With a Russian one, the Z key took nothing back.
