# The Great Cone Melts

A giant ice cream floods a town square, and a street sweeper with five boards tries to keep half
the cafe tables clean until sunset. Play either side, in one of three squares, against the page or
a friend. It's a web page drawn on a 2D canvas and written in Stet, whose pages are experimental.
It has been tried only in Chromium. The smallest screen that it's made for is 568 by 320, held
either way.

    stet run --watch    # serves the page, and prints its address
    stet test           # runs the tests, which need Node 22.15 or later and Chromium
    stet prove          # proves the claims
    stet release        # writes the site to site/dist

## How to play

There are eight rounds, and the scoops grow from 12 units to 26.

1. **The cone tilts.** Drag across the picture, and press *Lock the tilt*.
2. **The sweeper stands up to two boards in new places.** Click between two stones to stand one,
   click a board to lift it, or drag it. Lifting is free, and *Take back* undoes the turn. If a move
   is refused, a notice at the top of the picture says why.
3. **The scoop drops** when you press *Let it drop*, so you always see its final preview first.

When a game ends, no button takes the place of *Let it drop*, so one click too many does nothing.
A double click or tap that closes a dialog or starts a new game acts once, and does nothing to what
lay behind it.

Cream runs to lower neighbors, a board holds back three units, and each drain swallows up to three
a round. One unit spoils a table for good, so the cone wins as soon as a fifth table is spoiled.

*Narrowest places* lists up to three complete lines that can be finished by sunset, and how
soon a steady pour would top each once it's built. The sweeper can *Build* one, and the cone can
*Aim* at it. A complete line leaves no way round, but cream can still go over it. If the round's
moves won't finish a line, *Build* begins with the gaps where this scoop would do most harm.

A hint's hour supposes that the whole line stands before this round's scoop, made up from the
spares that *Build* would take, and that no board moves afterward. So the hour can change for a line
that takes several rounds to build, and it's given even if the cone would have won by then. Once the
tilt is locked, a hint warns instead if this scoop would get in before the line can be finished.

The arrow keys tilt the cone or pick a stone, W, A, S and D stand or lift a board on that stone's
sides, E ends a turn and Z takes it back.

On a phone that's held sideways, the whole picture stays at the left, and everything else scrolls
beside it. A swipe there changes nothing, even if it begins on the slider.

## Coming back

The browser keeps your game, as it keeps your stars, your last choices and the mute setting. Reload
the page or open it later, and the game that you last played carries on at its present hour and
turn, with its earlier hours. The page briefly says "Welcome back" and the hour, unless it's still
noon or the game is over. A finished game comes back finished, and one that has gone back still
earns no star. *Start*, *Play again* and *Swap sides* each replace the kept game.

- Coming to the page by the browser's Back or Forward does what a reload does. It carries on the
  game that you last played, and nothing that was under way when you left goes on in the old game.
- The welcome is in the picture's sky, and the page scrolls up to it if it's out of sight. It hides
  no button, slider or stone, and a tap goes through it.
- A scoop that was still dropping is back in the cone, and waits for *Let it drop* again.
- If the page was making its move, it finishes that same move.
- Each tab plays its own game, and the one that changed last is kept. Looking isn't a change.
- If there's no kept game, or it can't be read or breaks the rules, a new one begins with your last
  choices, and your stars stay.
- If the browser won't keep the game, you can still play, and aren't warned at each move. Back
  then still has your game, if the browser kept the page alive and has kept no later game. A browser
  that's killed may lose the last minute's moves.

## The whole afternoon

**The outlook** says how the game would end if the cone kept to one tilt and no board moved: the
hour when the cone wins, or how many tables are clean at sunset. In the row of tables, each clean
one shows the hour when it would be spoiled, if any. The *sharpest tilt* is the one that wins
soonest or, if none wins, leaves the fewest tables clean. Ties go to the leftmost.

- In the cone's turn, the outlook follows the present tilt. It also names the sharpest, and has a
  button that aims there, unless the page is the cone.
- Once the tilt is locked, this round's scoop lands there, and the outlook then follows the
  sharpest tilt. It names no tilt if this scoop ends the game.

**Other hours.** Choose a scoop in the row under the picture to see the square, the tables and the
totals just before it drops, with its tilt, boards, preview and forecast. An earlier hour is as it
was when *Let it drop* was pressed, and a later one follows the outlook. The picture says which
it's showing. Meanwhile the hints and the outlook are hidden, and nothing can be played. *Back to
now*, Escape or the present hour returns. While the row has the focus, the left and right arrows
step through the hours, and Escape hands them back to the game.

No hour can be chosen while a scoop drops or the page makes its move, and nor can one after the
game's end, real or foreseen. So a finished game has no present hour in the row.

***Play from here*** returns to the start of an earlier round, even once the game is over, and
forgets that round's moves and all later rounds. It's then the cone's turn, at the tilt where that
scoop landed. If you sweep against the page, that tilt is already locked. A game that has gone back
earns no star. Merely looking costs none, and stars already won stay.

## The rules that it keeps

The proofs are about the rules, in site/src/rules. They say that an answer is right, but not that
the page never crashes or hangs. The drawing, the wording and the controls are only tested, and so
is each step that carries a click or a key to its rule.

**Every unit of cream is on the square or counted down a drain.**
- Proved: in every state of a game, the cream on the stones and the drains' count add up to the
  scoops that have dropped. Only a drain swallows, and it takes three units, or all if there's less.
  Tilting, locking the tilt, moving a board and taking moves back leave the cream where it was.

**Spills settle in a fixed order, and match the preview.**
- Proved: a drop leaves exactly the square and the drains' count that the preview gave. A stone's
  cream changes only by the scoop, the previewed spill and its drain. A unit only moves to a
  neighbor that's at least two steps lower, counting the cream, and never onto a planter. It leaves
  a unit behind, and passes a board only from above. Settling always ends, and only when no more
  cream can move.
- Proved, but only of single steps: in each pass over the square, stones spill in reading order, at
  most once each, and a stone picks a lowest neighbor that it can spill to.
- Only tested, against a separate model on random squares: that a whole spill keeps to that order,
  with no stone missing its turn, and that ties go down, left, right and then up.
- Only tested, on the page: that the picture shows the game's own square whenever no scoop is
  dropping. Its numbers are checked through a whole game in each square, and its painted cream at
  the end of one game.

**A line that's suggested as complete really separates the cream from its tables.**
- Proved: a suggested line and the planters leave no way round to its gold stones, from any cream
  or from anywhere that a scoop can land. The tables that it names are just those on its gold stones.
- Proved: while all of a line's boards stand, those stones stay dry until cream rises over one of
  them, whatever other boards stand and however many scoops drop. This supposes that no scoop can
  land on a planter, which is tested for the three squares. Building another line may take one of
  those boards away.

**The page finds the narrowest places to wall off or overwhelm.**
- Proved: a suggested line has at most five boards, and no fewer could wall off its tables, wherever
  they stood. Two moves a round would finish it by sunset, though cream may get there first. That
  counts this round's two even if they're spent, so it may need *Take back*.
- Proved: the search behind the hints finds a narrowest line for each table that five boards can
  wall off. That it does so for each group of tables, and that it ends, are only tested, against a
  separate model.
- Only tested: that any of those lines gets listed, which three do, and that *Build* leaves them in
  their rows.
- Only tested: a hint's tilt and hour, by building its line and pouring at every tilt in random
  games, and once on the page with an empty cart. In random games too, that a hint warns when this
  scoop will get behind its line, and that *Build* begins a line as well as any player could for
  this scoop, with the same spare boards.
- Checked on every call: the search's own bookkeeping. A slip there would stop it with an error.

**The sweeper wins by keeping half the tables clean until sunset.**
- Proved: the sweeper wins exactly then, and the cone exactly when fewer than half are clean. No
  drop cleans a table. At most five boards stand, no two in one gap, and at most two are new since
  the round began. *Play from here* and reopening a kept game aside, the tilt only changes in the
  cone's turn, and the boards in the sweeper's. A move shifts just the board that it names, and
  *Take back* restores the boards as the round began.
- Only tested: that a fair move is accepted, that either side can beat the page in each square, and
  which spare board *Build* takes. Taking a spare can cost other tables, so read the forecast.

**Any hour that's shown is exactly what play gives.**
- Proved: an earlier hour is the game as it was just before its scoop dropped. A later one is what
  play would give if no board moved, and every scoop that isn't locked yet landed at the outlook's
  tilt. The outlook stops just when the game would. Every hour before that end can be looked at, and
  none after it.
- Proved: no steady pour is sharper than the sharpest tilt's, and none to its left is as sharp.
- Proved: *Play from here* gives the cone's turn in the earlier round, with its cream, totals and
  tilt, and its boards as it began. It keeps just the rounds before it, and marks the game as having
  gone back, which nothing but a new game clears.
- Only tested, against a separate model in random games: the hour of the cone's win, and each
  table's hour, as they're read off the outlook.
- Only tested, on the page, by the examples in the tests: that the words name the right tilts and
  endings, that the tables, totals and canvas give the chosen hour, that the page's cone is locked
  again after going back, and who gets a star.

**Looking at other hours never changes the game.**
- Proved: choosing an hour, or coming back, changes only which hour is shown. Meanwhile, tilting,
  locking, moving a board, taking back and dropping all leave the game as it was.
- Only tested, on the page: that no hour can be chosen while a scoop drops or the page moves, which
  every page test checks after each event, and that keys which choose an hour don't also tilt.

**However you come back, by a reload, the address, Back or Forward, you carry on the game that you
last played.** What's kept is a diary of each round's tilt and boards, which is played through again
as the page opens. Another tab, full storage or a killed browser can still cost you the game, as
*Coming back* says.
- Proved: a diary reads back from its saved text unchanged. Any game's diary, replayed on the
  square where it began, gives that very game at its present hour: the same turn, tilt, boards,
  moves left, cream, totals and earlier hours, and whether it has gone back.
- Proved: even a diary that's been tampered with can't give a game that loses cream, has too many
  boards or moves, or has a board against a planter.
- Only tested, in random games: that the page's sweeper, if it's interrupted, makes just the rest
  of its moves.
- Only tested, on the page, by the examples in the tests: that each change is saved, with its
  square, rival and side, and that the page opens with it. Also the welcome, reloads while a scoop
  drops or the page moves, two tabs, a damaged game, full storage, and that the stars stay.
- Only tested, on the page: that Back gives what a fresh page would, after leaving it at nine kinds
  of moment, with and without playing in between.

**Closing a dialog without starting a game never changes the game.**
- Only tested, on the page: double clicks and taps on each button that closes one, at five sizes, and
  outside it, over the picture and each kind of control. The second press is known by coming within
  half a second of the first, at about the same spot.

The layout is only tested too, with phones emulated: that the picture fits about sixty sideways
screens, that swipes reach every control on the smallest, that no ending puts a control where *Let it
drop* was, and that no notice hides a control or a stone. A refusal does lie over the top stones if
the sky has been scrolled out of sight.

Page tests play by mouse, touch and keyboard, and read back the forecast, the hints, the totals and
some of the canvas's pixels. They get the canvas's words and their places from the pen that writes
them (`Onlooker` in site/src/picture/pen.stet), so they wouldn't notice a number that was painted
over or too faint to read. No test listens to the sounds.

## Stet's parts

The page uses the starter's look, icons, and the dialog, shortcuts and tabs widgets. The
hours are tabs, with the picture as their panel. It leaves out toasts, which float over the window
and take taps, since on a phone any corner of it may have a button or a stone. It leaves out
extra/undo, since the rules already keep the boards as the round began, which is all that *Take back*
needs, and since an earlier hour has to be read without undoing anything. The new game's choices are
pressed buttons and not tabs, since they switch no panel.
