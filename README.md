# The Great Cone Melts

A giant ice cream floods a town square, and a street sweeper with five boards tries to keep half
the cafe tables clean until sunset. You can play either side, in one of three squares, against the
page or a friend. It's a web page that's drawn on a 2D canvas, and it's written in Stet.

    stet run --watch    # serves the page, and prints its address
    stet test           # runs the tests
    stet prove          # proves the claims
    stet release        # writes the site to site/dist

You need Stet and Node 22.15 or later, and the tests need Chromium too.

## A first round

1. Run `stet run --watch`, and open the address that it prints, http://127.0.0.1:8080.
2. Press *New game*, choose *Piazza Vaniglia* and *A friend*, and press *Start*. You now play both
   sides, beginning with the cone.
3. Click the sky above the letter B, and the cone tilts that way. The forecast beside the picture
   says "12 units of strawberry on B1" and "This scoop spoils table 1."
4. Press *Lock the tilt*. It's now the sweeper's turn.
5. Click between the stones B2 and B3, to stand a board there. The forecast changes to "This scoop
   spoils no table.", and under it the card says "1 move left · 4 boards in the cart".
6. Press *Let it drop*, and watch the cream spread. It's now 1 pm, all eight tables are clean, and
   the totals say 12 dropped = 12 on the square + 0 down the drains.

## The rules

### The square, and how cream moves

The square is a grid of stones, in columns A to K and rows 1 to 8, that slopes down in steps away
from the cone. Eight stones have a cafe table, and a few have a drain. Others have a *planter*,
which is a box of shrubs that no cream can enter or cross.

Cream is counted in units, and one unit is as deep as one step. A scoop lands on a stone of the top
row. Then, over and over and in reading order, each stone passes one unit to its lowest neighbor, if
that's at least two steps lower, counting the cream on both. Ties go down, left, right and then up.
The last unit on a stone sticks there.

A board stands in the gap between two stones, and holds back three units above the higher of them.
Cream that's any deeper *tops* it, and goes over. When all is still, each drain swallows up to three
units from its own stone.

### A round

There are eight rounds, one for each hour from noon to 7 pm, and the scoops grow from 12 units to
26.

1. **The cone tilts,** to choose where the scoop lands. Drag across the picture or use the slider,
   and press *Lock the tilt*.
2. **The sweeper stands up to two boards in new places.** Click a gap to stand a board from the
   cart, click a board to lift it, or drag it. No board can stand against a planter. Lifting is
   free, and *Take back* undoes the turn. If a move is refused, a notice at the top of the picture
   says why.
3. **The scoop drops** when you press *Let it drop*. The picture previews the spill and the forecast
   sums it up, so you always see what will happen first.

The arrow keys tilt the cone or pick a stone. W, A, S and D stand or lift a board on that stone's
sides, E ends a turn, and Z takes it back.

### Winning

One unit of cream spoils a table for good. The cone wins as soon as a fifth table is spoiled, and
the sweeper wins if four are still clean at sunset, after the last scoop.

The page plays as one of two rivals, gentle *Sleepy* or *Sharp*. Beating it earns a star for that
square, rival and side, which *New game* shows.

### The hints

A *line* is a set of gaps that, once boarded, leaves cream no way round to some of the tables. Cream
can still top it. *Narrowest places* lists up to three lines that can be finished by sunset, and
marks one in gold, along with the stones that it shelters. The sweeper can *Build* a line, and the
cone can *Aim* at it.

*Build* takes its boards from the cart. When that's empty it takes a *spare*, which is the board
standing elsewhere that would be missed least, by a quick guess. If the round's moves won't finish a
line, *Build* begins with the gaps where this scoop would do most harm.

Each hint gives the hour when a *steady pour*, which keeps to one tilt, would top its line. That
supposes that the whole line stands before this round's scoop, made up from the spares that *Build*
would take, and that no board moves afterward. The hour is given even if the cone would have won by
then. Once the tilt is locked, a hint warns instead if this scoop would get in before the line can
be finished.

### The outlook

The outlook says how a steady pour would end the game if no board moved. It gives the hour when the
cone wins, or how many tables are clean at sunset. In the row of tables, each clean one shows the
hour when it would be spoiled, if any. The *sharpest tilt* is the one that wins soonest or, if none
wins, leaves the fewest tables clean. Ties go to the leftmost.

- In the cone's turn, the outlook follows the present tilt. It also names the sharpest, and has a
  button that aims there, unless the page is the cone.
- Once the tilt is locked, this round's scoop lands there, and the outlook then follows the
  sharpest tilt. It names no tilt if this scoop ends the game.

### Other hours

Choose a scoop in the row under the picture to see the square, the tables and the totals just before
it drops, with its tilt, boards, preview and forecast. An earlier hour is as it was when *Let it
drop* was pressed, and a later one follows the outlook. The picture says which it's showing.
Meanwhile the hints and the outlook are hidden, and nothing can be played. *Back to now*, Escape or
the present hour returns. While the row has the focus, the left and right arrows step through the
hours, and Escape hands them back to the game.

No hour can be chosen while a scoop drops or the page makes its move, and nor can one after the
game's end, real or foreseen. So a finished game has no present hour in the row.

*Play from here* returns to the start of an earlier round, even once the game is over, and forgets
that round's moves and all later rounds. It's then the cone's turn, at the tilt where that scoop
landed. If you sweep against the page, that tilt is already locked. A game that has gone back earns
no star. Merely looking costs none, and stars already won stay.

### Coming back

The browser keeps your game, as it keeps your stars, your last choices and the mute setting. However
you come back, by a reload, the address, Back or Forward, the game that you last played carries on
at its present hour and turn, with its earlier hours. A finished game comes back finished, and one
that has gone back still earns no star. *Start*, *Play again* and *Swap sides* each replace the kept
game.

- The page briefly says "Welcome back" and the hour, unless it's still noon or the game is over. The
  welcome is in the picture's sky, and the page scrolls up to it if it's out of sight.
- Nothing that was under way when you left goes on in the old game. A scoop that was still dropping
  is back in the cone, and waits for *Let it drop* again.
- If the page was making its move, it finishes that same move.
- Each tab plays its own game, and the one that changed last is kept. Looking isn't a change.
- If there's no kept game, or it can't be read or breaks the rules, a new one begins with your last
  choices, and your stars stay.
- If the browser won't keep the game, you can still play. Back then still has your game, if the
  browser kept the page alive and has kept no later game.

### Stray presses and small screens

- A double click on *Lock the tilt*, or holding E down, ends just one turn.
- Closing a dialog without starting a game never changes the game. A double click or tap that closes
  one or starts a new game acts once, and does nothing to what lay behind it. The second press is
  known by coming within half a second of the first, at about the same spot.
- When a game ends, no button takes the place of *Let it drop*, so one click too many does nothing.
- A notice in the sky hides no button, slider or stone, and a tap goes through it.
- On a phone that's held sideways, the whole picture stays at the left, and everything else scrolls
  beside it. A swipe there changes nothing, even if it begins on the slider.

## Known limits

- A click in a forgotten tab can replace the kept game with that tab's older one.
- A failed save gives no warning, and a browser that's killed may lose the last minute's moves.
- *Build* can take a spare that was guarding other tables, or another line, and so lose the game.
  The forecast shows it, and *Take back* undoes it.
- A hint counts this round's two moves even if they're spent, so its line may need *Take back*.
- A line that takes several rounds to build can give way before its hint's hour.
- The three hints can leave out a line that would save the game.
- Pinching the picture can stand a board, and doesn't zoom.
- The letter keys need a Latin layout.
- If the sky has been scrolled out of sight, a refusal lies over the top stones.
- The smallest screen that the page is made for is 568 by 320, held either way.
- Stet's pages are experimental, and this one has been tried only in Chromium, with phones emulated.

## What's proved, and what's only tested

The proofs are about the rules, in site/src/rules, and hold for every input. They say that an answer
is right, but not that the page never crashes or hangs. The drawing, the wording and the controls
are only tested, and so is each step that carries a click or a key to its rule.

### Every unit of cream is on the square or counted down a drain

It's proved that in every state of a game, the cream on the stones and the drains' count add up to
the scoops that have dropped. Only a drain swallows, and it takes three units, or all if there's
less. Tilting, locking the tilt, moving a board and taking moves back leave the cream where it was.

### Spills settle in a fixed order, and match the preview

It's proved that a drop leaves exactly the square and the drains' count that the preview gave. A
stone's cream changes only by the scoop, the previewed spill and its drain. No unit moves unless the
rules for steps, planters, boards and the last unit allow it. Settling always ends, and only when no
more cream can move.

The order is proved only of single steps: in each pass over the square, stones spill in reading
order, at most once each, and a stone picks a lowest neighbor that it can spill to. That a whole
spill keeps to that order, with no stone missing its turn, is only tested, against a separate model
on random squares. So is the way that ties go.

Page tests check that the picture shows the game's own square whenever no scoop is dropping. They
read its numbers through a whole game in each square, and its painted cream at the end of one game.

### A suggested line really separates the cream from its tables

It's proved that a suggested line and the planters leave no way round to its gold stones, from any
cream or from anywhere that a scoop can land. The tables that it names are just those on its gold
stones. While all of its boards stand, those stones stay dry until cream rises over one of them,
whatever other boards stand and however many scoops drop. That last proof supposes that no scoop can
land on a planter, which is tested for the three squares.

### The page finds the narrowest places to wall off or overwhelm

It's proved that a suggested line has at most five boards, and that no fewer could wall off its
tables, wherever they stood. Two moves a round, from the boards as this round began, would finish it
by sunset, though cream may get there first. It's also proved that the search behind the hints finds
a narrowest line for each table that five boards can wall off. The search's own bookkeeping is
checked on every call, so a slip there would stop it with an error.

The rest is only tested:
- A separate model checks that the search ends, and finds a narrowest line for each group of tables.
- Tests check that any of those lines gets listed, which three do, and that *Build* leaves them in
  their rows.
- A hint's tilt and hour are checked by building its line and pouring at every tilt in random games,
  and on the page with an empty cart.
- Random games check that a hint warns when this scoop will get behind its line, and that *Build*
  begins a line as well as any player could for this scoop, with the same spares.

### The sweeper wins by keeping half the tables clean until sunset

It's proved that the sweeper wins exactly then, and the cone exactly when fewer than half are clean.
No drop cleans a table. At most five boards stand, no two in one gap, and at most two are new since
the round began. *Play from here* and reopening a kept game aside, the tilt only changes in the
cone's turn, and the boards in the sweeper's. A move shifts just the board that it names, and
*Take back* restores the boards as the round began.

It's only tested that a fair move is accepted, which moves the page makes, that either side can beat
the page in each square, and which spare *Build* takes.

### Any hour that's shown is exactly what play gives

It's proved that an earlier hour is the game as it was just before its scoop dropped. A later one is
what play would give if no board moved, and every scoop that isn't locked yet landed at the
outlook's tilt. The outlook stops just when the game would. Every hour before that end can be looked
at, and none after it. No steady pour is sharper than the sharpest tilt's, and none to its left is
as sharp.

It's also proved that *Play from here* gives the cone's turn in the earlier round, with its cream,
totals and tilt, and its boards as it began. It keeps just the rounds before it, and marks the game
as having gone back, which nothing but a new game clears.

The hour of the cone's win and each table's hour, as they're read off the outlook, are only tested,
against a separate model in random games. Examples on the page test that the words name the right
tilts and endings, that the tables, totals and canvas give the chosen hour, that the page's cone is
locked again after going back, and who gets a star.

### Looking at other hours never changes the game

It's proved that choosing an hour, or coming back to now, changes only which hour is shown.
Meanwhile, tilting, locking, moving a board, taking back and dropping all leave the game as it was.

It's only tested that keys which choose an hour don't also tilt, and that no other hour is shown
while a scoop drops or the page moves. Every page test checks the second after each event.

### You carry on the game that you last played

What's kept is a diary of each round's tilt and boards, which is played through again as the page
opens. It's proved that a diary reads back from its saved text unchanged. Any game's diary, replayed
on the square where it began, gives that very game at its present hour: the same turn, tilt, boards,
moves left, cream, totals and earlier hours, and whether it has gone back. Even a diary that's been
tampered with can't give a game that loses cream, has too many boards or moves, or has a board
against a planter.

The rest is only tested:
- Random games check that the page's sweeper, if it's interrupted, makes just the rest of its moves.
- Examples on the page check that each change is saved, with its square, rival and side, and that
  the page opens with it. They also cover the welcome, reloads while a scoop drops or the page
  moves, two tabs, a damaged game, full storage, and that the stars stay.
- Back is compared with a fresh page, after leaving at nine kinds of moment, with and without
  playing in between.

### The controls and the layout are only tested

Page tests play by mouse, touch and keyboard, and read back the forecast, the hints, the totals and
some of the canvas's pixels. One plays the first round above. They get the canvas's words and their
places from the pen that writes them (`Onlooker` in site/src/picture/pen.stet), so they wouldn't
notice a number that was painted over or too faint to read. No test listens to the sounds.

They double-click and double-tap each button that closes a dialog, at five sizes, and outside the
dialog, over the picture and each kind of control. They check that the picture fits about sixty
sideways screens, that swipes reach every control on the smallest, that no ending puts a control
where *Let it drop* was, and that no notice hides a control or a stone.

## Finding your way in the code

The code is in site/src. The folder rules has the game and its proofs, and knows nothing of the
page. The folder picture draws the canvas. app.stet lays out the views, and behind them:

- play.stet holds the game in play. person.stet, rival.stet and drop.stet change it, for the person,
  the page's rival and the dropping scoop.
- session.stet opens a game and keeps it. kept_game.stet stores it, and setup.stet stores the rest.
- stray_press.stet names each accidental click, tap or swipe, and has the guard against it.

The page uses the starter's look, icons, and the dialog, shortcuts and tabs widgets. The hours are
tabs, with the picture as their panel. It leaves out toasts, which float over the window and take
taps, since on a phone any corner of it may have a button or a stone. It leaves out extra/undo,
since the rules already keep the boards as the round began, which is all that *Take back* needs, and
since an earlier hour has to be read without undoing anything. The new game's choices are pressed
buttons and not tabs, since they switch no panel.
