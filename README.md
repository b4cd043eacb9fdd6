# The Great Cone Melts

A giant ice cream floods a town square, and a street sweeper with five boards tries to keep half
the cafe tables clean until sunset. Play either side, in one of three squares, against the page or
a friend. It's a web page drawn on a 2D canvas and written in Stet, whose pages are experimental.
It has been tried only in Chromium.

    stet run --watch    # serves the page, and prints its address
    stet test           # runs the tests, which need Node 22.15 or later and Chromium
    stet prove          # proves the claims
    stet release        # writes the site to site/dist

## How to play

There are eight rounds, and the scoops grow from 12 units to 26.

1. **The cone tilts.** Drag across the picture, and press *Lock the tilt*.
2. **The sweeper stands up to two boards in new places.** Click between two stones to stand one,
   click a board to lift it, or drag it. Lifting is free, and *Take back* undoes the turn.
3. **The scoop drops** when you press *Let it drop*, so you always see its final preview first.

Cream runs to lower neighbors, a board holds back three units, and each drain swallows up to three
a round. One unit spoils a table for good, so the cone wins as soon as a fifth table is spoiled.

*Narrowest places* lists up to three complete lines of boards, and how soon a steady pour would top
each once it's built. The sweeper can *Build* one, and the cone can *Aim* at it. A complete line
leaves no way round, but cream can still go over it.

The arrow keys tilt the cone or pick a stone, W, A, S and D stand or lift a board on that stone's
sides, E ends a turn and Z takes it back. The browser remembers your last choices and your wins,
but a reload starts the game afresh.

## The rules that it keeps

The rules are in site/src/rules, which has no vars or views. A proof covers the calls that return,
and none covers the drawing (site/src/picture) or the controls (site/src).

**Every unit of cream is on the square or counted down a drain.**
- Proved: in every state of a game, the cream on the stones and the drains' count add up to the
  scoops that have dropped. Only a drain swallows, and it takes three units, or all if there's less.

**Spills settle in a fixed order, and match the preview.**
- Proved: a drop leaves exactly the square and the drains' count that the preview gave. In each
  wave, stones spill in reading order, at most once each. The neighbor that's picked is a lowest one
  that the stone can spill to. Settling always ends, and only when nothing more can move.
- Only tested, against a separate model on random squares: when cream can spill, that ties go down,
  left, right and then up, and that the waves that are acted out lead to the previewed square.

**A line that's suggested as complete really separates the cream from its tables.**
- Proved: every walk to one of a line's tables or gold stones, from a stone that has cream or that
  a scoop can land on, meets a planter or one of the line's gaps. Only one function makes a line.
- Only tested: that cream passes a built line only by topping it, that a line needs all its boards,
  that no line of one or two boards is missed, and the hour at which a line gives way.

**The sweeper wins by keeping half the tables clean until sunset.**
- Proved: the sweeper wins exactly then, and the cone exactly when fewer than half are clean. No
  drop cleans a table. At most five boards stand, and at most two are new since the round began.
- Only tested: which board a move takes, and that either side can beat the page in each square.

Page tests play by mouse, touch and keyboard, and read back the forecast, the hints, the totals and
some of the canvas's pixels. No test reads the numbers on the canvas, or listens to the sounds.

## Stet's parts

The page uses the starter's look, icons, and the dialog, toasts and shortcuts widgets. It leaves out
extra/undo, since the rules already keep the boards as the round began, which is all that *Take
back* needs. The new game's choices are pressed buttons and not tabs, since they switch no panel.
