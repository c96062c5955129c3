# Seat Race Map

A crew selection form for a rowing coach. Each rower is a name box, and each seat race is an arrow from
its winner to its loser. The page ranks the rowers, stamps the loops whose margins don't add up, and
suggests the swap that would best settle the last place in the boat.

It has no server, and is written in Stet, whose pages are experimental. It has been tried only in
Chromium.

    stet run        # serves it on this computer
    stet release    # writes the site to site/dist

## Using it

It opens on an invented squad. Click a red stamp and set race 9 aside, and the last place changes hands.
To begin your own, choose **Sheet → Start a blank sheet**.

- **Record a swap** by dragging a box's ⊕ onto another box, and entering the four times.
- **Compare two rowers** by choosing both. Up to six of the shortest chains between them are listed, each
  with its margin. Choose a chain to trace it on the map.
- **Choose an arrow** to see or correct its times, set it aside or rerun it. Drag either end to reconnect it.
- **With a keyboard,** Enter chooses, the arrow keys move a box, Delete removes, Escape cancels and Ctrl+Z
  undoes. Record race and Edit race do what dragging an arrow does.

The sheet is kept in the browser, and can be printed or saved to a file. Undo lasts until the page is
reloaded, or another tab changes the sheet.

## How it decides

- **A margin** is the whole swing in the gap between the two boats. It isn't halved, or scaled by distance.
- **The ranking** is a least-squares fit to the races that count, made separately for each linked group.
  Its "give or take" is one standard error. Any rower may take any seat: there's no bow or stroke side.
- **A place** goes only to a rower who would keep it after losing every tie, and losing to everyone whom no
  chain reaches. So a rower who hasn't raced holds a place open, unless she isn't up for selection.
- **A loop fails** if it misses by more than its races may be off by, which is 0.5 s each unless you change
  it. One bad race spoils many loops, so a failing loop may go unstamped if it shares a race with a stamped
  one that's no longer.
- **The next swap** links two groups, if the candidates are in several. Otherwise it's the pair, one in the
  boat and one out, whose order one more race is likeliest to overturn.

## The rules that it keeps

| Rule | Proved | Only tested |
|-|-|-|
| An arrow follows from its times. | The winner is the rower whose two boats took less time, and the margin is how much less. Adding the same time to both runs of a hull, or to both boats in a piece, changes neither. | Reading typed times, and drawing the arrow that way round. |
| Moving boxes changes no result. | A move changes no rower, race or setting, and moves no other box. | That no result depends on where a box is. |
| Rowers with no chain between them aren't ranked against each other. | The ranking gives a margin between two rowers exactly when races that count link them. | The size of that margin, and that the page shows each group apart. |
| A race that's set aside keeps its times. | Setting it aside or counting it again changes only that mark on it, and alters no other race. It links nobody, and is never among the steps from which chains and loops are built. | That it's left out of the fit. |
| Undo restores a removed rower with every link. | Removing her takes her races and nobody else's. Every race is between two different rowers on the sheet. | Undo itself. |
| The boat is never overfilled. | No more rowers are seated than there are places. | That they're the right ones, and which swap is suggested. |
| Loops that fail are stamped. | Whatever is stamped has margins that add up to more than its allowance. | That it's a real loop, and that no failing loop is overlooked. |

The proofs don't rule out a panic. The searches for chains and loops are tested against a slow model that
tries every route.

## The code

In site/src, `rules/` has plain functions and their claims, and `drawing/` has the map's geometry. `state/`
has the open sheet, the choice and the drag, and `views/` has the markup with its styles and page tests.

It uses Stet's look, icons, data_table, zoomable, undo, uploads, dialog, menus, toasts and shortcuts.
These parts were left out:

- combobox, since a squad is short enough for a plain select.
- tabs and panes, since the form is one sheet that's read and printed whole.
- tooltips, since the instructions are printed under the map, where a touch screen shows them too.
