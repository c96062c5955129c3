# Seat Race Map

This page helps a rowing coach pick a crew from her seat races. It ranks the rowers, shows where the results
disagree, and suggests the swap that would best settle the last place in the boat.

A seat race compares two rowers. Two boats race over a course, which is called a piece. Then one rower from
each changes boats, and they race again. If boat A wins by three seconds with Ada in it, and by only one with
Bea, then Ada has beaten Bea by two seconds. So each swap has four times, and they give its margin.

The page draws each rower as a name box, and each race as an arrow from its winner to its loser. Rowers who
never met are compared through a chain of such arrows.

## Picking a crew

The page has no server. It's written in Stet, whose pages are experimental, and has been tried only in Chromium.

    stet run        # serves it on this computer, and prints its address
    stet release    # writes the site to site/dist

It opens on an invented squad. This example picks a double from three rowers instead.

1. Choose **Sheet → Start a blank sheet**, and press **Replace** if it asks. Set **Places in the boat** to 2.
2. Press **Add rower**, type Ada and press **Save**. Do the same for Bea and Cat. The boat has two open places,
   and all three are undecided.
3. For each of these swaps, press **Record race**, choose the rowers, type the times and press **Save**.

   | Starts in boat A | Starts in boat B | Boat A, first piece | Boat B, first piece | Boat A, second piece | Boat B, second piece | The form says |
   |-|-|-|-|-|-|-|
   | Ada | Bea | 3:30.0 | 3:33.0 | 3:31.0 | 3:32.0 | Ada beat Bea by 2.0 s. |
   | Bea | Cat | 3:32.0 | 3:32.5 | 3:33.0 | 3:32.9 | Bea beat Cat by 0.6 s. |

4. The boat now has Ada and Bea in it, and Cat is the reserve, 0.6 s behind. **Race next** suggests Bea ⇄ Cat,
   and says "Bea holds the last place from Cat by 0.6 s, give or take 0.5 s. That's likely to hold, but it isn't
   safe yet."
5. Once they've raced again, press **Enter this swap's times**, and save 3:30.0, 3:31.0, 3:31.0 and 3:31.0. Bea
   now holds her place "by 0.8 s, give or take 0.35 s. That looks safe."

There's more that you can do on the map:

- Drag a box to move it, or drag its ⊕ onto another box to record a swap.
- Choose two rowers to list the chains between them, six at a time and shortest first, each with its margin.
  Choose a chain to trace it.
- Choose an arrow to see its times on a yellow slip, where you can correct them, set the race aside or rerun
  it. Drag either end of the arrow to reconnect it.
- Choose a red stamp to see a loop that doesn't add up. On the sample, set its race 9 aside, and the last place
  changes hands.
- On a keyboard, Enter or Space chooses, the arrow keys move a box, Delete removes, Escape cancels, Ctrl+Z undoes
  and Ctrl+Y redoes. Record race and Edit race do what dragging an arrow does.

The **Sheet** menu also saves and opens files, arranges the boxes, brings back removed rowers, and prints.

## The rules

### Results

- **An arrow follows from its times.** Its margin is the whole swing in the gap between the boats, and isn't
  halved or scaled by distance. The form warns if the slowest time is over a fifth longer than the fastest, or
  one is under 30 s, as 3.24 typed for 3:24 is.
- **Boxes, removed rowers and races that are set aside change no result.** A race that's set aside keeps its times.
- **Rowers with no chain between them are never ranked against each other.** Each linked group is ranked by a
  least-squares fit to its races, and "give or take" is one standard error.
- **A loop fails if it misses by more than its races may be off by,** which is 0.5 s each unless you change it.
  One bad race spoils many loops, so a failing loop may go unstamped if the races that it shares with stamped ones
  could account for its miss. Each race in a stamped loop may be off, in that loop's direction, by its whole miss
  plus the allowances of its other races. One is singled out if it fits the other results over a tenth worse than
  any other race in its loop.

### The crew

A candidate is a rower who's up for selection. Each is in the crew, among the undecided or among the reserves.
The crew, the undecided, the unranked and level reserves are in order of name, ignoring case and accents.

- **A place goes only to a candidate who'd keep it after losing every tie, and losing to everyone whom no chain
  reaches.** So one who hasn't raced holds a place open. In a sculling boat, any rower may take any seat.
- **The reserves are those who are out, fastest first.** Level reserves share a number, as in 1, 1, 3. In a boat of
  four, each is measured from the fourth fastest candidate of her own group, even while that place is open, so
  linking the groups may put her further behind. If several groups have reserves, each is listed apart with its
  letter, as in A1, A2 and B1.
- **The next swap is between the two, one in the boat and one out, whose order one more race is likeliest to
  overturn.** But if the candidates are in several groups, it links the two that have the most. With the boat
  filled from the first and then the second, the first's last rower in races the second's first rower out, or its
  slowest if they all fit.

### Sweep boats

In a sweep boat each rower has one oar, on stroke side or bow side. Set **Boat** to Sweep, and the rower's form
asks for her side. She keeps it, unseen, while the boat is sculling.

- **The boat has 2, 4, 6 or 8 places, half on each side.** Each side has its own places, ranks, groups, reserves
  and next swap, by the rules above, and stroke side is listed first. A side that's short leaves its spare places
  open. "Behind by" counts from each table's fastest rower.
- **Every race counts, whatever its rowers' sides,** though the form warns of a swap across the boat. A chain
  through the other side still links two rowers, but one who's linked to nobody on her own side has no rank.
- **A candidate with no side is undecided, and has no rank.** She might join either side, so a rower has a place
  only if she'd keep it with all such candidates on hers. They put nobody out, and no swap is suggested until each
  has a side.

### Changing the sheet

- **A sheet always makes sense.** Every race is between two different rowers on it, and every rower has a box.
  Rowers and races are numbered from 1 to 999,999,999. A change alters only what it's about, and one that's refused
  alters nothing.
- **A name has at most 24 characters, and isn't blank or anyone else's.** When a rower is added, renamed or brought
  back, it's compared as it shows. Case makes no difference, a run of spaces of any kind counts as one, and invisible
  characters count as nothing. Look-alike letters of different alphabets stay different. An older sheet with names
  that only look alike or blank still opens, and those rowers can be edited as they are.
- **A removed rower can always come back, unless someone else now has her name.** That holds even if her name looks
  blank, since she can't be renamed while she's away. The sheet keeps her and her races, and lists her under
  **Sheet → Removed rowers…**, latest first. She returns with each race whose other rower is on the sheet.
  **Forget** asks, and then erases her and all her races.
- **Undo goes back 1,000 steps,** until the page is reloaded or another tab changes the sheet. It restores a removed
  rower with every link, and reverses bringing her back or forgetting her.
- **Times are saved only for the rowers who were chosen.** If another tab renames, removes or replaces one, the race
  form says so, keeps what's typed, and won't save until she's chosen afresh. An arrow's end is refused in the same
  way. No form saves over a race or a rower that has changed since it was opened.
- **An arrow's end or a ⊕ lights up a box, and lands on it, only where that box shows.**
- **A choice never passes to another rower or race.** It ends when the sheet is replaced, even by Undo or Redo, and
  when another tab changes its names or its times.

### Saving

- **Every change is saved in the browser, where it outlasts a crash.** If a save fails, the page says so, and the
  next change saves everything. The browser asks before leaving while anything that's typed or changed is unsaved.
- **A tab never erases what another has saved,** unless you change that very thing or replace the sheet. So if one
  tab's save fails and another then saves, the first takes up the saved sheet and says so. It offers its own version
  as a file until you discard that or leave.
- **A sheet that breaks a rule isn't opened,** as with two rowers of one name or a sweep boat of 3 places. If it's the
  one in the browser, the page says so and shows the sample. It offers the old text as a file, exactly as it was,
  until you discard it. If the text is damaged while a sheet is open, that tab keeps its sheet, and saves it again
  at the next change.
- **A file from before there were sides opens as Sculling.**

### On screen and on paper

- **The map grows to hold every box.** It pans, at the same zoom, to whatever the keyboard reaches or moves. On a
  phone it opens zoomed in, and **Show all** shows the rest.
- **Arranged boxes never overlap, and their arrows seldom cross.** On a sweep sheet, stroke side goes on the left,
  bow side on the right, and rowers with no side between them.
- **The order of merit and the notebook fit any window from 768 pixels wide,** with no scrolling sideways.
- **The whole sheet is printed,** with the map on one page and a key to its colors. On upright A4, the title, names
  and notes wrap as needed, and nothing shrinks to make room for them.

## The limits

- **A race that's removed by itself isn't kept.** Nothing asks first, and once Undo has ended its times are gone.
- **A replaced sheet can be got back only by Undo.** The question before replacing doesn't say that another tab's
  change ends that, so save the sheet to a file first.
- **If the saved text is damaged under an open sheet, the browser doesn't ask before leaving,** though that tab holds
  the only good copy until its next change.
- **A time that's a minute out may get no warning in a piece of over five minutes.** If the race is on no loop, no
  stamp catches it either.
- **Arranging keeps a sheet readable up to 24 rowers and 48 races,** with about three races at most for each rower.
  Names then print about 5 points high on upright A4, or 6 with 16 rowers and 30 races. Past that the arrows tangle,
  and where there's no room a margin goes beside its arrow, and a stamp outside its loop.
- **A box that's brought back returns to its old spot, where another may hide it.** New boxes keep off that spot, but
  arranging leaves it free only if it has one to spare.
- **What's chosen is printed as it shows.** Chosen boxes are a yellow that's close to the key's for Undecided, and the
  stamps may be faint, so press Escape before printing.
- **In a window 960 pixels wide or less, the slip can hide the box that Tab has reached.** Nothing scrolls to show
  whom Enter would choose.
- **The notebook's search doesn't find a margin as it's shown.** A margin of 4.9 s is found by 490, and not by 4.9.
- **The notebook's "Started in A / B" shows two right-to-left names, such as Hebrew or Arabic, in each other's boats.**
  The winner and the margin are right.
- **Names with commas in them run together among the undecided,** so "Hale, Imogen" reads as two rowers.

## What is proved, and what is only tested

The proofs are about the functions in `rules/`, and two in `drawing/`. They don't rule out a panic, and they trust
Stet's own libraries, such as undo. Any rule that the table doesn't give as proved is only tested. Two gaps are
shared by many rules:

- **The ranking's arithmetic is only tested.** The proofs show that places, reserves and swaps follow from the
  ranking, but not that it puts the faster rower first, or by the right margin and "give or take".
- **The page itself is only tested.** No proof shows that a button, key or field calls the right function, or that its
  answer is shown, printed or saved properly. Two tabs are tested against a model whose saves fail at random.
  Outlasting a crash was tried by hand. Arranging was tried on 4,000 random sheets within its limit, and no box,
  margin, stamp or label covered another.

| Subject | Proved | Only tested |
|-|-|-|
| Arrows | The winner is the rower whose two boats took less time, and the margin is how much less. A slow hull, or a wind that slows both boats alike, changes neither. A time that the page writes reads back the same. Times look mistyped exactly when the rule says. | Tests check how other ways of typing a time are read. |
| What changes no result | Boxes, removed rowers and their races make no difference to the ranking, the candidates or anyone's standing. A race that's set aside links nobody, has no effect on the ranking, and is in no chain or stamped loop. Setting it aside or counting it again alters nothing else, so it keeps its times. | Tests check that boxes and removed rowers make none to the lists of the crew, the undecided and the reserves, or to the next swap, the chains and the stamps. |
| Groups | The ranking gives a margin between two rowers exactly when races that count link them. Nobody is in two groups. | Tests check the groups' letters. |
| Chains and loops | Each chain runs unbroken from one rower to the other, by races that count and with their margins. Each stamp is on a real loop that misses by more than is allowed. | Tests check, against a slow model that tries every route, that the right chains and loops are found and pass nobody twice. They also check each chain's total, and which race is singled out. |
| Places | A candidate is seated exactly when the rule says, and never over one who's ahead of her or level with her, in a sculling boat or on her own side. No boat or side is overfilled. A sweep boat seats nobody who has no side or isn't up for selection. | Tests check each rower's rank, what her box and her row say of her, and how short a side is. |
| The undecided and the reserves | Each candidate is in exactly one of the three lists, and nobody else is in any. A reserve is behind the last place of her own group by just the margin that's given. Two reserves of a boat or a side share a list exactly when a chain links them. The faster comes first, and her number is one more than the reserves ahead of her. | Tests check that everyone who's out is a reserve and not undecided, the order of names, and that stroke side comes first. |
| The next swap | A boat or a side has one exactly when its candidates outnumber its places, except that a sweep sheet has none while a candidate has no side. It's between two different candidates of that boat or side, and stroke side's comes first. In a sculling boat, one that links two groups is between the two whom the rule names, and neither has a place yet. Any other is between one who's no slower than the last rower in, and one who's no faster than the first rower out. | Tests check that a link has nobody who's out already, that any other swap is the likeliest to be overturned, that a side's swap bears on its last place, and how safe a lead is called. |
| Sides | Changing the boat or a rower's side changes no margin. In a sculling boat, sides make no difference to anyone's standing, the crew or the next swap. | Tests check that the chains and the stamps stay the same. |
| Changes | Every change leaves a sheet that makes sense, and alters only what it's about. A rerun sets aside only the race that it replaces. Edit race keeps every part that isn't retyped, except for spaces at the ends of a note. The sheet refuses a change only if it would break a rule, names something that isn't there, or would overwrite what has changed. | Tests check that a form which is filled in properly is read as a race. A file or a saved sheet is checked against the sheet's rules whenever it's read. |
| Names | No change makes two names look alike, or gives a rower a new one that looks blank. Undo, or opening an older sheet, can still bring such names back. | Tests check which names look alike or blank, against what a reader would see. |
| Removed rowers | A removed rower, her box and her races are kept as they were until she's brought back or forgotten, or the sheet is replaced. She comes back as the rule says, and forgetting erases her and her races alone. Undo straight after her removal brings back the very same sheet. | Tests check undoing several steps, redo, the list's order and counts, and that she and her races return to their old places in the sheet's order. |
| Forms | A race is saved only under the two names that its rowers were chosen by, and an arrow's end moves only to a rower who still has hers. No form overwrites a rower or a race that has changed, though the race may have been set aside. While two different rowers keep those names, a race form is refused only if the race that it would alter has changed or gone, or the sheet is full. | Tests check that a form takes each name as it was shown, says when one is lost, and keeps what's typed. |
| The map | No box is over its right or bottom edge, including one that's brought back. | Tests check the other two edges, and where arranged boxes, margins and stamps go. |

## The code

In site/src, `rules/` has plain functions and their claims, and `drawing/` has the map's size and geometry. In
`state/`, saving.stet keeps the open sheet in the browser, desk.stet changes it and undoes changes, and the rest
follow the choice, the drag, the forms, the results and any unread texts. `views/` has the markup, with each
view's styles beside it, and site/ruled.css has what the two tables share.

Tests are beside what they test, and those of the whole page are at the top of site/src. They share the helpers in
page_helpers.tests and rules/helpers.tests. Run `stet test` and `stet prove` after a change.

The page uses Stet's look, icons, data_table, zoomable, viewport, undo, uploads, dialog, menus, toasts, shortcuts
and text_order. It leaves out these parts:

- The reserves don't use data_table, since they're a short list with nothing to sort or search.
- There's no combobox, since a squad is short enough for a plain select.
- There are no tabs or panes, since the form is one sheet that's read and printed whole.
- There are no tooltips, since the instructions are under the map, where a touch screen shows them too.
