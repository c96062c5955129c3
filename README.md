# Seat Race Map

A crew selection form for a rowing coach. Each rower is a name box, and each seat race is an arrow from
its winner to its loser. The page ranks the rowers, stamps the loops whose margins don't add up, and
suggests the swap that would best settle the last place in the boat, or on each side of a sweep boat.
It names the reserves too, and says how close each came.

It has no server, and is written in Stet, whose pages are experimental. It has been tried only in
Chromium.

    stet run        # serves it on this computer
    stet release    # writes the site to site/dist

## Using it

It opens on an invented squad. Click a red stamp and set race 9 aside, and the last place changes hands.
To begin your own, choose **Sheet → Start a blank sheet**.

- **Boat** is Sculling or Sweep. A sweep boat has 2, 4, 6 or 8 places, half on each side, and Add rower and
  Edit rower then ask for a **Side**. A rower keeps hers, unseen, while the boat is sculling.
- **Record a swap** by dragging a box's ⊕ onto another box, and entering the four times.
- **Compare two rowers** by choosing both. The chains between them are listed six at a time, shortest
  first, each with its margin. Choose a chain to trace it on the map.
- **Choose an arrow** to see or correct its times, set it aside or rerun it. Drag either end to reconnect it.
  An end, or a ⊕, lights up a box and lands on it only where that box shows. Anywhere else, nothing changes.
- **Reserves,** after Race next, lists the candidates who are Out, each with how far she is behind the last
  place. Those who are Undecided are named in a line under the crew. Both are printed, and neither is saved.
- **With a keyboard,** Enter chooses, the arrow keys move a box, Delete removes, Escape cancels and Ctrl+Z
  undoes. Record race and Edit race do what dragging an arrow does. The map pans, at the same zoom, to show
  whatever the keyboard reaches or moves, though the slip may cover it.
- **Sheet → Arrange boxes** spreads the boxes so that none overlap, and their arrows seldom cross. On a sweep
  sheet, stroke side goes on the left, bow side on the right, and rowers with no side between them.
- **Sheet → Removed rowers…** lists those who were removed, latest first. The sheet keeps them and their
  races, in the browser and in a file, and new boxes keep off their spots. **Bring back** restores a rower
  with each race whose other rower is on the sheet, unless someone else now has her name. **Forget** asks,
  and then erases her and all her races. Undo reverses either.

The map grows with the number of rowers and races, and is always large enough for every box. It's printed on
one page, with a key to the boxes' colors. On a phone it opens zoomed in, and **Show all** shows the rest.
The order of merit and the notebook fit any window from 768 pixels wide, with no scrolling sideways. Names
and remarks wrap, and the lanes narrow or go. On upright A4, the title, names and notes all print whole,
wrapping as needed, and nothing shrinks to make room for them.

**Arranging keeps a sheet readable up to 24 rowers and 48 races,** with no more than about three races for each
rower. In 4,000 random sheets of up to that size, no box, margin, stamp or Race next label covered another.
Printed on upright A4, names are about 6 points high with 16 rowers and 30 races, and 5 with 24 and 48. Past
that the boxes still don't overlap, but the arrows tangle and the lettering needs zooming. Where there's no
room, a margin goes beside its arrow, and a stamp outside its loop. A box that's brought back returns to its
old spot, which arranging leaves free only if it has one to spare.

The sheet is kept in the browser, where it outlasts a crash, and can be saved to a file or printed whole.
The browser asks before leaving while anything is unsaved. Undo goes back 1,000 steps, until the page is
reloaded or another tab changes the sheet. A form won't save over a race or a rower that has changed since
it was opened.

If a save fails, the page says so, and the next change saves everything. But if another tab saves first, the
saved sheet wins. The first tab takes it up, says that its own changes weren't saved, and offers its version as
a file until you discard that or leave.

A race form remembers the names that its rowers were chosen by. If another tab renames, removes or replaces
one, the form says so, keeps what's typed, and won't save until she's chosen afresh. That goes for a rerun and
Edit race too. An arrow's end is refused in the same way, if the box that was lit is now someone else's.

A choice never passes to another rower or race. It ends when the sheet is replaced, even by Undo or Redo,
and when another tab changes its names or its times, which can't be told from putting another in its place.

When a rower is added, renamed or brought back, her name is compared as it shows. Case makes no difference, a
run of spaces of any kind counts as one, and invisible characters count as nothing. Look-alike letters of
different alphabets stay different. A name with nothing visible is blank. An older sheet with names that look
alike or blank still opens, and those rowers can be edited as they are. One whose name looks blank can even be
brought back, since that's the only way to rename her and keep her races.

A file from before there were sides opens as Sculling. One that breaks a rule of the sheet, as with two
rowers of one name or a sweep boat of 3 places, isn't opened. If the sheet in the
browser breaks one, the page says so and shows the sample. It offers the old text as a file, exactly as it
was, until you discard it. If the text is damaged while a sheet is open, that tab keeps its sheet, and saves it
again at the next change.

## Limits

The owner has ruled that these stand:

- **A race that's removed by itself isn't kept.** Nothing asks first, and once Undo has ended its times are gone.
- **A time that's a minute out may get no warning** in a piece of over five minutes. If the race is on no loop,
  no stamp catches it either.
- **A box that's brought back returns to its old spot,** even if arranging has put another there, which may hide it.
- **A replaced sheet can be got back only by Undo,** which ends as soon as another tab changes anything. The
  question before replacing doesn't say so. Save the sheet to a file first.
- **What's chosen is printed as it shows.** Chosen boxes are a yellow that's close to the key's for Undecided,
  and the stamps may be faint. Press Escape before printing.
- **If the saved text is damaged under an open sheet, the browser doesn't ask before leaving,** though that tab
  holds the only good copy until its next change.

These bugs have been reported, and are left. REVIEWS.md has the steps for each.

- **The notebook's search doesn't find a margin as it's shown.** 4.9 s is found by 490, and not by 4.9 (bug 5).
- **In a window 960 pixels wide or less, Tab can reach boxes that stay hidden behind the slip** (bug 8).
- **With two right-to-left names, the notebook's "Started in A / B" shows them in each other's boats.** The
  winner and the margin are right (bug 9).
- **Names with commas in them run together** among the undecided.

## How it decides

- **A margin** is the whole swing in the gap between the two boats. It isn't halved, or scaled by distance.
- **The ranking** is a least-squares fit to the races that count, made separately for each linked group.
  Its "give or take" is one standard error. In a sculling boat, any rower may take any seat.
- **A place** goes only to a rower who would keep it after losing every tie, and losing to everyone whom no
  chain reaches. So a rower who hasn't raced holds a place open, unless she isn't up for selection.
- **The reserves** go fastest first, numbered from 1. Those who are level share a number and go by name, and
  the next number skips, as in 1, 1, 3. In a boat of four, each is measured from the fourth fastest candidate,
  even while that place is open. Here, and in the crew, the undecided and the unranked, the order of names
  ignores case and accents.
- **A reserve is compared only with those whom a chain links her to.** So if the candidates are in several
  groups, she's measured from the fourth fastest of her own, and linking them may put her further behind. If
  several groups have reserves, each is listed apart and numbered with its letter, as in A1, A2 and B1.
- **A loop fails** if it misses by more than its races may be off by, which is 0.5 s each unless you change
  it. One bad race spoils many loops, so a failing loop may go unstamped if the races that it shares with
  stamped ones could account for its miss. Each race in a stamped loop may be off, in that loop's direction,
  by its whole miss plus the allowances of its other races.
- **A race is singled out** in a stamped loop if it fits the other results over a tenth worse than any
  other race in that loop.
- **The next swap** links the two groups that have the most candidates, if they're in several. With the
  boat filled from the first and then the second, the first's last rower in races the second's first rower
  out, or its slowest if they all fit. Otherwise it's the pair, one in the boat and one out, whose order one
  more race is likeliest to overturn.

On a sweep sheet:

- **Every race counts,** whatever its rowers' sides, since rowers change sides. The race form warns of a swap
  across the boat, but saves it.
- **Each side's places and its next swap** go by the rules above, among that side's candidates. A side that's
  short of candidates leaves its spare places open.
- **Each side has its own reserves,** stroke side first, numbered from 1 and measured from its own last place.
- **A candidate with no side** is undecided. She might join either side, so a rower has a place only if she'd
  keep it with all such candidates on her side. They put nobody out, and no swap is suggested until each has
  a side.
- **Ranks, groups and their letters** count within a side, and "Behind by" from each table's fastest. A chain
  through the other side still links two rowers. One who's linked to nobody on her own side has no rank, and
  nor has one with no side.

## The rules that it keeps

Each rule but the one about two tabs is partly proved, and the rest is only tested. These gaps are shared by several rules:

- **The ranking's arithmetic is only tested.** The proofs about places, reserves and swaps show that those
  follow from the ranking. They don't show that it puts the faster rower first, or by the right margin.
- **The page itself is only tested.** The proofs are about the functions in `rules/`, and two in `drawing/`.
  They don't show that a button, key or field calls the right one, or that its answer is shown, printed or
  saved properly. Nor do they cover what happens between two tabs.
- **The proofs don't rule out a panic,** and they trust Stet's own libraries, such as undo.

| Rule | Proved | Only tested |
|-|-|-|
| An arrow follows from its times. | The winner is the rower whose two boats took less time, and the margin is how much less. A slow hull, or a wind that slows both boats alike, changes neither. A time that the page writes reads back the same. | Reading times that are typed in other ways. |
| Moving boxes changes no result. | A move changes only that box, and arranging changes only the boxes. Where the boxes are makes no difference to the ranking, the candidates or anyone's standing. | That it makes none to the lists of the crew, the undecided and the reserves, or to the next swap, the chains and the stamps. |
| The map has room for every box. | No box is over its right or bottom edge, including one that's brought back. | The other two edges, that arranged boxes don't overlap and a sweep sheet's sides are apart, and where margins and stamps go. |
| Rowers with no chain between them aren't ranked against each other. | The ranking gives a margin between two rowers exactly when races that count link them. Nobody is in two groups. | That margin's "give or take". |
| A race that's set aside keeps its times, and counts for nothing. | Setting it aside or counting it again changes nothing else on the sheet. It links nobody, has no effect on the ranking, and is in no chain or stamped loop. | |
| Undo restores a removed rower with every link. | Removing her takes her box and her races, and changes nothing else. Undoing that step straight afterward brings back the very same sheet. | Undoing several steps, and redo. |
| A removed rower can always come back, if her name is free. | She, her box and her races are kept until she's brought back or forgotten, or the sheet is replaced. She comes back as she was, with each race whose other rower is on the sheet, and the rest go on waiting. Nothing else is altered. Forgetting erases her and her races, and nobody else's. | The list's order and its counts, and that she and her races return to their old places in the sheet's order. |
| Removed rowers count for nothing. | They and their races make no difference to the ranking, the candidates or anyone's standing. | That they make none to the other results, as with moving boxes. |
| A change keeps what wasn't touched. | Adding or editing a rower, and adding, editing, reconnecting or removing a race, alter nothing else. A rerun sets aside only the race that it replaces. A form won't overwrite a rower or a race that has changed since it opened, though the race may have been set aside. A change that's refused changes nothing. Edit race keeps every part that isn't retyped, except for spaces at the ends of a note. | That a form which is filled in properly is read as a race. |
| Times are saved only for the rowers who were chosen. | A race from a form is saved only under the two names that its rowers were chosen by, and an arrow's end moves only to a rower who still has hers. While two different rowers keep those names, a form is refused only if the race that it would alter has changed or gone, or the sheet is full. | That a form takes each name as it was shown, says when one is lost, and keeps what's typed. |
| A tab never erases what another has saved, unless you change that very thing or replace the sheet. | | All of it, against a model of two tabs whose saves fail at random. |
| A sheet makes sense. | Every race is between two different rowers on the sheet. Every rower has a box, and a name of at most 24 characters that isn't blank or anyone else's, whatever its capitals. Removed rowers and their races keep the same rules, except that their names are free. Rowers and races are numbered from 1 to 999,999,999. A sweep boat has 2, 4, 6 or 8 places. The sheet refuses a change only if it would break one of these or the next rule, names a rower or a race that isn't there, or would overwrite one that has changed. | A file or a saved sheet is checked against these rules whenever it's read. |
| No two rowers come to show one name. | No change makes two rowers' names look alike, or gives a rower a new name that looks blank. Undo, or opening an older sheet, can still bring such names back. | Which names look alike or blank. That's compared with what a reader would see, for names typed in many ways. |
| The right rowers are in a sculling boat. | No more are seated than there are places. A candidate is seated exactly when she'd keep her place after losing every tie, and losing to everyone whom no chain reaches. She's never seated over a candidate who's ahead of her or level with her. | Each rower's rank, and whether her box and her row say In the boat, Out or Undecided. |
| The right rowers are in a sweep boat. | No more than half the places go to one side, and none to a rower who has no side or isn't up for selection. A candidate is seated exactly when she'd keep her place against her own side and every candidate with none. She's never seated over one of her own side who's ahead of her or level with her. | Ranks and standings, as in a sculling boat, and how short a side is. |
| Every candidate is named once. | Each is in exactly one of the crew, the undecided and the reserves, and nobody else is in any. | That everyone who's out is among the reserves and not the undecided, and that the crew and the undecided go by name. |
| A reserve is told how close she came. | She's behind the last place in the boat, or on her side, by just the margin that's given. Only candidates whom a chain links her to count for that. Two reserves of a boat or a side share a list exactly when a chain links them. The faster comes first, and each one's number is one more than the reserves ahead of her. | That level reserves go by name, that stroke side comes first, and the groups' letters. |
| The next swap bears on the last place. | In a sculling boat, one is suggested exactly when candidates outnumber places, and it's between two different candidates. If it links two groups, it's between the two rowers that "How it decides" names, and neither has a place yet. Otherwise one of them is no slower than the last rower in, and the other no faster than the first rower out. | That a swap which links two groups has nobody who's out already, that any other is the likeliest to be overturned, and how safe a lead is called. |
| A sweep sheet's swaps stay within a side. | Each is between two different candidates of that side. None is suggested while a candidate has no side. Otherwise a side has one exactly when its candidates outnumber its places, and stroke side comes first. | That it bears on that side's last place, and the warning of a race across the sides. |
| The boat and the sides change no margin. | Changing the boat or a rower's side changes nothing else on the sheet, and no margin between two rowers. In a sculling boat, sides make no difference to anyone's standing, the crew or the next swap. | That the chains and the stamps stay the same. |
| Chains are real. | Each one runs without a break from one rower to the other, by races that count and with their margins. | That the shortest are all found and pass nobody twice, and each chain's total. |
| Loops that fail are stamped, unless other stamps account for them. | No stamp is false. Each is on a real loop of races that count, whose margins miss by more than is allowed. | That a loop which should be stamped is, that it passes nobody twice, and which race is singled out. |
| A likely slip gets a warning. | Times look mistyped exactly when the slowest is over a fifth longer than the fastest, or one is under 30 s, as 3.24 typed for 3:24 is. So a time that's a minute out in a piece of over five minutes may get no warning. | |

The searches for chains and loops are tested against a slow model that tries every route. Outlasting a crash
was tried by hand. REVIEWS.md lists the bugs that have been found, and "Limits" those that are left.

## The code

In site/src, `rules/` has plain functions and their claims, and `drawing/` has the map's size and geometry.
`state/` has the open sheet, any unread or unsaved ones, the choice and the drag, and `views/` has the markup with its
styles and page tests.

It uses Stet's look, icons, data_table, zoomable, viewport, undo, uploads, dialog, menus, toasts, shortcuts
and text_order. These parts were left out:

- data_table for the reserves, which are a short numbered list like the loops, with nothing to sort or search.
- combobox, since a squad is short enough for a plain select.
- tabs and panes, since the form is one sheet that's read and printed whole.
- tooltips, since the instructions are printed under the map, where a touch screen shows them too.
