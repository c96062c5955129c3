# Reviews

## 2027-01-08, at b3a445c

### What was tried

All of it was on the built site, in Chromium.

- 400 random sheets, sculling and sweep, with ties, unlinked groups and candidates with no side. The crew,
  the undecided and each reserve's number and margin all matched a separate model in exact fractions.
- Odd times, dates and names, double clicks, keys behind dialogs, dragging, reconnecting and undoing.
- Damaged files, replacing a sheet and getting it back, two tabs, full storage, and killing the browser.
- Both tables at every fourth width from 768 to 1,400 pixels, and printing to A4 as a paginated PDF.
- Sheets of up to 100 rowers or 400 races. No step took 3 s.

### Bugs, worst first

**1. An open race form passes to other rowers, and saves their race.**

- Input: on the sample, choose "Enter this swap's times", and type 3:30.0, 3:31.0, 3:34.0 and 3:30.0. The form
  says "Tess Okafor beat Freya Lind by 5.0 s." In a second tab, open a file whose rowers are Al, Ben, Col, Dan
  and Ed, in that order. Go back to the first tab, and Save.
- Right: the form refuses, as it does when one of its rowers has been removed. The times are Tess's and
  Freya's, and README.md says that a choice never passes to another rower.
- Seen: the names in the form change, with no warning, and "Dan beat Ed by 5.0 s" is saved. On a sheet where
  Ed had the last place by 1.0 s, it went to Dan.
- It needs no file. Add Ann in the second tab, and type those times for Ann and Priya in the first. In the
  second, Undo and add Bea. Save in the first, and Bea, who has never raced, is in the boat.

**2. After a failed save, a tab erases what another tab has saved since.**

- Input: remove Lucía from the sample, and open a second tab. Fill the site's storage (done here from the
  console), and add a rower in the first tab, which says that it couldn't save. Free the storage. Record a
  race in the second tab, which saves it. Then move a box in the first.
- Right: the race is kept, or the coach is told that it will go. It had been saved, and SPEC.md says that
  moving boxes changes no result.
- Seen: the first tab never shows the race, and the move erases it from both tabs and from the browser.
  Neither tab says so, and the second tab's Undo is disabled.

**3. Two rowers can have what shows as one name.**

- Input: on the sample, add `Imogen  Hale`, with two spaces.
- Right: "There's already a rower with that name", as for `IMOGEN HALE`. README.md says that a name isn't
  blank or anyone else's, and the page shows no difference between these two.
- Seen: she's added. "Imogen Hale" is then both in the crew and among the undecided, and Race next asks for
  "Tess Okafor ⇄ Imogen Hale", as no chain links them. A name that's only a zero-width space is accepted too.

**4. The printout cuts off a long title.**

- Input: type "Alder Lock Rowing Club, senior women's quad, second boat" in Club and crew, and print on
  upright A4. That's 56 characters, and the field takes 60.
- Right: the whole title, since README.md says that the sheet is printed whole.
- Seen: "Alder Lock Rowing Club, senior women's quad, sec…". The rest is nowhere on the paper.

**5. The notebook's search doesn't find a margin as it's shown.**

- Input: on the sample, search the races for 2.6, and then for 4.9.
- Right: race 5, whose margin is shown as "2.6 s", and race 11, shown as "4.9 s". Names, dates, times and
  remarks are all found as they're shown.
- Seen: 2.6 finds nothing, and 4.9 finds only race 4, by its time of 3:34.9. Race 11 is found by 490.

### For the owner to decide

README.md names each of these gaps, and each could hurt a coach.

- **Should a race that's removed by itself be kept?** Choose an arrow, press Delete and reload, and its four
  times are gone for good. Nothing asks first, and a removed rower's races are kept.
- **Should a time that's a minute out get a warning over a long course?** 6:58.0, 6:59.0, 7:57.0 and 6:57.5
  give a win by 60.5 s with none, since the times are within a fifth of each other. If the race is on no
  loop, no stamp catches it either.
- **Should a box that's brought back move off another?** With six rowers who each beat the next, arrange the
  boxes, remove the fourth, add a rower, arrange again and bring the fourth back. Her box is exactly under
  the fifth's, so she can't be seen, and her arrows seem to be the fifth's.

A failing loop can also go unstamped until another is mended. One that was out by 6.0 s did, but the owner
has already ruled that this stands.

## 2027-01-08, a second review, at 81e8f9c

### What was tried

All of it was on the built site, in Chromium. The code hasn't changed, so bugs 1 to 5 weren't tried again.

- 500 random sculling sheets, each of one linked group, against a separate model that tries every route. The
  next swap, its "give or take", 767 stamps, the races singled out and 2,669 chains all matched. A margin
  between two rowers can be 0.01 s from the model's, since it's the difference of two rounded "Behind by"s.
- 1,700 random clicks, drags and keys. Nothing panicked, undoing every step gave the first sheet back, and
  redoing them gave the last.
- Touch on a phone and a tablet, dragging while zoomed, and the keyboard in narrow windows.
- Printing on Letter, sideways, from a phone, while zoomed, and with long names and notes.
- Blocked storage, a saved sheet that's cut short, the Back button, four time zones, Hebrew and Arabic
  names, sorting and paging the notebook, and 178 stamps on one sheet.

### Bugs, worst first

**6. An arrow that's let go off the map is reconnected to a rower who can't be seen.**

- Input: open the sample on a phone, 390 by 800, and tap race 2. Drag the ring at Priya's end down onto the
  yellow slip, and let go at (146, 671).
- Right: nothing changes, as when a ring is let go on bare paper. The page says to drag it "onto another
  rower", and no rower shows there.
- Seen: race 2 becomes "Hana Sato beat Maeve Doyle by 1.3 s", since Hana's box is behind the slip. Maeve
  loses her place to Freya. The page does tell of the new result, and offers Undo.
- With a mouse, at 1,400 by 1,000: choose race 5, zoom in once, and let its arrowhead go at (1092, 914), over
  Reserves and outside the map. Freya's times pass to Carys, whose box is out of the frame.

**7. A long link in one note makes the printout cut off remarks, including other races'.**

- Input: on the sample, give races 1 and 2 these notes, and print on upright A4. The field takes 200 characters.

      https://video.example.com/alder_lock_rowing_club/senior_women/seat_races/2026/november/02/imogen_hale_and_priya_nair/second_piece_from_the_launch.mp4 wash in lane 2
      Strong cross headwind in the second piece, and boat B steered wide of the buoy line for the last 200 metres, so do not count this one unless the rerun agrees with it.

- Right: both notes whole, since README.md says that the sheet is printed whole.
- Seen: both run off the right of the paper. Race 2's ends at "so do not count t", and the rest is nowhere.
  The crew and both tables shrink to tiny lettering too.

**8. In a narrow window, the keyboard reaches boxes that stay hidden behind the slip.**

- Input: open the sample at 900 by 800. Tab to Imogen and press Enter, and then Tab on to choose a second rower.
- Right: each box comes into view. README.md says that the map shows "whatever the keyboard reaches or moves".
- Seen: Hana, Carys, Nell and Zofia each take the focus while wholly behind the slip, and nothing scrolls, so
  there's no seeing whom Enter would choose. It happens at 960 by 900 and 390 by 800 too.

**9. The notebook shows two right-to-left names in each other's boats.**

- Input: record a race with `שרה` starting in boat A and `רחל` in boat B. Arabic names do the same.
- Right: under "Started in A / B", boat A's rower is on the left, as her time is in the next column.
- Seen: boat B's rower is on the left, so the row pairs each rower with the other's times. The winner and the
  margin are right.

### For the owner to decide

- **Should a replaced sheet outlast a change in another tab?** README.md says that such a change ends Undo,
  but the question before replacing says "Undo can bring this one back until you reload or close the page".
  Record a race, load the sample squad, and move a box in a second tab. Neither tab can get the old sheet back.
- **Should the printout leave out what's chosen?** With two rowers chosen, their boxes print in a yellow
  that's close to the key's for Undecided, and the stamps print faint. The slip that would explain it is left out.
- **Should the crew go by name as the undecided do?** It's listed as Zoe, de Vries, Émilie. And with names
  written surname first, three undecided rowers read as five: "Al, Hale, Imogen, Nair, Priya".
