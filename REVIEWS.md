# Reviews

## 2027-01-08, at b3a445c

### What was tried

All of it was on the built site, in Chromium.

- 400 random sheets, sculling and sweep, with ties, unlinked groups and candidates with no side. The crew,
  the undecided and each reserve's number and margin all matched a separate model in exact fractions.
- Odd times, dates and names, double clicks, keys behind dialogs, dragging, reconnecting and undoing.
- Damaged files, replacing a sheet and getting it back, two tabs, full storage, and killing the browser.
- Both tables at every fourth width from 768 to 1,400 pixels, and printing to A4 as a paginated PDF.
- Sheets of up to 100 rowers or 400 races. No step took 3 s.

### Bugs, worst first

**1. An open race form passes to other rowers, and saves their race.**

- Input: on the sample, choose "Enter this swap's times", and type 3:30.0, 3:31.0, 3:34.0 and 3:30.0. The form
  says "Tess Okafor beat Freya Lind by 5.0 s." In a second tab, open a file whose rowers are Al, Ben, Col, Dan
  and Ed, in that order. Go back to the first tab, and Save.
- Right: the form refuses, as it does when one of its rowers has been removed. The times are Tess's and
  Freya's, and README.md says that a choice never passes to another rower.
- Seen: the names in the form change, with no warning, and "Dan beat Ed by 5.0 s" is saved. On a sheet where
  Ed had the last place by 1.0 s, it went to Dan.
- It needs no file. Add Ann in the second tab, and type those times for Ann and Priya in the first. In the
  second, Undo and add Bea. Save in the first, and Bea, who has never raced, is in the boat.

**2. After a failed save, a tab erases what another tab has saved since.**

- Input: remove Lucía from the sample, and open a second tab. Fill the site's storage (done here from the
  console), and add a rower in the first tab, which says that it couldn't save. Free the storage. Record a
  race in the second tab, which saves it. Then move a box in the first.
- Right: the race is kept, or the coach is told that it will go. It had been saved, and SPEC.md says that
  moving boxes changes no result.
- Seen: the first tab never shows the race, and the move erases it from both tabs and from the browser.
  Neither tab says so, and the second tab's Undo is disabled.

**3. Two rowers can have what shows as one name.**

- Input: on the sample, add `Imogen  Hale`, with two spaces.
- Right: "There's already a rower with that name", as for `IMOGEN HALE`. README.md says that a name isn't
  blank or anyone else's, and the page shows no difference between these two.
- Seen: she's added. "Imogen Hale" is then both in the crew and among the undecided, and Race next asks for
  "Tess Okafor ⇄ Imogen Hale", as no chain links them. A name that's only a zero-width space is accepted too.

**4. The printout cuts off a long title.**

- Input: type "Alder Lock Rowing Club, senior women's quad, second boat" in Club and crew, and print on
  upright A4. That's 56 characters, and the field takes 60.
- Right: the whole title, since README.md says that the sheet is printed whole.
- Seen: "Alder Lock Rowing Club, senior women's quad, sec…". The rest is nowhere on the paper.

**5. The notebook's search doesn't find a margin as it's shown.**

- Input: on the sample, search the races for 2.6, and then for 4.9.
- Right: race 5, whose margin is shown as "2.6 s", and race 11, shown as "4.9 s". Names, dates, times and
  remarks are all found as they're shown.
- Seen: 2.6 finds nothing, and 4.9 finds only race 4, by its time of 3:34.9. Race 11 is found by 490.

### For the owner to decide

README.md names each of these gaps, and each could hurt a coach.

- **Should a race that's removed by itself be kept?** Choose an arrow, press Delete and reload, and its four
  times are gone for good. Nothing asks first, and a removed rower's races are kept.
- **Should a time that's a minute out get a warning over a long course?** 6:58.0, 6:59.0, 7:57.0 and 6:57.5
  give a win by 60.5 s with none, since the times are within a fifth of each other. If the race is on no
  loop, no stamp catches it either.
- **Should a box that's brought back move off another?** With six rowers who each beat the next, arrange the
  boxes, remove the fourth, add a rower, arrange again and bring the fourth back. Her box is exactly under
  the fifth's, so she can't be seen, and her arrows seem to be the fifth's.

A failing loop can also go unstamped until another is mended. One that was out by 6.0 s did, but the owner
has already ruled that this stands.
