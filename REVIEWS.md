# Reviews

All seven bugs below have since been fixed. The owner settled both reviews' questions as the page
works, so none of them is open. README.md has the rules that hold today.

## 2027-01-09, at f2bf7fd

Three bugs were found, and two of them lose a saved plan. None was found in the seats' statuses or
in Only what I can move. All that follows was seen in Chromium, on the page that `stet run` serves.

### Bugs, worst first

**1. Undo deletes the oldest earlier plan when the list has ten.**

- Input: in a fresh browser, open eleven different plan files, named W1 to W11, in order. The
  earlier plans are W10 down to W1. Choose W5 under New, and then press Undo.
- Right answer: W11 is back on screen, and W1 to W10 are all still listed, as they were before W5
  was chosen. README.md says that Undo "takes nothing off the list".
- What it did: the list is W5, W11, W10, W9, W8, W7, W6, W4, W3, W2. W1 is gone, with no message,
  and neither Redo nor a reload brings it back. W11 is both on screen and on the list. The list is
  full for anyone who has replaced ten plans, so a look at an old week and an Undo can cost a plan.

**2. With the browser's storage full, undoing the choice of an earlier plan loses that plan.**

- Input: open W1 and then W2, which have the same three things. Reload, and fill the site's local
  storage under another key until 100 characters are left. Choose W1 under New, which works. Press
  Undo, and reload.
- Right answer: W1 is listed again, or else it stays on screen and the page says why. README.md says
  that this Undo "lists that plan again, since a reload would otherwise lose it", and that a plan
  which can't be stored stays on screen.
- What it did: Undo showed W2, with no warning. After the reload, W2 is on screen and is the only
  earlier plan. W1 is gone.

**3. A new stand is put on other stands, or off the site, though there's empty sand for it.**

- Input: choose Dune Park qualifier, and press + Stand four times.
- Right answer: Stand 4 goes on empty sand, as README.md says that it does "if there is any". There
  is some: at 14 m east, 0 north, facing 270, it gives 116 clear, 666 restricted and 0 unusable,
  with no warning.
- What it did: it put Stand 4 at 0, 11, on top of Dune stand and Kiosk stand, for 104, 538 and 140.
- It happens to a first stand too. On Empty sand, set to 42 by 34 m, + Stand leaves 16 seats beyond
  the edge. One metre nearer the court, at 0, 10, all 128 are usable.

### For the owner to decide

These follow README.md's rules, so they aren't counted as bugs, but each could hurt a user. A place
is metres east, then north. Main is a stand at 0, −11, facing 0, with one gangway and rows 80 cm
deep.

1. **Should a gangway that's walled in count as a way out?** Give Main 4 rows of 12. Put a board
   1.2 m wide and 3 m high at 0, −10.94, and one 6 m wide and 5 m high at 0, −14.26, both facing 0.
   They touch the gangway's two ends. With Require a way out on, all 48 seats are on sale, and
   there's no warning.
2. **Should a wall between a row and its gangway stop the way out?** Give Main 1 staggered row of
   12. Put a board 0.8 m wide and 3 m high at −0.73, −11.4, facing 90. It stands across the whole
   row, in the 25 cm between seat 6 and the gangway. With Require a way out on, seats 1 to 6 are
   still on sale, and there's no warning.
3. **May Find better heights shut a gangway?** Give Main 4 rows of 20, a front row height of 0.2 m
   and a rise of 25. Put a board 14 m wide, 0.5 m high and 3 m off the ground at 0, −13.47, facing
   0. With Require a way out off, the search picks a rise of 35, which shuts the only gangway. The
   usual warning does appear.
4. **Should a seat that only fixtures restrict keep its reasons with Only what I can move on?** It
   does, because SPEC.md asks for that, though the ticket would leave it with none.
5. **Should the search have a Stop button?** It took 22 s on an ordinary bowl of 7,680 seats. On a
   very bad plan at the limits (7,968 seats, rises down to 10 cm, sun hats, 13 points, 60 things) it
   took 208 s, and flipping Only what I can move took 7 s. The page stalls during each trial.

### What else was tried, and held

- 80 drawn arenas, with gangways, barriers, hats and any angle, were opened as files. Their seat
  lists were compared with a separate model written from README.md. Of 9,916 seats, all but six had
  the same status and kind of fault, and those six agree if the boxes grow or shrink by 1.5 cm. The
  counts and the shut gangways agreed too.
- In each of those arenas, Only what I can move changed no status, and cut the table and the reasons
  as README.md says. It also held through Undo, Redo, a reload, and a download that was opened
  again, and it ended a fixture's picking out.
- Files that were cut short, empty, doubled or out of range, or had repeated ids, were refused. One
  with a byte order mark opened. Repeated names were numbered, and names with quotes, line breaks or
  a leading `=` were safe in the seat list.
- The largest stands at the farthest corners, odd text in number fields, taken and blank names,
  drags while zoomed and out of the drawing, Backspace in a dialog, two tabs, a phone's width, and
  600 random steps gave no panic and no wrong answer.

## 2027-01-09, a second review, at 43fb8da

This one looked where the first didn't: tablets and touch, entries that aren't finished, the
pictures, the meaning of the obstacles' table, and more ways for storage to fail. It found four more
bugs. None gives a seat the wrong status for its plan. All that follows was seen in Chromium, on the
page that `stet run` serves, with touch emulated. Each case starts in a fresh browser, which shows
Harbour Beach centre court, at 1440 by 900 unless it says otherwise. A place is metres east, then
north.

### Bugs, worst first

**1. On a tablet or in a narrow window, a tap can throw a thing across the arena.**

- Input: on a screen of 820 by 1180, scroll to the bottom of the page, where the plan still shows.
  Tap TV tower on the plan, with the finger slipping one pixel sideways before it lifts.
- Right answer: the tower is chosen, and stays at −10.2, −11.8, for 969 clear, 463 restricted and 16
  unusable. That's what the same tap does when the page isn't scrolled.
- What it did: the page jumped, and the tower went 24 m north, to −10.1, 12.4, in North stand. The
  figures became 952, 476 and 20, and the move was saved. There's no message, and the counts are
  scrolled out of sight. Undo puts it back, for someone who notices.
- It also happens after choosing South stand and scrolling just far enough to see Find better
  heights, at 768 by 1024 and 1024 by 1366, and with a mouse in a window of 960 by 1000. The tower
  moved by 10 to 34 m. A tap with no slip at all leaves it in place.

**2. With the browser's storage nearly full, choosing an earlier plan can lose that plan.**

- Input: rename the plan Week 1. Choose New and Empty sand, and rename that Week 2. Reload, and fill
  the site's local storage under another key until 300 characters are left. Press + Stand three
  times, and the page says that the changes couldn't be saved. Choose Week 1 under New, and reload.
- Right answer: Week 1 was safely stored, so after the reload it's either on screen or still listed.
  README.md says that the browser keeps the last ten plans that were replaced.
- What it did: it said "Opened Week 1", and showed only the same notice about changes as before.
  After the reload, Week 2 is on screen and is the only earlier plan. Week 1 and its 1,448 seats are
  gone. Unlike the first review's bug 2, this takes no Undo.

**3. A seat that's inside a solid tower is shown an open view of the court.**

- Input: the first seat shown is South stand, row 8, seat 3. Press Row in front seven times and Next
  seat to the left once, to reach row 1, seat 2. Its eyes are inside TV tower, which is wrapped.
- Right answer: the picture shows the tower in the way. README.md says that a wrapped tower is
  solid, and that "Whatever hides a court point is orange".
- What it did: it painted the whole court in plain view, with no tower and nothing orange, and put a
  "hidden" cross on all seven points. The status, Unusable, and its reason are right.

**4. A click takes the wrong seat if it also finishes an entry that moves the plan.**

- Input: type 60 in West to east, and don't press Enter. Click North stand, row 6, seat 6.
- Right answer: the site becomes 60 m long, and the view is from row 6, seat 6, which was under the
  pointer when it was pressed.
- What it did: it took row 11, seat 2. With −9 typed in TV tower's North of centre instead, which
  brings up a warning, the same click took row 7, seat 6, and a tap took row 8, seat 6.

### For the owner to decide

1. **Should "By it alone" count a seat that would be spoiled anyway?** An unusable seat counts only
   against its first reason, though README.md says that a seat "counts against each thing that
   spoils it". Put a stand of 8 rows of 16 at 0, 11, facing 180, with a front row height of 1 m and
   a rise of 20, and a board 20 m wide and 4 m high at 0, 9.2. The table has only the board, with
   128 by it alone, but removing it clears just 16 seats. With a rise of 46 and Require a way out
   on, it has 128 by it alone and removing it clears none. The ticket's cases count this way too.
2. **Should the seat list have a byte order mark?** It's UTF-8 without one, and Stet's guide to csv
   says that Excel then shows accented letters wrongly, as in "TribÃ¼ne" for a stand named Tribüne.
   The bytes were checked, but there's no Excel here to try.
3. **Should opening the plan that's already on screen count as replacing it?** Remove TV tower,
   download the plan and open that file. The page says "Undo goes back to the plan before", but Undo
   brings back the tower. With ten earlier plans listed, opening such a file also drops the oldest,
   to list a copy of what's on screen.
4. **Should there be a warning for what's beyond the site's edge?** Only seats are checked. A tower
   at 24, 0 gets no warning when the site shrinks to 30 m. On a site of 52 m, a stand of 8 rows of
   20 at 26.6, 11, facing 180, has its only gangway wholly off the site, and 80 seats are still
   on sale with Require a way out on.
5. **Is it all right for a crash to undo recent work?** When Chromium was killed 2, 10 or 30 s after
   a rename, the plan came back with its old name. Stet's guide to storage says that a minute of
   saves can go this way, and README.md doesn't mention it.
6. **Should the page say when the earlier plans can't be read?** With one number in one of them set
   out of range by hand, the good plan beside it left the list too, with no message.
7. **Should these two slips be mended?** Ctrl+D, in a field with an unfinished entry, drops the
   entry and copies the thing as it was. A refused change gets no message of its own within 2 s of
   another, so 3 seats in a row of Quay stand was refused under "That name is taken".

### What else was tried, and held

- 36 clicks and taps on spectators in 3D, on three screens and at two zooms, each took the right
  seat.
- Find better heights stopped, and overwrote nothing, on Remove, New, Undo and another tab's change.
  Choosing another stand didn't disturb it, and the gain that it reported matched the counts.
- An unfinished entry was kept, by mouse and by touch, when the next press was on a switch, a
  barrier, a slider, Copy, All items or Find better heights.
- A slider that was dragged past 8,000 seats stopped short, and was one step to undo. The seat list
  of those 7,920 seats matched the counts.
- A pinch that began as a drag moved nothing. Both tables sorted by number, and a sorted obstacle
  picked out its own seats. Ctrl+Z worked straight after Delete and Remove.
- A decimal comma was refused with a message, and Arabic and full-width digits were read. With
  storage turned off, the page opened, said that it couldn't save, and kept the plan on screen.
