# Reviews

## 2027-01-09, at f2bf7fd

Three bugs were found, and two of them lose a saved plan. None was found in the seats' statuses or
in Only what I can move. All that follows was seen in Chromium, on the page that `stet run` serves.

### Bugs, worst first

**1. Undo deletes the oldest earlier plan when the list has ten.**

- Input: in a fresh browser, open eleven different plan files, named W1 to W11, in order. The
  earlier plans are W10 down to W1. Choose W5 under New, and then press Undo.
- Right answer: W11 is back on screen, and W1 to W10 are all still listed, as they were before W5
  was chosen. README.md says that Undo "takes nothing off the list".
- What it did: the list is W5, W11, W10, W9, W8, W7, W6, W4, W3, W2. W1 is gone, with no message,
  and neither Redo nor a reload brings it back. W11 is both on screen and on the list. The list is
  full for anyone who has replaced ten plans, so a look at an old week and an Undo can cost a plan.

**2. With the browser's storage full, undoing the choice of an earlier plan loses that plan.**

- Input: open W1 and then W2, which have the same three things. Reload, and fill the site's local
  storage under another key until 100 characters are left. Choose W1 under New, which works. Press
  Undo, and reload.
- Right answer: W1 is listed again, or else it stays on screen and the page says why. README.md says
  that this Undo "lists that plan again, since a reload would otherwise lose it", and that a plan
  which can't be stored stays on screen.
- What it did: Undo showed W2, with no warning. After the reload, W2 is on screen and is the only
  earlier plan. W1 is gone.

**3. A new stand is put on other stands, or off the site, though there's empty sand for it.**

- Input: choose Dune Park qualifier, and press + Stand four times.
- Right answer: Stand 4 goes on empty sand, as README.md says that it does "if there is any". There
  is some: at 14 m east, 0 north, facing 270, it gives 116 clear, 666 restricted and 0 unusable,
  with no warning.
- What it did: it put Stand 4 at 0, 11, on top of Dune stand and Kiosk stand, for 104, 538 and 140.
- It happens to a first stand too. On Empty sand, set to 42 by 34 m, + Stand leaves 16 seats beyond
  the edge. One metre nearer the court, at 0, 10, all 128 are usable.

### For the owner to decide

These follow README.md's rules, so they aren't counted as bugs, but each could hurt a user. A place
is metres east, then north. Main is a stand at 0, −11, facing 0, with one gangway and rows 80 cm
deep.

1. **Should a gangway that's walled in count as a way out?** Give Main 4 rows of 12. Put a board
   1.2 m wide and 3 m high at 0, −10.94, and one 6 m wide and 5 m high at 0, −14.26, both facing 0.
   They touch the gangway's two ends. With Require a way out on, all 48 seats are on sale, and
   there's no warning.
2. **Should a wall between a row and its gangway stop the way out?** Give Main 1 staggered row of
   12. Put a board 0.8 m wide and 3 m high at −0.73, −11.4, facing 90. It stands across the whole
   row, in the 25 cm between seat 6 and the gangway. With Require a way out on, seats 1 to 6 are
   still on sale, and there's no warning.
3. **May Find better heights shut a gangway?** Give Main 4 rows of 20, a front row height of 0.2 m
   and a rise of 25. Put a board 14 m wide, 0.5 m high and 3 m off the ground at 0, −13.47, facing
   0. With Require a way out off, the search picks a rise of 35, which shuts the only gangway. The
   usual warning does appear.
4. **Should a seat that only fixtures restrict keep its reasons with Only what I can move on?** It
   does, because SPEC.md asks for that, though the ticket would leave it with none.
5. **Should the search have a Stop button?** It took 22 s on an ordinary bowl of 7,680 seats. On a
   very bad plan at the limits (7,968 seats, rises down to 10 cm, sun hats, 13 points, 60 things) it
   took 208 s, and flipping Only what I can move took 7 s. The page stalls during each trial.

### What else was tried, and held

- 80 drawn arenas, with gangways, barriers, hats and any angle, were opened as files. Their seat
  lists were compared with a separate model written from README.md. Of 9,916 seats, all but six had
  the same status and kind of fault, and those six agree if the boxes grow or shrink by 1.5 cm. The
  counts and the shut gangways agreed too.
- In each of those arenas, Only what I can move changed no status, and cut the table and the reasons
  as README.md says. It also held through Undo, Redo, a reload, and a download that was opened
  again, and it ended a fixture's picking out.
- Files that were cut short, empty, doubled or out of range, or had repeated ids, were refused. One
  with a byte order mark opened. Repeated names were numbered, and names with quotes, line breaks or
  a leading `=` were safe in the seat list.
- The largest stands at the farthest corners, odd text in number fields, taken and blank names,
  drags while zoomed and out of the drawing, Backspace in a dialog, two tabs, a phone's width, and
  600 random steps gave no panic and no wrong answer.
