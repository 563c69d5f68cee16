# Sightlines

Sightlines helps a site manager lay out a temporary beach volleyball arena. You place the stands,
advertising boards, towers and referee's chair, and the page looks from every seat toward the court,
past the heads in front. It counts the clear, restricted and unusable seats, names what spoils the
most, and paints the view from any seat. It runs in the browser, with no server.

## Running it

It's written in Stet, whose pages are experimental, and it has only been tried in Chromium.

    stet run --watch    # serves it at http://127.0.0.1:8080, and needs Node 22.15 or later
    stet test           # runs the tests, which need Chromium
    stet prove          # proves the claims

## An example

This finds a board that's in the way, and lowers it.

1. Open the page in a fresh browser. It shows Harbour Beach centre court, with 969 clear seats, 463
   restricted and 16 unusable.
2. Click **Lemonade board** in the table of obstacles. Its settings open, with a height of 1.4 m.
   The view is now from East stand, row 2, seat 2, and says "Lemonade board hides the north-east
   corner and the south-east corner."
3. Type 1 in **Height**, and press Enter. There are now 1,023 clear seats and 409 restricted, with
   +54 and −54 beside them.
4. Press **Undo** to get the first figures back, and **Redo** to lower the board again.

## Planning an arena

1. **Start** from an example under New, or open a plan's file. Points and crowd sets which of 13
   court points must be seen, and what hats the crowd wears.
2. **Add things** on the left, and drag or turn them on the plan. Choose one to set its sizes, or to
   give a stand gangways and barriers. The example Marina Quay open has both.
3. **Look for trouble.** Click an obstacle to pick out the seats that it spoils, or click a seat, on
   the plan or in 3D, to see its view. With the keyboard, Enter on a stand takes a seat, and the
   arrows turn the view.
4. **Mend it** by hand, or press Find better heights in a stand's settings.
5. **Download** a list of seats for the box office, or the plan as a file for another week.

## The rules

### How a seat is judged

A seat is **clear** if its eyes can see every chosen court point, and **restricted** if something
hides one. But it's **unusable** if any of these holds, and it gives the first that does:

1. It's off the site.
2. It's in the players' free zone, which reaches 5 m beyond the court.
3. Something is built in its room.
4. It faces away, which means that the court's middle is behind the line that runs along its row
   through its eyes. Exactly on that line isn't behind.
5. More than half of the points would be hidden even with no crowd.
6. It has no way out, and the switch **Require a way out**, under the list of items, is on.

Every usable seat has a spectator, and they're all the same size and sit still. Everything is made
of the boxes under [Sizes](#sizes), and a line of sight that only grazes one is blocked. A line that
misses needs no margin, even between two heads. The net can be seen through, but its posts can't.
There are no players, stairs or back barriers.

A thing may touch a seat's room, a gangway, the free zone or another thing without being in it.

A seat's view shows whatever hides a point in orange. If the eyes are in something solid, or on its
surface, the whole picture is orange. A board's name loses any part that's too near to be read.

### Obstacles

A seat counts against each thing that spoils it, so the table's figures can add up to more than the
seats that are spoiled. A stand, its spectators and its barriers are three obstacles. An unusable
seat counts only for its first reason, so "By it alone" isn't always what removing a thing would
gain.

The switch **Only what I can move** hides the fixtures, which are the two net posts and every chair,
whatever it's called. It does only these things:

- The table loses the fixtures' rows, and measures its bars against the worst row that's left. The
  rest keep their figures and order. If it takes away every row, the table says "Nothing that you
  can move spoils any seat." With none to take away, it says "Nothing spoils any seat."
- A fixture's seats stop being picked out, and stay that way when the switch is turned off.
- A restricted seat's reasons leave out the fixtures, on the page and in the seat list, and the rest
  keep their words and order. A seat that only fixtures restrict keeps its reasons, since it has to
  name something, and so does an unusable seat.

### Gangways, barriers and ways out

A stand has 0 to 4 gangways, and a change or a file that leaves fewer than two seats in a row for
each is refused with a message. With G gangways and N seats in a row, gangway k comes after seat
N × (2k − 1) ÷ 2G, rounded down, counting both from the spectators' left. Gangways run through every
row and divide it into blocks. Seats keep their numbers, and the stand widens about its position, to
the whole width that its settings show.

The whole of a gangway is **shut** if another thing is in its room in any row. The free zone and
the site's edge don't shut one. It's marked on the plan, and a warning names it, its stand and all
that shuts it.

A seat has a **way out** if it's at most the 14th from an open gangway at either end of its block,
and nothing is built in the room of any seat on the way. People can walk past a seat that's unusable
for another reason. A row's end is never a way out.

A stand's **barriers** are None, Rails or Panels, at both ends of every row and across the front of
row 1. Like anything built, they can block any stand's view. The front one is from 0.8 m (the
default) to 1.1 m high, and a stand remembers that height while it has None.

### Building

- A plan holds up to 60 things and 8,000 seats, and always has a court point. Above 2,000 seats, the
  counts and the shut gangways catch up when a drag pauses or ends.
- No two things have exactly the same name, so such a renaming is refused. If a file or a saved plan
  repeats a name, each later one gets a space and the lowest number from 2 that gives a name nothing
  else has. A name holds 120 bytes, and is shortened if its number wouldn't fit.
- A new thing or a copy goes on empty sand if it fits at any whole metre east and north, square to
  the site, with the court's middle not behind its position. To fit, it has to be wholly on the site
  and clear of the net and everything else, even a raised board overhead. Only a chair may go in the
  free zone. A copy first tries the place across the court from its original, and the usual places
  round the court come before any others. With no room, it's added at the first place tried.
- A warning names each stand, board or tower whose outline reaches into the free zone or the court.
  It refuses nothing and changes no count. It goes by a board's true size, though the plan draws a
  board thicker.
- A click or a tap chooses what was under it and moves nothing, even if the page scrolls or an entry
  that it finishes moves the plan. A press on the plan becomes a drag once the pointer has gone
  4 pixels in the window, and the thing then goes just as far as the pointer.
- The plan's labels are at least 12 pixels high, so on a phone they may touch until you zoom in.
- Find better heights tries up to 42 pairs of front row height and rise, with no slope over 35°, and
  changes nothing else. It passes over heights that would make any usable seat unusable, so it can
  shut a gangway if no way out is required. Any change to the plan stops it.

### Saving and earlier plans

The plan is saved in the browser, and changes can be undone until the page is reloaded. Both
switches are part of the plan. They start off, except that Marina Quay open requires a way out. A
new stand has no gangways or barriers. A plan from before these settings existed still opens, with
none of them set.

New lists the last ten plans that New or Open replaced, newest first. An unchanged example isn't
listed, and a plan that's listed already moves to the top. Choosing one takes it off the list, opens
it, and lists the plan that it replaces.

Choosing a plan, undoing that and redoing it never lose a stored plan. When Undo or Redo replaces a
plan that came off the list, or that gave way to one that did, it lists that plan again. If the list
is full, it makes room by taking off the plan that it shows, and never any other.

If the list or the browser's storage has no room for one of these steps, nothing changes, and the
page says why. But if the plan on screen is listed already, or is an unchanged example, the step is
taken unsaved, and the plan that it shows stays listed.

### Sizes

The sizes are in centimetres, as width by depth. A stand's heights are above each row's floor.

| Thing | Size |
|-|-|
| A row | Solid down to the sand, with 50 for each seat, and 25 more for each block if the stand is staggered. Each block's bench is 37 deep and 42 high, and 5 from the back. |
| A gangway | 120 wide, with floor but no bench. Its room is its floor in each row, up to 190 above. |
| Barriers | 5 thick. They make the floor 5 wider at each end, and stand on that strip, 110 high. The front one is on the front 5 of row 1, across the whole width, at the height that's set, but at 110 instead across a gangway. A panel is solid from the floor up, and a rail is only a panel's top 5, with no posts. |
| A seat's room | 46 by 62 and 190 high, and 3 from the back of the row. To be in this room or a gangway's, a board counts as only its face and legs. A tower or the chair counts as solid from the sand to its top, and a stand up to 190 above each row. |
| A spectator | Sits 25 from the back of the row, with the eyes 10 further forward and 120 high. The body is 42 by 24, from 42 to 106 high, and the head 18 by 20, from there to 132. |
| Hats | A cap is 20 by 27 with its peak, from 126 to 135. A sun hat has a brim of 40 by 40 from 126 to 128, and a crown of 20 by 22 from there to 138. |
| A board | 12 thick. If it's raised, it has two legs of 10 by 10, each 5 in from an end. |
| A tower | Solid if it's wrapped. Otherwise just the top 110 is, on four legs of 10 by 10. |
| The chair | A platform of 80 by 80 and 30 thick, on four legs of 6 by 6 within a square of 70. The referee has legs of 34 by 20 up to 85 above it, a body of 48 by 26 up to 150, and a head of 18 by 20 up to 176. |
| A net post | 12 by 12 and 255 high, and 490 from the middle of the court. |

## Known limits

- The seat list is UTF-8 with no byte order mark, so Excel may show accented letters wrongly.
- Only seats are checked against the site's edge, so a tower or a gangway beyond it gets no warning.
- One damaged earlier plan hides the whole list, with no message.
- Opening the plan that's on screen counts as replacing it, so it's listed as an earlier plan and
  may push the oldest off the list.
- A browser that crashes may lose its latest saves.
- The search for heights has no Stop button, and can take minutes at the limits.
- Nothing checks that a stand is safe to build. A way out only gets as far as a gangway, which may
  lead nowhere, and a board in the gap that staggered rows leave beside one isn't noticed.

## What's proved

The claims are in site/src/rules, in the files that are named below. They hold for every plan, but
say nothing of a call that panics. Just two rules rely on a check at run time: a plan's limits are
checked when it's read from a file or from storage, and a stand's two seats for each gangway when
either number is changed.

- **Every seat is counted exactly once,** as clear, restricted or unusable (survey, tally).
- **A seat is clear only if every chosen point is visible.** No line from its eyes to such a point
  touches a box of any item, barrier, net post or other spectator, hat included. The test of a line
  against a box is exact (survey, geometry).
- **Every restricted seat names something that really blocks it.** Each thing that the survey names
  touches the line to that point, and it leaves none out. A barrier is named for its own stand.
  With Only what I can move on, at least one true reason is left (survey, fixtures).
- **A seat is unusable just when one of the six reasons holds.** The reason that it gives is true,
  and names just the things that make it so. So if a way out is required, every seat on sale has one
  (faults, ways_out, survey).
- Only what I can move changes no seat's status. While it's on, it takes just the fixtures out of
  the ranking, and out of a restricted seat's reasons unless there are no others, and leaves the
  rest in order. While it's off, it takes out nothing (survey, fixtures).
- The ranking has each obstacle that spoils a seat once and no other, with the right figures, worst
  first (tally). The list of shut gangways has just those that are shut, and just what shuts them
  (closures).
- A spectator has a head at eye height, and fits in the seat's room in any hat (crowd). An item fits
  in the room that it keeps, and a board keeps only its face and legs (rooms).
- A plan has a court point, at most 8,000 seats, and no two items with one id or name (plan). No
  gangway is at a row's end (seating). Numbering repeated names makes them all different, and
  changes only the later ones' names (reading).
- A newly listed plan comes first and is there once, and the others keep their order and go only
  from beyond the tenth place. The list that's worked out for a choice, Undo or Redo has the plan
  that's replaced, unless that's an unchanged example, and drops only the plan that's shown. It's
  refused as full only if ten other plans are listed (earlier).
- The search counts heights as better just when the arena has more clear seats than with the best so
  far, and no usable seat becomes unusable. A clear seat may still become restricted (heights).
- A nudge moves an item by its step and no other way, and only the site's edge cuts it short
  (moving).

## What's only tested

**The proofs take the arena's measurements on trust.** That means the sizes, and where the seats,
gangways, barriers, eyes and court points are. Tests compare every box with a reference that was
written from this page and shares no code with the rules, and check the edges of the site, the free
zone and a gangway's room to the centimetre.

**They also trust the sums for turned things,** which decide a line's direction in an item's frame,
whether a seat faces away or is on the site, and whether a room overlaps something. Eyes and the
corners of rooms are rounded to a centimetre, and angles to a twentieth of a degree, which is up to
0.7 mm for each metre from an item's position. So where things are turned, a line that passes within
a few centimetres of an edge may be judged either way.

An audit tests both by judging seats again by brute force, with true angles and the reference's
boxes. It does so for every seat of over 160 drawn arenas, at least 60 of them with gangways and
barriers, and for a sample of the seats in the examples and in a plan of 8,000. It accepts either
answer near an edge, which is under one check in fifty, and answers worked out by hand cover some of
those edges.

These are only tested too:

- Tests check which reason a seat gives when several hold, which obstacle a reason counts against,
  that an unusable seat keeps all its reasons, and which number a repeated name gets.
- That no plan is lost depends on storing the list and the plan together, and on which steps of Undo
  and Redo list a plan. Drawn steps try those against a full list and Chromium's limit on storage.
- Old plans keep their answers. Tests compare every seat's status and reasons with what earlier
  versions gave, for an old file, the examples and 60 drawn arenas.
- The pictures are painted from the survey's boxes by another method. Tests check from a sample of
  seats, and from eyes that are in or against something, that a point is covered just when it's
  hidden.
- The audit checks the free zone's warning at any angle, and tries every whole metre whenever a new
  thing is put where it doesn't fit.
- Clicks, taps and drags are tried with a mouse and an emulated finger, on a scrolled page and with
  entries left unfinished.
- Nothing is proved of what the page shows and does, such as its wording, warnings, seat list, keys
  and saving, which heights it tries, compares and keeps, or that its survey is of the plan on
  screen. Tests read those back, mostly on small arenas whose answers were worked out by hand.

## The code

| In site/src | What's there |
|-|-|
| rules/ | The plan, the geometry and the survey are plain functions. Start with survey.stet. |
| picture/ | A small software renderer paints the views, also with plain functions. |
| state/ | arena.stet holds the plan, and results.stet its survey. editing.stet makes and undoes changes, and replacing.stet stores one plan in place of another. |
| views/ | The markup is here, with its style sheets. pressing.stet explains a press from start to finish. |
| *.tests | The page tests share helpers.tests and pointing.tests, and build arenas with rules/samples.tests. |

rules/reference.tests and rules/audit.tests are a second account of an arena. They keep their own
numbers, and must never call the code that they check.

The page uses Stet's look, data_table, zoomable, gestures, undo, uploads, icons, dialog, menus,
shortcuts, tabs, toasts and tooltips. It leaves out extra/panes, because the columns regroup for
tablets and phones, which a fixed row of panes doesn't do. The 3D model uses gestures and not
zoomable, because a drag there turns a camera and doesn't slide a picture.
