# Sightlines

A planner for a temporary beach volleyball arena. Place stands, advertising boards, towers and the
referee's chair, and the page looks from every seat toward the court, past the heads in front. It
counts the clear, restricted and unusable seats, names what spoils the most, and paints the view
from any seat. It runs in the browser, with no server.

It's written in Stet, whose pages are experimental, and it has only been tried in Chromium.

    stet run --watch    # serves it at http://127.0.0.1:8080, and needs Node 22.15 or later
    stet test           # the page tests need Chromium
    stet prove

## Using it

- **Click a seat**, on the plan or in 3D, to see its view. Whatever hides a court point is orange.
  With the keyboard, Enter on a stand in the plan takes a seat, and the arrows turn the view.
- **Add things** on the left, and drag or turn them on the plan. Sliders set their heights and
  sizes, and **Find better heights** tries up to 42 pairs of heights for a stand.
- **Give a stand gangways and barriers** in its settings. **Require a way out** is under the list of
  all items, and the example Marina Quay open has all three.
- **Click an obstacle** in the table to pick out the seats that it spoils. **Only what I can move**,
  above the table, leaves out the net posts and the chairs.
- **Points and crowd** chooses which of 13 court points must be seen, and what hats the crowd wears.
- The plan is saved in the browser, and changes to it can be undone until the page is reloaded.
  **Download** gives the plan as a file to open another week, or a list of seats for the box office.
  **New** has the examples, and the last ten plans that were replaced.

## Rules that the brief doesn't give

- **Unusable** means that the seat is off the site, is in the players' 5 m free zone, has something
  built in its room or faces away from the court, or that more than half of the points would be
  hidden even with no crowd, or that it has no way out in a plan that requires one. It gives the
  first of those six reasons that holds. Heads alone never make a seat unusable.
- **A seat faces away** when the middle of the court is behind the line that runs through its eyes,
  along its row. Exactly on that line isn't behind.
- **The arena is full,** apart from the unusable seats. Everyone is the same size and sits still,
  with eyes 1.2 m above the floor and the top of the head 12 cm higher. A cap adds 3 cm, and a sun
  hat 6 cm and a brim. Seeing between two heads counts as seeing, and a clear seat needs no margin.
- **Everything is made of boxes,** and a line that only grazes one is blocked. The net can be seen
  through, but its posts can't. There are no players, and stairs and back barriers are left out.
- **A seat counts against each thing that spoils it,** so the obstacles' figures can add up to more
  than the seats that are spoiled. The spectators of one stand count as one obstacle, and its
  barriers as another, apart from the stand itself. But the obstacles' table counts an unusable seat
  only for its first reason, so "By it alone" isn't always what removing a thing would gain.
- **A seat's view shows whatever hides a court point, even from inside it.** Eyes that are in
  something solid, or on its surface, see nothing else, so the whole picture is orange. A board's
  name loses any part that's too near the eyes to be read.
- **A click or a tap that isn't a drag** chooses what was under it, and moves nothing, even if the
  page scrolls or an entry that it finishes moves the plan. On the plan, a press becomes a drag once
  the pointer has gone 4 pixels in the window, and the thing goes just as far as the pointer does.
- **A new thing or a copy goes on empty sand** if it would fit at any whole number of metres east
  and north, square to the site, with the court in front of it, which means that the court's middle
  isn't behind its position. To fit is to be wholly on the site, clear of everything else and,
  except for a chair, outside the free zone. Touching is clear, but being under a raised board or in
  the net isn't. The usual places round the court are tried first, and for a copy the place across
  the court from its original. If there's no room, it's still added, at the first of those.
- A plan holds up to 60 things and 8,000 seats, and always has at least one court point. Above 2,000
  seats, the counts and the shut gangways catch up when a drag pauses or ends.
- The plan's labels are never drawn under 12 pixels high, so on a phone, close ones may touch until
  you zoom in.
- The search for heights tries no slope over 35°, and passes over any heights that would make a
  usable seat unusable, in any stand. It leaves gangways, barriers and Require a way out alone, and
  judges with them, so with that switch off it may shut a gangway. Nothing here checks that a stand
  is safe to build.
- New stands and old plans have no gangways or barriers, and don't require a way out. An old plan
  opens with the same answer for every seat.

### Gangways

A stand has 0 to 4, and needs two seats in a row for each. A change or a file that breaks this is
refused with a message. With G gangways and N seats in a row, gangway k comes after seat
N × (2k − 1) ÷ 2G, rounded down. It runs through every row, and divides the rows into blocks. Seats
keep their numbers, and the stand widens about its position. Its settings show its whole width.

A gangway is **shut**, all of it, if another thing is in its room in any row, judged as for a seat's
room. Touching doesn't shut it, and nor does the free zone or the site's edge. It's marked on the
plan, and a warning under the counts names its stand and all that shuts it. The warning numbers
gangways from the spectators' left, as seats are.

### Barriers

A stand has None, Rails or Panels, at both ends of every row and across the front of row 1. They
block any stand's view, like anything built, and count toward the points hidden with no crowd. The
front barrier is from 0.8 m (the default) to 1.1 m high, and a stand remembers that height while it
has None.

### A way out

A seat has a way out when, for a gangway at either end of its block, all of these hold:

- The gangway isn't shut.
- The seat is at most the 14th from it.
- Nothing is built in the room of any seat on the way. A seat that's only unusable for some other
  reason can be walked past.

A row's end is never a way out. With **Require a way out** on, a seat that has none is unusable.
With it off, a shut gangway only warns.

### Only what I can move

The **fixtures** are the two net posts and every chair, whatever it's called. With this switch on:

- The obstacles' table has no rows for fixtures. The other rows keep their figures and their order,
  so "By it alone" still leaves out a seat that a fixture spoils too. Their bars are measured
  against the worst one that's shown.
- If that takes away every row, the table says "Nothing that you can move spoils any seat." If there
  were no rows to take away, it still says "Nothing spoils any seat."
- A fixture's seats are no longer picked out, and turning the switch off doesn't pick them out
  again.
- A restricted seat's reasons leave out the fixtures, on the page and in the seat list. The rest
  keep their words and their order.
- **But a seat that only fixtures restrict keeps its reasons,** because the brief says that every
  restricted seat names something that really blocks its view. In Marina Quay open, that's all 116
  of the seats that a fixture spoils.
- An unusable seat keeps all of its reasons.

It changes no seat's status and no count, and the pictures, the warnings, the Stands tab and Find
better heights are the same either way. It's part of the plan, so it's saved, goes into the plan's
file and can be undone, and flipping it stops a search for heights as any change does. It's off in
the examples and in old plans.

### Earlier plans

The browser keeps the last ten plans that New or Open replaced, and New lists them, newest first.

- Choosing one takes it off the list and opens it, and the plan that it replaces is kept in turn.
- An unchanged example isn't kept, and a plan that's already listed just moves to the top.
- If the browser can't store the plan being replaced, that plan stays on screen, and the page says
  why.
- **Choosing one, undoing that and redoing it never lose a stored plan.** When Undo or Redo replaces
  a plan that was chosen, or that gave way to a chosen one, it lists that plan again, since a reload
  would otherwise lose it. If the list is full, it makes room by taking off the plan that it puts on
  screen, and it never takes off any other.
- If the list or the browser's storage has no room for such a step, nothing changes, and the page
  says why. But where the plan on screen is listed already, or is an unchanged example, the step is
  taken unsaved, and the plan that it shows stays listed.

### Names

No two things in a plan have the same name. Renaming a thing to exactly another's name is refused.
A file or a saved plan with repeated names still opens: the first of each name keeps it, and each
later one gets a space and the lowest number from 2 that gives a name nothing else in the plan has.
A name holds 120 bytes, and is shortened if its number wouldn't fit.

### The free zone

A warning under the counts names each stand, board or tower whose outline on the plan reaches into
the free zone or the court. Touching the edge isn't reaching in, and the chair gets no warning. The
outline has the thing's true size, though a board is drawn thicker so that it can be seen. The
warning refuses nothing and changes no count.

### Sizes

The sizes are in centimetres, as width by depth. A stand's heights are above each row's floor.

| | |
|-|-|
| A row | Solid down to the sand, with 50 for each seat, and 25 more for each block if the stand is staggered. Each block's bench is 37 deep and 42 high, and 5 from the back. |
| A gangway | 120 wide, with floor but no bench. Its room is its floor in each row, up to 190 above. |
| Barriers | 5 thick. They make the floor 5 wider at each end, and stand on that strip, 110 high. The front one is on the front 5 of row 1, across the whole width, at the height that's set, but at 110 instead across a gangway. A panel is solid from the floor up, and a rail is only a panel's top 5, with no posts. |
| A seat's room | 46 by 62 and 190 high, and 3 from the back of the row. No other item may be in it, but one may touch it. For this, a board is only its face and legs. A tower or the chair counts as solid from the sand to its top, and a stand up to 190 above each row. |
| A spectator | Sits 25 from the back of the row, with the eyes 10 further forward. The body is 42 by 24, from 42 to 106 high, and the head 18 by 20, from there to 132. |
| Hats | A cap is 20 by 27 with its peak, from 126 to 135. A sun hat has a brim of 40 by 40 from 126 to 128, and a crown of 20 by 22 from there to 138. |
| A board | 12 thick. If it's raised, it has two legs of 10 by 10, each 5 in from an end. |
| A tower | Solid if it's wrapped. Otherwise just the top 110 is, on four legs of 10 by 10. |
| The chair | A platform of 80 by 80 and 30 thick, on four legs of 6 by 6 within a square of 70. The referee has legs of 34 by 20 up to 85 above it, a body of 48 by 26 up to 150, and a head of 18 by 20 up to 176. |
| A net post | 12 by 12 and 255 high, and 490 from the middle of the court. |

## Known limits

- The seat list is UTF-8 with no byte order mark, so Excel may show accented letters wrongly.
- Only seats are checked against the site's edge, so a tower or a gangway beyond it gets no warning.
- One damaged earlier plan hides the whole list, with no message.
- Opening the plan that's on screen counts as replacing it, so it's listed as an earlier plan and
  may push the oldest off the list.
- A browser that crashes may lose its latest saves.
- The search for heights has no Stop button, and can take minutes at the limits.

## The rules, and what's proved

The claims are in site/src/rules, and the main ones are on the type `Survey`. They hold for every
plan, and say nothing of a call that panics. No rule relies on a check at run time, except that a
plan's own limits are checked when one is read from a file or from the browser's storage, and that
a stand has two seats in a row for each gangway is checked when either number is changed.

1. **Every seat is counted exactly once.** It's proved that the survey has one verdict for each
   seat of each stand and no others, and that the three counts are the numbers of those verdicts
   and add up to all of them (seating, survey, tally).
2. **A seat is clear only if every chosen point is visible.** It's proved that no line from a clear
   seat's eyes to a chosen point touches any box of any item in the plan or its barriers, of a net
   post, or of the spectator in any other usable seat, wearing the plan's hat (survey, sight, scene,
   shapes). The test of a line against a box is in whole numbers, and is proved exact (geometry).
3. **Every restricted seat names something that really blocks it.** It's proved that it names at
   least one thing, that each is one of those same things and touches the line to the point that
   it's named for, and that the survey leaves out nothing which does. A barrier that's named belongs
   to the stand that it's named for (survey). With Only what I can move on, the reasons that are
   kept still have at least one, and each really blocks the seat (fixtures).
4. **A seat is unusable just when one of the six reasons holds.** It's proved that the reason which
   is given does hold, that it names all the things that make it so and no others, and that none of
   the six holds for a clear or restricted seat (faults, survey). Which reason is given when several
   hold is only tested.
5. **With Require a way out on, every clear or restricted seat has a way out.** That's proved, and
   so is that a seat which is said to have none really has none, and that no seat is said to with
   that switch off (ways_out, survey). This only gets a spectator as far as a gangway. Nothing
   checks that the gangway leads anywhere, or looks for a board in the gap that staggered rows leave
   beside it.
6. **Only what I can move changes no seat's status.** It's proved that each seat has the same status
   with it on and off (survey), and by the first rule the counts are of those statuses.

These are proved too:

- A spectator has a head at eye height and, in any hat, fits in the seat's room. An item fits in the
  room that it keeps, and a board keeps no more than its face and legs (shapes).
- The list of shut gangways has every one that's shut and no other, each with just the things that
  shut it (closures). Putting that list in the warning and on the plan is only tested.
- The ranking of obstacles has each one that spoils a seat once, and nothing else, with the right
  figures, worst first (tally). Which obstacle a seat's reason counts against is only tested.
- Only what I can move takes just the fixtures out of that ranking and out of a restricted seat's
  reasons, and leaves the rest unchanged and in order. A seat that only fixtures restrict keeps its
  reasons, and with the switch off nothing is taken out (fixtures). The table and the sentences
  themselves are only tested, and so is that an unusable seat keeps its reasons.
- A plan has a court point, no two items with one id or one name, and no more than 8,000 seats
  (plan). No gangway is at a row's end (seating).
- Numbering repeated names leaves them all different, and changes just the later ones, and nothing
  but their names (reading). Which number each gets is only tested.
- A plan that's put on the list of earlier plans comes first and is there once, and the others keep
  their order and go only from beyond the tenth place. The list that's worked out for a choice, an
  Undo or a Redo has the plan that's replaced, unless that's an unchanged example, and all that it
  had before but the plan that's shown. It's only refused as full if ten other plans are listed
  (earlier). That doesn't prove that no plan is lost. Storing the list and the plan together, and
  which steps of Undo and Redo list a plan, are only tested, with drawn steps against a full list
  and Chromium's own limit on storage.
- The search counts heights as better just when the whole arena has more clear seats than with the
  best so far, and no usable seat becomes unusable (heights). A clear seat may still become
  restricted. That the search compares the right surveys, and saves the best, is only tested.
- A nudge moves an item by its step and no other way, and only the site's edge can cut it short
  (moving). Which key asks for which step is only tested.

**Where the proofs stop.** The proofs take two things on trust from the code, so these are only
tested:

- The sizes in the table above, and where the seats, the gangways, the barriers, the eyes and the
  court points are. Tests compare every box with a reference that's written from this page and
  shares no code with the rules, and check the limits of the site, the free zone and a gangway's
  room to the centimetre.
- Turning a line into a turned item's frame, whether a seat faces away, and whether its room is on
  the site, or a seat's or a gangway's room overlaps something. Eyes and the corners of rooms are
  placed to the nearest centimetre, and angles to a twentieth of a degree, which is up to 0.7 mm for
  each metre from an item's position. So where things are turned, a line of sight that passes within
  a few centimetres of an edge may be judged either way.

An audit tests those two together. It works out verdicts again by brute force, with true angles and
the reference's boxes. It does that for every seat of over a hundred random arenas, with up to 60
things at any angle, and for a sample of the seats in the examples and in a plan of 8,000. Over
sixty more arenas have gangways and barriers, and there it finds the ways out by walking from each
open gangway.

The audit allows for the rounding, so it accepts either answer within a few centimetres of an edge.
In the hundred arenas where that's counted, it's under one check in fifty. Answers that were worked
out by hand cover some of those edges.

**Also only tested:**

- That an old plan opens with the same answer for every seat. Tests compare every seat's status and
  reasons with what the page gave before it had gangways, for an old file of Harbour Beach centre
  court and for 40 drawn arenas. They do the same with what it gave before it had Only what I can
  move, for the examples and for 20 drawn arenas with gangways and barriers.
- The pictures. They're painted from the survey's own boxes by a different method, and a test checks
  from a sample of the seats in three arenas that a point is covered in the picture just when the
  survey calls it hidden. Another draws a board, a tower or a stand round a seat's eyes, or within
  3 cm of them, and checks that it's shown.
- Which things the free zone's warning names. That's checked to the centimetre on each side, and by
  the audit at any angle, with the same rounding as for a seat's room.
- That a click or a tap takes what's under it, on the plan or in 3D, and moves nothing. That's tried
  with a mouse and an emulated finger, on a page that's scrolled and with entries left unfinished.
- Finding room for a new thing. The audit fills drawn arenas, and tries every whole metre whenever
  something was put where it doesn't fit.
- The wording, the seat list, the heights that are tried, saving, and all that the page shows and
  does, including that its survey is of the current plan. The page tests read its figures, tables
  and drawings back, mostly on small arenas whose answers were worked out by hand, and on one
  audited arena of 60 things.

## The code

| In site/src | |
|-|-|
| rules/ | The plan, the geometry and the survey, as plain functions |
| rules/reference.tests, audit.tests | The second account of an arena. It must never call the code that it checks |
| picture/ | A small software renderer, also plain functions |
| state/ | The saved plan, the earlier plans, undo, the selection, and drags |
| views/ | The markup, with a style sheet beside each file |

The page uses Stet's look, data_table, zoomable, gestures, undo, uploads, icons, dialog, menus,
shortcuts, tabs, toasts and tooltips. It leaves out extra/panes, because the columns regroup for
tablets and phones, which a fixed row of panes doesn't do. The 3D model uses gestures and not
zoomable, because a drag there turns a camera and doesn't slide a picture.
