// Points, boxes and straight lines. Every length is a whole number, so whether a line touches a box
// is decided exactly, with no rounding.

// The limit keeps every product in this file small enough for JavaScript's plain numbers.
pub type Length = Int where -30_000_000 <= it <= 30_000_000
type Depth = Int where -60_000_000 <= it <= 60_000_000

pub data Point { x: Length, y: Length, z: Length }
pub data Line { from: Point, to: Point }

// A box includes its faces, so that no line can slip between two boxes that meet.
pub data Box { low: Point, high: Point }

// A place on a line, as the shares that its two ends have in it. Equal shares give the middle.
spec data Place { from: Int, to: Int }

// This is what it means for a line to touch a box: some place on the line is in the box.
pub spec fn has_contact(line: Line, box: Box) -> Bool {
  opaque

  any place: Place { is_in_box(line, place, box) }
}

spec fn Place.is_on_line(self) -> Bool { @from >= 0 and @to >= 0 and @from + @to > 0 }

// The average of a value at the line's start and one at its end, times the sum of the shares.
spec fn Place.weigh(self, start: Int, end: Int) -> Int { @from * start + @to * end }

spec fn is_in_box(line: Line, place: Place, box: Box) -> Bool {
  (from, to, low, high) = (line.from, line.to, box.low, box.high)
  total = place.from + place.to
  place.is_on_line()
    and total * low.x <= place.weigh(from.x, to.x) <= total * high.x
    and total * low.y <= place.weigh(from.y, to.y) <= total * high.y
    and total * low.z <= place.weigh(from.z, to.z) <= total * high.z
}

// A Place that the code has worked out.
data Mark { from: Depth, to: Depth } where from >= 0 and to >= 0 and from + to > 0

fn Mark.is_before(self, other: Mark) -> Bool { Int(@to) * other.from < Int(other.to) * @from }

// The part of a line from `first` to `last`. It's empty if those are the wrong way round.
data Stretch { first: Mark, last: Mark }

spec fn Stretch.holds(self, place: Place) -> Bool {
  place.is_on_line()
    and @first.to * place.from <= place.to * @first.from
    and place.to * @last.from <= @last.to * place.from
}

// Keeps the part that's on the inner side of one face of a box. The line's two ends are `start` and
// `end` deep on that side.
fn Stretch.cut(edit self, start: Depth, end: Depth) {
  proved require start >= 0 or end >= 0
  claim every place: Place {
    @holds(place) == ((old self).holds(place) and place.weigh(start, end) >= 0)
  }

  if start < 0 {
    entry = Mark { from: end, to: -start }
    if @first.is_before(entry) { @first = entry }
  } else if end < 0 {
    exit = Mark { from: -end, to: start }
    if exit.is_before(@last) { @last = exit }
  }
}

fn Stretch.is_empty(self) -> Bool {
  claim result == not any place: Place { @holds(place) }

  spec start = Place { from: @first.from, to: @first.to }
  prove @holds(start) or @last.is_before(@first)
  @last.is_before(@first)
}

// Whether both ends of the line are beyond the same face of the box, which settles most cases.
fn Line.stays_beside(self, box: Box) -> Bool {
  (@from.x < box.low.x and @to.x < box.low.x)
    or (@from.x > box.high.x and @to.x > box.high.x)
    or (@from.y < box.low.y and @to.y < box.low.y)
    or (@from.y > box.high.y and @to.y > box.high.y)
    or (@from.z < box.low.z and @to.z < box.low.z)
    or (@from.z > box.high.z and @to.z > box.high.z)
}

pub fn Line.touches(self, box: Box) -> Bool {
  claim result == has_contact(self, box)

  if @stays_beside(box) { return false }

  var inside = Stretch { first: Mark { from: 1, to: 0 }, last: Mark { from: 0, to: 1 } }
  inside.cut(@from.x - box.low.x, @to.x - box.low.x)
  inside.cut(box.high.x - @from.x, box.high.x - @to.x)
  inside.cut(@from.y - box.low.y, @to.y - box.low.y)
  inside.cut(box.high.y - @from.y, box.high.y - @to.y)
  inside.cut(@from.z - box.low.z, @to.z - box.low.z)
  inside.cut(box.high.z - @from.z, box.high.z - @to.z)

  // What's left after the six cuts is just the part of the line that's in the box.
  prove every place: Place { inside.holds(place) == is_in_box(self, place, box) }
  not inside.is_empty()
}

pub fn Box.contains(self, inner: Box) -> Bool {
  @low.x <= inner.low.x
    and inner.high.x <= @high.x
    and @low.y <= inner.low.y
    and inner.high.y <= @high.y
    and @low.z <= inner.low.z
    and inner.high.z <= @high.z
}

// A line that misses a box misses all that's in it, so a search may skip what's in it.
pub proof fn contact_carries_outward(line: Line, inner: Box, outer: Box) {
  require outer.contains(inner)
  claim if has_contact(line, inner) { has_contact(line, outer) }
}

// The smallest box that contains both.
pub fn Box.joined(self, other: Box) -> Box {
  (a, b) = (@low, other.low)
  (c, d) = (@high, other.high)
  Box {
    low: Point { x: min(a.x, b.x), y: min(a.y, b.y), z: min(a.z, b.z) },
    high: Point { x: max(c.x, d.x), y: max(c.y, d.y), z: max(c.z, d.z) },
  }
}

pub fn Box.overlaps(self, other: Box) -> Bool {
  @low.x < other.high.x
    and other.low.x < @high.x
    and @low.y < other.high.y
    and other.low.y < @high.y
    and @low.z < other.high.z
    and other.low.z < @high.z
}
