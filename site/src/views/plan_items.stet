// How each item looks from above. It's drawn in its own frame, facing up the screen.
import ../rules/item { Item, ItemId, Stand }
import ../rules/seating { Seat, back_of, gangway_span, gangway_width, width_of }
import ../rules/survey { Finding }
import ../rules/tally { Status, culprits_of, status_of }
import ../state/results
import ../state/selection

// A clear seat is a square, a restricted one a triangle and an unusable one a cross, so that they
// can be told apart without their colours. One path holds many, since there may be thousands.
fn seat_mark(seat: Seat, status: Status) -> Text {
  (x, y) = (seat.across, -seat.middle() - 12)
  match status {
    :clear => "M{x - 20} {y - 26}h40v52h-40z"
    :restricted => "M{x} {y - 32}l25 60h-50z"
    :unusable => "M{x - 16} {y - 20}l32 40m0-40l-32 40"
  }
}

fn seat_marks(findings: [Finding], is_wanted: fn(Finding) -> Bool) -> Text {
  var path = ""
  for finding in findings {
    if is_wanted(finding) { path.add(seat_mark(finding.seat, status_of(finding))) }
  }

  path
}

pub fn placement_of(item: Item) -> Text { "translate({item.x} {-item.y}) rotate({item.facing})" }

pub view ItemShape(item: Item) {
  match item.shape {
    :stand(stand) => {
      <rect
        class="deck"
        x={-width_of(stand) / 2}
        y="0"
        width={width_of(stand)}
        height={-back_of(stand, stand.rows)}
        rx="12"
      />
      for gangway in 1..=stand.gangways { <Gangway id={item.id} stand={stand} number={gangway}/> }
      if stand.barriers != :absent { <BarrierLine stand={stand}/> }
      <Seats stand={item.id}/>
    }
    :board(board) => {
      <rect
        class="board"
        class.raised={board.lift > 0}
        x={-board.width / 2}
        y="-16"
        width={board.width}
        height="32"
        rx="10"
      />
    }
    :tower(tower) => {
      half = tower.width / 2
      <path
        class="tower"
        class.wrapped={tower.is_wrapped}
        d="M{-half} {-half}H{half}V{half}H{-half}z L{half} {half}M{half} {-half}L{-half} {half}"
      />
    }
    :chair(_) => {
      <rect class="chair" x="-40" y="-40" width="80" height="80" rx="14"/>
      <circle class="referee" r="20"/>
    }
  }
}

// A shut one has a no-entry sign in front, so that it can be told apart without its colour.
view Gangway(id: ItemId, stand: Stand, number: Int) {
  (left, depth) = (gangway_span(stand, number).0, -back_of(stand, stand.rows))
  is_shut = results.closures.any(closure => closure.stand == id and closure.gangway == number)

  <rect class="gangway" class.shut={is_shut} x={left} y="0" width={gangway_width} height={depth}/>
  if is_shut {
    <g class="no-entry" transform="translate({left + gangway_width / 2} -70)">
      <circle r="56"/>
      <path d="M-35 0h70"/>
    </g>
  }
}

// It runs up one end, along the front and down the other end.
view BarrierLine(stand: Stand) {
  (left, depth) = (-width_of(stand) / 2, -back_of(stand, stand.rows))

  <path class="barrier {stand.barriers.name}" d="M{left} {depth}V0h{width_of(stand)}V{depth}"/>
}

// What's drawn for an item outside its own ground.
pub view ItemFringe(item: Item, label_size: Int) {
  match item.shape {
    :stand(stand) => <StandLabel item={item} stand={stand} size={label_size}/>
    :board(board) => <rect
      class="reach"
      x={-board.width / 2}
      y="-55"
      width={board.width}
      height="110"
    />
    :tower(_) | :chair(_) => <rect class="reach" x="-70" y="-70" width="140" height="140"/>
  }
}

// Under a spotlight, the seats that it picks out are drawn again, over the faded rest.
view Seats(stand: ItemId) {
  live findings = results.survey.findings.filter(it => it.seat.id.stand == stand)

  for status in Status.all {
    <path
      class="seats"
      class.faded={selection.spotlight is not none}
      data-status={status.name}
      d={seat_marks(@findings, it => status_of(it) == status)}
    />
    if selection.spotlight is some(spoiler) {
      <path
        class="lit"
        data-status={status.name}
        d={seat_marks(
          @findings,
          it => status_of(it) == status and culprits_of(it).has(spoiler.culprit),
        )}
      />
    }
  }
}

// The name goes behind the back row, and is turned over if it would be upside down.
view StandLabel(item: Item, stand: Stand, size: Int) {
  turn = if 90 < item.facing <= 270 { 180 } else { 0 }

  <text transform="translate(0 {50 + size / 2 - back_of(stand, stand.rows)}) rotate({turn})">
    {item.name}
  </text>
}
