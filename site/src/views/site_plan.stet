// The site from above, where things are chosen, dragged and turned.
import browser
import extra/zoomable { Zoom, Zoomable }
import ../rules/frame { nearest, steps_per_cm }
import ../rules/ground { Reach, edge_of, free_zone }
import ../rules/item { Item, ItemId }
import ../rules/moving { nudged, seat_nearest, turned_by }
import ../rules/plan { Plan, Site }
import ../rules/shapes { body_of }
import ../state/arena
import ../state/dragging { Aim, Hold }
import ../state/editing
import ../state/selection
import ./court_marks { CourtMarks }
import ./plan_items { ItemFringe, ItemShape, placement_of }
import ./pressing { drawing_under, in_window, take_focus }
import ./sightlines { Sightlines }

const margin = 80

// A label is this many centimetres high, unless that would be under this many pixels.
const label_height = 80
const least_label_pixels = 12.0

// How far the drawing goes east and north of the middle. An item may be beyond the site's edge.
fn reach_of(plan: Plan) -> Reach {
  var reach = edge_of(plan.site)
  for item in plan.items {
    reach = Reach { east: max(reach.east, item.x.abs()), north: max(reach.north, item.y.abs()) }
  }

  Reach { east: reach.east + margin, north: reach.north + margin }
}

// How many centimetres one pixel covers, in a drawing of this size.
fn pixel_size(reach: Reach, width: F64, height: F64) -> F64 {
  2.0 * max(F64(reach.east) / width, F64(reach.north) / height)
}

pub view SitePlan() {
  // An item says that it was pressed, and then the drawing, which knows the scale, says where.
  var item_under_press: (ItemId, Hold)? = none
  var zoom = Zoom.new()
  var pixels: (F64, F64)? = none  // The drawing's width and height, before any zoom.

  // The scale holds still while something is dragged.
  live reach = reach_of(if dragging.is_holding { arena.saved_plan } else { arena.plan })

  live label_size = match @pixels {
    some((width, height)) => max(
      label_height,
      nearest(least_label_pixels * pixel_size(@reach, width, height) / @zoom.scale),
    )
    none => label_height
  }

  fn measure(drawing: Element) {
    (width, height) = (F64(drawing.client_width), F64(drawing.client_height))
    if width > 0.0 and height > 0.0 { @pixels = (width, height) }
  }

  // While zoomed in, a press on the sand is for panning, and the item stays chosen.
  fn press_sand() {
    if @zoom.scale == 1.0 { selection.choose_item(none) }
  }

  fn press(event: PointerEvent) {
    target = @item_under_press.take()

    // A second finger means a pinch, which shouldn't carry a stand along with it.
    if event.touch and dragging.is_holding { return dragging.cancel() }
    take_focus(event)
    (id, hold) = target else return press_sand()
    if event.button != 0 { return }
    event.stop_propagation()
    dragging.press(id, hold, aim_of(event, id), in_window(event))
  }

  fn follow(event: PointerEvent) {
    dragging.move(in_window(event), pixel_size(@reach, event.width, event.height))
  }

  <Zoomable label="Site plan" zoom={edit @zoom} fills={true} wheel_zooms={true}>
    <svg
      id="plan"
      viewBox="{-@reach.east} {-@reach.north} {2 * @reach.east} {2 * @reach.north}"
      style.font-size="{@label_size}px"
      on.mount={ResizeObserver(_ => measure(element)).observe(element)}
      on.pointerdown={press(event)}
      on.pointermove={follow(event)}
      on.pointerup={dragging.release()}
      on.pointercancel={dragging.cancel()}
    >
      <Ground site={arena.plan.site} label_size={@label_size}/>
      for item in arena.plan.items {
        <Fringe
          item={item}
          label_size={@label_size}
          on.press={@item_under_press = (item.id, :body)}
        />
      }
      for item in stands_first(arena.plan.items) {
        <Piece item={item} on.press={@item_under_press = (item.id, :body)}/>
      }
      <Sightlines/>
      if selection.item is some(item) {
        <Chosen item={item} on.press={@item_under_press = (item.id, :turning_handle)}/>
      }
    </svg>
  </Zoomable>
}

fn aim_of(event: PointerEvent, id: ItemId) -> Aim {
  drawing = drawing_under(event)
  pixel = pixel_size(reach_of(drawing.plan), drawing.box.width, drawing.box.height)
  (right, down) = drawing.offset_of(event)
  (x, y) = (right * pixel, -down * pixel)
  Aim { x, y, seat: seat_nearest(drawing.survey.findings, id, x, y) }
}

// A stand is large enough to cover anything else, which then couldn't be picked up.
fn stands_first(items: [Item]) -> List<Item> { items.sorted_by(item => -item.seat_count()) }

// This picks its item up too. It goes under all the items, so that it takes no click from a seat.
view Fringe(item: Item, label_size: Int, on.press) {
  <g
    class="fringe"
    aria-hidden="true"
    tabindex="-1"
    transform={placement_of(item)}
    on.pointerdown={on.press()}
    on.focus={Window.focus("item-{item.id}")}
  >
    <title>{item.name}</title>
    <ItemFringe item={item} label_size={label_size}/>
  </g>
}

view Piece(item: Item, on.press) {
  <g
    id="item-{item.id}"
    class="item"
    role="button"
    tabindex="0"
    aria-label={item.name}
    transform={placement_of(item)}
    on.pointerdown={on.press()}
    on.focus={selection.choose_item(item.id)}
    on.keydown={nudge(item, event)}
    on.keydown.enter={sit_in(item)}
    on.keydown.space.prevent={sit_in(item)}
  >
    <title>{item.name}</title>
    <ItemShape item={item}/>
  </g>
}

fn sit_in(item: Item) {
  selection.choose_seat_near(item.id, F64(item.x), F64(item.y))
}

fn nudge(item: Item, event: KeyEvent) {
  if event.ctrl or event.meta or event.alt or dragging.is_holding { return }
  site = arena.plan.site
  step = if event.shift { 100 } else { 10 }
  editing.save_item(match event.key {
    "ArrowLeft" => nudged(item, -step, 0, site)
    "ArrowRight" => nudged(item, step, 0, site)
    "ArrowUp" => nudged(item, 0, step, site)
    "ArrowDown" => nudged(item, 0, -step, site)
    "r" | "R" => turned_by(item, if event.shift { -15 } else { 15 })
    else => return
  })

  selection.choose_item(item.id)
  event.prevent_default()
  event.stop_propagation()
}

// An outline round the chosen item, and a handle in front of it to turn it by.
view Chosen(item: Item, on.press) {
  bounds = body_of(item).bounds
  (left, right) = (bounds.low.x / steps_per_cm - 25, bounds.high.x / steps_per_cm + 25)
  (front, back) = (-bounds.high.y / steps_per_cm - 25, -bounds.low.y / steps_per_cm + 25)

  <g class="chosen" aria-hidden="true" transform={placement_of(item)}>
    <path class="outline" d="M{left} {front}H{right}V{back}H{left}zM0 {front}v-240"/>
    <g class="handle" transform="translate(0 {front - 280})" on.pointerdown={on.press()}>
      <title>"Drag to turn"</title>
      <circle r="62"/>
      <path d="M26-14a30 30 0 1 0 2 24M30-36v26h-26"/>
    </g>
  </g>
}

view Ground(site: Site, label_size: Int) {
  edge = edge_of(site)
  (east, south) = (edge.east, edge.north)

  <g aria-hidden="true">
    <rect class="sand" x={-east} y={-south} width={2 * east} height={2 * south} rx="40"/>
    <rect
      class="free-zone"
      x={-free_zone.east}
      y={-free_zone.north}
      width={2 * free_zone.east}
      height={2 * free_zone.north}
    />
    <CourtMarks/>
    <path class="ruler" d="M{100 - east} {south - 130}v30h500v-30"/>
    <text x={350 - east} y={south - 130 - label_size / 2}>"5 m"</text>
    <path class="ruler" d="M{east - 150} {250 + label_size - south}v-140m-35 50l35-50l35 50"/>
    <text x={east - 150} y={80 + label_size / 2 - south}>"N"</text>
  </g>
}
