// A press on the drawing may move the page under the pointer, and that's no part of the gesture.
import test_tabs { BrowserTab, css, open_blank_tab, wait }
import ./helpers { figures }

with test_tabs

type Hand = finger | mouse

table Screen | width: Int | height: Int {
  tablet     | 820        | 1180
  narrow     | 960        | 1000
  desktop    | 1440       | 900
}

// Pixels from the window's top left corner.
type Pixel = (F64, F64)

fn open_for(hand: Hand, screen: Screen) -> BrowserTab {
  tab = open_blank_tab()
  if hand == :finger { tab.add_touch_screen() }
  tab.resize(screen.width, screen.height)
  tab.visit("/")
  tab
}

fn scroll_to_bottom(tab: BrowserTab) {
  tab.scroll_by(css(".build"), 0.0, 5000.0)
  wait(1s)
  expect tab.bounding_box(css(".app")).y < -50.0
}

// Where a place on the plan is drawn, given in centimetres east and north.
fn pixel_of(tab: BrowserTab, x: F64, y: F64) -> Pixel {
  court = tab.bounding_box(css("#plan .court rect"))
  scale = court.width / 1600.0
  (court.x + court.width / 2.0 + x * scale, court.y + court.height / 2.0 - y * scale)
}

// The steps take a place in an element, which may have moved since the last one.
fn on_page(tab: BrowserTab, pixel: Pixel) -> Pixel {
  page = tab.bounding_box(css(".app"))
  (pixel.0 - page.x, pixel.1 - page.y)
}

fn press_at(tab: BrowserTab, hand: Hand, pixel: Pixel) {
  (x, y) = on_page(tab, pixel)
  if hand == :finger { return tab.finger_down(css(".app"), x, y) }
  tab.point_at(css(".app"), x, y)
  tab.pointer_down()
}

fn lift_at(tab: BrowserTab, hand: Hand, pixel: Pixel) {
  (x, y) = on_page(tab, pixel)
  if hand == :finger {
    tab.finger_move(css(".app"), x, y)
    tab.finger_up()
  } else {
    tab.point_at(css(".app"), x, y)
    tab.pointer_up()
  }
}

// Presses, goes so many pixels to the right, and lets go.
fn stroke(tab: BrowserTab, hand: Hand, from: Pixel, right: F64) {
  press_at(tab, hand, from)
  lift_at(tab, hand, (from.0 + right, from.1))
}

fn chosen_item(tab: BrowserTab) -> List<Text> {
  ["Name", "East of centre", "North of centre"].map(field => tab.value(field))
}

test "at the bottom of the page, a tap that slips a pixel chooses the tower and leaves it there" {
  (hand, screen) = each((Hand.finger, Screen.tablet), (Hand.mouse, Screen.narrow))
  tab = open_for(hand, screen)
  scroll_to_bottom(tab)
  stroke(tab, hand, pixel_of(tab, -1020.0, -1180.0), 1.0)
  expect chosen_item(tab) == ["TV tower", "-10.2", "-11.8"]
  expect figures(tab) == [969, 463, 16, 1448] and tab.is_disabled("Undo")
}

test "a drag goes as far at the bottom of the page as at the top, and is one step to undo" {
  tab = open_for(:finger, :tablet)
  if each(false, true) { scroll_to_bottom(tab) }
  stroke(tab, :finger, pixel_of(tab, -1020.0, -1180.0), 40.0)
  expect chosen_item(tab) == ["TV tower", "-5.6", "-11.8"]
  tab.click("Undo")
  expect chosen_item(tab) == ["TV tower", "-10.2", "-11.8"] and tab.is_disabled("Undo")
}

test "a click that also finishes an entry takes the seat that was under it" {
  hand = each(Hand.finger, Hand.mouse)
  (item, field, typed) = each(("", "West to east", "60"), ("TV tower", "North of centre", "-9"))
  tab = open_for(hand, :desktop)
  if item != "" { tab.click("Edit {item}") }
  tab.type(field, typed)
  stroke(tab, hand, pixel_of(tab, 825.0, 1545.0), 0.0)
  expect tab.texts(css(".seat-panel h2")) == ["North stand, row 6, seat 6"]
  expect tab.value("Name") == "North stand" and tab.is_enabled("Undo")
}
