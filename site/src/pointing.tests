// A mouse or a finger on the plan, for the page tests.
import test_tabs { BrowserTab, css, open_blank_tab, wait }

pub type Hand = finger | mouse

pub table Screen | width: Int | height: Int {
  tablet         | 820        | 1180
  narrow         | 960        | 1000
  desktop        | 1440       | 900
}

// Pixels from the window's top left corner.
pub type Pixel = (F64, F64)

// Opens the page in a fresh browser, which shows Harbour Beach centre court.
pub fn open_for(hand: Hand, screen: Screen) -> BrowserTab {
  tab = open_blank_tab()
  if hand == :finger { tab.add_touch_screen() }
  tab.resize(screen.width, screen.height)
  tab.visit("/")
  tab
}

pub fn scroll_to_bottom(tab: BrowserTab) {
  tab.scroll_by(css(".build"), 0.0, 5000.0)
  wait(1s)
  expect tab.bounding_box(css(".app")).y < -50.0
}

// Where a place on the plan is drawn, given in centimetres east and north of the court's middle.
// The court's own outline gives the scale, so this holds at any zoom.
pub fn pixel_of(tab: BrowserTab, x: F64, y: F64) -> Pixel {
  court = tab.bounding_box(css("#plan .court rect"))
  scale = court.width / 1600.0
  (court.x + court.width / 2.0 + x * scale, court.y + court.height / 2.0 - y * scale)
}

// A tab's steps take a place in an element, which may have moved since the last one.
fn on_page(tab: BrowserTab, pixel: Pixel) -> Pixel {
  page = tab.bounding_box(css(".app"))
  (pixel.0 - page.x, pixel.1 - page.y)
}

fn move_to(tab: BrowserTab, hand: Hand, pixel: Pixel) {
  (x, y) = on_page(tab, pixel)
  if hand == :finger { tab.finger_move(css(".app"), x, y) } else { tab.point_at(css(".app"), x, y) }
}

pub fn press_at(tab: BrowserTab, hand: Hand, pixel: Pixel) {
  if hand == :mouse {
    move_to(tab, hand, pixel)
    return tab.pointer_down()
  }

  (x, y) = on_page(tab, pixel)
  tab.finger_down(css(".app"), x, y)
}

pub fn lift_at(tab: BrowserTab, hand: Hand, pixel: Pixel) {
  move_to(tab, hand, pixel)
  if hand == :finger { tab.finger_up() } else { tab.pointer_up() }
}

// Presses, goes so many pixels to the right, and lets go.
pub fn stroke(tab: BrowserTab, hand: Hand, from: Pixel, right: F64) {
  press_at(tab, hand, from)
  lift_at(tab, hand, (from.0 + right, from.1))
}

pub fn point_on_site(tab: BrowserTab, x: Int, y: Int) {
  move_to(tab, :mouse, pixel_of(tab, F64(x), F64(y)))
}

pub fn click_on_site(tab: BrowserTab, x: Int, y: Int) {
  point_on_site(tab, x, y)
  tab.pointer_down()
  tab.pointer_up()
}
