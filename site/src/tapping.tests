// A press on the drawing may move the page under the pointer, and that's no part of the gesture.
import test_tabs { BrowserTab, css, wait }
import ./helpers { figures }
import ./pointing { Hand, Screen, lift_at, open_for, pixel_of, press_at, scroll_to_bottom, stroke }
import ./upsets { Upset, check_drag, check_taps }

with test_tabs

fn chosen_item(tab: BrowserTab) -> List<Text> {
  ["Name", "East of centre", "North of centre"].map(field => tab.value(field))
}

test "a press that goes 3 pixels is a click, and one that goes 5 is a drag" {
  (right, east, is_step) = each((3.0, "-10.2", false), (5.0, "-9.8", true))
  tab = open_for(:mouse, :desktop)
  stroke(tab, :mouse, pixel_of(tab, -1020.0, -1180.0), right)
  expect chosen_item(tab) == ["TV tower", east, "-11.8"] and tab.is_enabled("Undo") == is_step
}

test "at the bottom of the page, a tap that slips a pixel chooses the tower and leaves it there" {
  set_time_limit(120s)
  (hand, screen) = each((Hand.finger, Screen.tablet), (Hand.mouse, Screen.narrow))
  tab = open_for(hand, screen)
  scroll_to_bottom(tab)
  stroke(tab, hand, pixel_of(tab, -1020.0, -1180.0), 1.0)
  expect chosen_item(tab) == ["TV tower", "-10.2", "-11.8"]
  expect figures(tab) == [969, 463, 16, 1448] and tab.is_disabled("Undo")
}

test "a drag goes as far at the bottom of the page as at the top, and is one step to undo" {
  set_time_limit(120s)
  tab = open_for(:finger, :tablet)
  if each(false, true) { scroll_to_bottom(tab) }
  stroke(tab, :finger, pixel_of(tab, -1020.0, -1180.0), 40.0)
  expect chosen_item(tab) == ["TV tower", "-5.6", "-11.8"]
  tab.click("Undo")
  expect chosen_item(tab) == ["TV tower", "-10.2", "-11.8"] and tab.is_disabled("Undo")
}

test "at the bottom of the page, the handle turns a thing toward the finger, and doesn't move it" {
  tab = open_for(:finger, :tablet)
  tab.click("Edit Scoreboard")
  expect tab.value("Facing") == "315"
  scroll_to_bottom(tab)
  handle = tab.bounding_box(css(".handle circle"))
  press_at(tab, :finger, (handle.x + handle.width / 2.0, handle.y + handle.height / 2.0))
  lift_at(tab, :finger, pixel_of(tab, 1500.0, -500.0))
  expect chosen_item(tab) == ["Scoreboard", "15", "-10.5"] and tab.value("Facing") == "0"
}

test "on a scrolled page, a tap chooses what was there and changes nothing else" {
  set_time_limit(240s)
  check_taps(each(Hand.finger, Hand.mouse), each(Upset.scrolled_list, :scrolled_stand))
}

test "on a scrolled page, a dragged thing goes just the way that the hand went" {
  set_time_limit(120s)
  check_drag(each(Hand.finger, Hand.mouse), each(Upset.scrolled_list, :scrolled_stand))
}

test "the page stays still while a thing is held, so the thing stays under the finger" {
  tab = open_for(:finger, :tablet)
  scroll_to_bottom(tab)
  tower = pixel_of(tab, -1020.0, -1180.0)
  press_at(tab, :finger, tower)
  expect tab.value("Name") == "TV tower" and pixel_of(tab, -1020.0, -1180.0) == tower
}

test "two taps on the sand zoom in" {
  tab = open_for(:finger, :tablet)
  (sand, width) = (pixel_of(tab, 300.0, 200.0), tab.bounding_box(css("#plan .court rect")).width)
  for _ in 0..2 { stroke(tab, :finger, sand, 0.0) }
  wait(1s)
  expect tab.bounding_box(css("#plan .court rect")).width > 1.5 * width
}

test "a finger can still tap the buttons that lie over the drawing" {
  tab = open_for(:finger, :tablet)
  width = tab.bounding_box(css("#plan .court rect")).width
  tab.tap("Zoom in")
  wait(1s)
  expect tab.bounding_box(css("#plan .court rect")).width > 1.5 * width
  tab.tap("3D")
  expect tab.count(css("#model")) == 1
}
