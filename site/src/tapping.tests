// A press on the drawing may move the page under the pointer, and that's no part of the gesture.
import json
import random
import test_tabs { BrowserTab, css, open_blank_tab, wait }
import ./helpers { figures, saved_plan }
import ./pointing { Hand, Screen, open_for, pixel_of, press_at, scroll_to_bottom, stroke }
import ./rules/examples { Example }
import ./rules/item { Item }
import ./rules/plan { Plan }
import ./rules/reference { sitters_of }

with test_tabs

fn chosen_item(tab: BrowserTab) -> List<Text> {
  ["Name", "East of centre", "North of centre"].map(field => tab.value(field))
}

test "at the bottom of the page, a tap that slips a pixel chooses the tower and leaves it there" {
  set_time_limit(120s)
  (hand, screen) = each((Hand.finger, Screen.tablet), (Hand.mouse, Screen.narrow))
  tab = open_for(hand, screen)
  scroll_to_bottom(tab)
  stroke(tab, hand, pixel_of(tab, -1020.0, -1180.0), 1.0)
  expect chosen_item(tab) == ["TV tower", "-10.2", "-11.8"]
  expect figures(tab) == [969, 463, 16, 1448] and tab.is_disabled("Undo")
}

test "a drag goes as far at the bottom of the page as at the top, and is one step to undo" {
  set_time_limit(120s)
  tab = open_for(:finger, :tablet)
  if each(false, true) { scroll_to_bottom(tab) }
  stroke(tab, :finger, pixel_of(tab, -1020.0, -1180.0), 40.0)
  expect chosen_item(tab) == ["TV tower", "-5.6", "-11.8"]
  tab.click("Undo")
  expect chosen_item(tab) == ["TV tower", "-10.2", "-11.8"] and tab.is_disabled("Undo")
}

test "a click that also finishes an entry takes the seat that was under it" {
  set_time_limit(120s)
  hand = each(Hand.finger, Hand.mouse)
  (item, field, typed) = each(("", "West to east", "60"), ("TV tower", "North of centre", "-9"))
  tab = open_for(hand, :desktop)
  if item != "" { tab.click("Edit {item}") }
  tab.type(field, typed)
  stroke(tab, hand, pixel_of(tab, 825.0, 1545.0), 0.0)
  expect tab.texts(css(".seat-panel h2")) == ["North stand, row 6, seat 6"]
  expect tab.value("Name") == "North stand" and tab.is_enabled("Undo")
}

// Each of these moves the plan as soon as it's pressed. The page may get too short for how far it's
// scrolled, and an entry that's finished may change the scale, bring a warning or move a stand.
table Upset      | chosen: Str   | field: Str        | typed: Str {
  scrolled_list  | ""            | ""                | ""
  scrolled_stand | "West stand"  | ""                | ""
  longer_site    | ""            | "West to east"    | "60"
  warning        | "Scoreboard"  | "East of centre"  | "9"
  moved_stand    | "South stand" | "North of centre" | "-13"
}

fn named(plan: Plan, name: Str) -> Item {
  plan.items.first_where(item => item.name == name) else panic("there's no such item")
}

// Starts from the first example, and gives the plan that there'll be once the entry is finished.
fn prepare(tab: BrowserTab, upset: Upset) -> Plan {
  var plan = Example.centre_court.plan()
  tab.store(:local, "plan", json.encode(plan))
  tab.press("escape")
  if upset.chosen != "" { tab.click("Edit {upset.chosen}") }
  if upset.field == "" { scroll_to_bottom(tab) } else { tab.type(upset.field, upset.typed) }
  match upset {
    :scrolled_list | :scrolled_stand => {}
    :longer_site => plan.site.length = 60
    :warning => plan.update(Item { ..named(plan, upset.chosen), x: 900 })
    :moved_stand => plan.update(Item { ..named(plan, upset.chosen), y: -1300 })
  }

  plan
}

fn open_to_upset(hand: Hand, upset: Upset) -> BrowserTab {
  open_for(hand, if upset.field == "" { :tablet } else { :desktop })
}

test "however the plan moves under a tap, it chooses what was there and changes nothing else" {
  set_time_limit(240s)
  (hand, upset) = (each(Hand.finger, Hand.mouse), Upset.all[each(0..Upset.all.size)])
  var rng = random.new(Int(upset) * 2 + Int(hand))
  tab = open_to_upset(hand, upset)
  start = Example.centre_court.plan()
  for name in ["South stand", "TV tower", ""] {
    entered = prepare(tab, upset)
    slip = F64(rng.between(-3, 3))
    if name == "" {
      stroke(tab, hand, pixel_of(tab, F64(rng.between(200, 700)), -750.0), slip)
      expect tab.is_visible("On the site")
    } else {
      item = named(start, name)

      // The first four seats of a row may be under the tower.
      sitter = rng.sample(sitters_of(item).filter(it => it.id.number > 4), 1).first()
      (x, y) = match sitter {
        some(it) => (it.eye().x, it.eye().y)
        none => (F64(item.x), F64(item.y))
      }

      stroke(tab, hand, pixel_of(tab, x, y), slip)
      expect tab.value("Name") == name and tab.is_focused(css("#item-{item.id}"))
      if sitter is some(it) {
        expect tab.texts(css(".seat-panel h2")) == ["{name}, row {it.id.row}, seat {it.id.number}"]
      }
    }

    expect saved_plan(tab) == entered
  }
}

test "however the plan moves under a drag, the thing goes just the way that the hand went" {
  set_time_limit(120s)
  (hand, upset) = (each(Hand.finger, Hand.mouse), Upset.all[each(0..Upset.all.size)])
  tab = open_to_upset(hand, upset)
  var plan = prepare(tab, upset)
  from = pixel_of(tab, -1020.0, -1180.0)
  stroke(tab, hand, from, -30.0)
  tower = named(saved_plan(tab), "TV tower")
  pixel = 1600.0 / tab.bounding_box(css("#plan .court rect")).width
  expect (F64(tower.x) - (-1020.0 - 30.0 * pixel)).abs() <= 10.0
  plan.update(Item { ..named(plan, "TV tower"), x: tower.x })
  expect saved_plan(tab) == plan
}

test "however the model moves under a tap, it takes the seat that was there" {
  set_time_limit(120s)
  (hand, upset) = (each(Hand.finger, Hand.mouse), each(Upset.longer_site, :warning, :moved_stand))
  tab = open_to_upset(hand, upset)
  tab.click("3D")
  (seat, eye) = (tab.texts(css(".seat-panel h2")), tab.bounding_box(css(".model .eye")))
  tab.click("Row in front")
  if upset.chosen != "" { tab.click("Edit {upset.chosen}") }
  tab.type(upset.field, upset.typed)
  stroke(tab, hand, (eye.x + eye.width / 2.0, eye.y + eye.height / 2.0), 1.0)
  expect tab.texts(css(".seat-panel h2")) == seat and tab.is_enabled("Undo")
}

test "the page stays still while a thing is held, so the thing stays under the finger" {
  tab = open_for(:finger, :tablet)
  scroll_to_bottom(tab)
  tower = pixel_of(tab, -1020.0, -1180.0)
  press_at(tab, :finger, tower)
  expect tab.value("Name") == "TV tower" and pixel_of(tab, -1020.0, -1180.0) == tower
}

test "two taps on the sand zoom in" {
  tab = open_for(:finger, :tablet)
  (sand, width) = (pixel_of(tab, 300.0, 200.0), tab.bounding_box(css("#plan .court rect")).width)
  for _ in 0..2 { stroke(tab, :finger, sand, 0.0) }
  wait(1s)
  expect tab.bounding_box(css("#plan .court rect")).width > 1.5 * width
}
