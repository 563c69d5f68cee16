// Ways to make the plan move just as it's pressed, and what a tap and a drag must do in spite of
// them. tapping.tests runs those that scroll, and entries.tests those that finish an entry.
import json
import random
import test_tabs { BrowserTab, css }
import ./helpers { saved_plan }
import ./pointing { Hand, open_for, pixel_of, scroll_to_bottom, stroke }
import ./rules/examples { Example }
import ./rules/item { Item }
import ./rules/plan { Plan }
import ./rules/reference { sitters_of }

// The page may get too short for how far it's scrolled, and an entry that's finished may change the
// scale, bring a warning or move a stand.
pub table Upset  | chosen: Str   | field: Str        | typed: Str {
  scrolled_list  | ""            | ""                | ""
  scrolled_stand | "West stand"  | ""                | ""
  longer_site    | ""            | "West to east"    | "60"
  warning        | "Scoreboard"  | "East of centre"  | "9"
  moved_stand    | "South stand" | "North of centre" | "-13"
}

fn named(plan: Plan, name: Str) -> Item {
  plan.items.first_where(item => item.name == name) else panic("there's no such item")
}

// Starts from the first example, and gives the plan that there'll be once the entry is finished.
fn prepare(tab: BrowserTab, upset: Upset) -> Plan {
  var plan = Example.centre_court.plan()
  tab.store(:local, "plan", json.encode(plan))
  tab.press("escape")
  if upset.chosen != "" { tab.click("Edit {upset.chosen}") }
  if upset.field == "" { scroll_to_bottom(tab) } else { tab.type(upset.field, upset.typed) }
  match upset {
    :scrolled_list | :scrolled_stand => {}
    :longer_site => plan.site.length = 60
    :warning => plan.update(Item { ..named(plan, upset.chosen), x: 900 })
    :moved_stand => plan.update(Item { ..named(plan, upset.chosen), y: -1300 })
  }

  plan
}

pub fn open_to_upset(hand: Hand, upset: Upset) -> BrowserTab {
  open_for(hand, if upset.field == "" { :tablet } else { :desktop })
}

// A tap chooses what was there, and changes nothing else.
pub fn check_taps(hand: Hand, upset: Upset) {
  var rng = random.new(Int(upset) * 2 + Int(hand))
  tab = open_to_upset(hand, upset)
  start = Example.centre_court.plan()
  for name in ["South stand", "TV tower", ""] {
    entered = prepare(tab, upset)
    slip = F64(rng.between(-3, 3))
    if name == "" {
      stroke(tab, hand, pixel_of(tab, F64(rng.between(200, 700)), -750.0), slip)
      expect tab.is_visible("On the site")
    } else {
      item = named(start, name)

      // The first four seats of a row may be under the tower.
      sitter = rng.sample(sitters_of(item).filter(it => it.id.number > 4), 1).first()
      (x, y) = match sitter {
        some(it) => (it.eye().x, it.eye().y)
        none => (F64(item.x), F64(item.y))
      }

      stroke(tab, hand, pixel_of(tab, x, y), slip)
      expect tab.value("Name") == name and tab.is_focused(css("#item-{item.id}"))
      if sitter is some(it) {
        expect tab.texts(css(".seat-panel h2")) == ["{name}, row {it.id.row}, seat {it.id.number}"]
      }
    }

    expect saved_plan(tab) == entered
  }
}

// The thing goes just the way that the hand went.
pub fn check_drag(hand: Hand, upset: Upset) {
  tab = open_to_upset(hand, upset)
  var plan = prepare(tab, upset)
  from = pixel_of(tab, -1020.0, -1180.0)
  stroke(tab, hand, from, -30.0)
  tower = named(saved_plan(tab), "TV tower")
  pixel = 1600.0 / tab.bounding_box(css("#plan .court rect")).width
  expect (F64(tower.x) - (-1020.0 - 30.0 * pixel)).abs() <= 10.0
  plan.update(Item { ..named(plan, "TV tower"), x: tower.x })
  expect saved_plan(tab) == plan
}
