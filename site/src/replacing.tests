// The browser keeps the plans that New and Open replace.
import json
import random { Rng }
import test_tabs { BrowserTab, css, open_tab }
import ./helpers { enter, figures, open_file, open_plan, saved_plan, small_plan, start_from }
import ./pointing { open_for }
import ./rules/examples { Example }
import ./rules/placing { new_item }
import ./rules/plan { Plan }

with test_tabs

// The name and the number of seats of each earlier plan.
fn earlier(tab: BrowserTab, part: Str = "span") -> List<Text> {
  tab.click("New")
  texts = tab.texts(css("[aria-label='Earlier plans'] [role=menuitem] {part}"))
  tab.press("escape")
  texts
}

fn stored_plans(tab: BrowserTab) -> List<Plan> {
  json.try_decode<List<Plan>>(tab.stored(:local, "earlier-plans") else "[]")
    else panic("the list is damaged")
}

fn choose(tab: BrowserTab, name: Str) {
  tab.click("New")
  tab.click(css("[aria-label='Earlier plans'] span", text: name))
}

fn week(number: Int) -> Plan {
  var plan = small_plan()
  plan.name = "W{number}"
  plan
}

fn open_week(tab: BrowserTab, number: Int) {
  open_file(tab, "w{number}.json", json.encode(week(number)))
}

test "a plan that New replaced is still there after a reload" {
  tab = open_tab("/")
  enter(tab, "Plan name", "Week 1")
  start_from(tab, "Empty sand")
  tab.reload()
  expect earlier(tab) == ["Week 1"] and earlier(tab, part: "small") == ["1,448 seats"]
  tab.click("New")
  expect tab.is_visible("Earlier plans")
  tab.press("escape")
  choose(tab, "Week 1")
  expect figures(tab) == [969, 463, 16, 1448]
  tab.click("New")
  expect tab.is_visible("Empty sand") and not tab.is_visible("Earlier plans")
}

test "the last ten are kept, newest first, and choosing one makes room for the plan on screen" {
  set_time_limit(120s)
  tab = open_tab("/")
  for number in 1..=12 { open_week(tab, number) }
  tab.reload()
  expect tab.value("Plan name") == "W12"
  expect earlier(tab) == List.filled_by(10, at => "W{11 - at}")
  choose(tab, "W2")
  expect saved_plan(tab) == week(2) and earlier(tab) == List.filled_by(10, at => "W{12 - at}")
  choose(tab, "W12")
  expect earlier(tab) == ["W2"] + List.filled_by(9, at => "W{11 - at}")
}

test "a plan that's listed already moves to the top, but a changed one is listed beside it" {
  tab = open_plan(week(1))
  for number in [2, 1, 3] { open_week(tab, number) }
  expect earlier(tab) == ["W1", "W2"]
  open_week(tab, 2)
  tab.click("Add a stand")
  start_from(tab, "Empty sand")
  expect earlier(tab) == ["W2", "W3", "W1", "W2"]
  expect earlier(tab, part: "small") == ["134 seats", "6 seats", "6 seats", "6 seats"]
}

test "a plan that the browser can't keep stays on screen" {
  tab = open_plan(week(1))
  open_week(tab, 2)
  tab.set_storage_full(true)
  match each(0, 1, 2) {
    0 => start_from(tab, "Empty sand")
    1 => open_week(tab, 3)
    else => choose(tab, "W1")
  }

  expect tab.is_visible(
    "W2 is still open, because the browser's storage is full or turned off, and it would be lost."
  )
  expect tab.value("Plan name") == "W2" and earlier(tab) == ["W1"]
  tab.reload()
  expect tab.value("Plan name") == "W2" and earlier(tab) == ["W1"]
}

test "an unchanged example can be replaced though the browser can store nothing" {
  tab = open_tab("/")
  tab.set_storage_full(true)
  open_week(tab, 1)
  expect tab.value("Plan name") == "W1"
}

test "undoing the choice of an earlier plan puts it back on the list" {
  tab = open_plan(week(1))
  open_week(tab, 2)
  choose(tab, "W1")
  tab.click("Undo")
  tab.reload()
  expect saved_plan(tab) == week(2) and earlier(tab) == ["W1", "W2"]
}

fn open_two_weeks() -> BrowserTab {
  tab = open_for(:mouse, :desktop)
  for number in 1..=2 { open_week(tab, number) }
  tab
}

test "with room on the list, Undo and Redo of a choice leave both plans listed" {
  tab = open_two_weeks()
  choose(tab, "W1")
  expect earlier(tab) == ["W2"]
  tab.click("Undo")
  expect tab.value("Plan name") == "W2" and earlier(tab) == ["W1", "W2"]
  tab.click("Redo")
  expect tab.value("Plan name") == "W1" and earlier(tab) == ["W1", "W2"]
  tab.reload()
  expect tab.value("Plan name") == "W1" and earlier(tab) == ["W1", "W2"]
}

test "Undo and Redo don't list a plan that only came from a file" {
  tab = open_two_weeks()
  tab.click("Undo")
  expect tab.value("Plan name") == "W1" and earlier(tab) == ["W1"]
  tab.click("Redo")
  expect tab.value("Plan name") == "W2" and earlier(tab) == ["W1"]
}

test "undoing a change to a chosen plan lists nothing, and undoing the choice lists it as it was" {
  tab = open_two_weeks()
  choose(tab, "W1")
  tab.click("Add a stand")
  tab.click("Undo")
  expect saved_plan(tab) == week(1) and earlier(tab) == ["W2"]
  tab.click("Undo")
  expect saved_plan(tab) == week(2) and earlier(tab) == ["W1", "W2"]
  expect stored_plans(tab) == [week(1), week(2)]
}

test "a change that couldn't be saved at the time is in the plan that's kept" {
  tab = open_plan(week(1))
  tab.set_storage_full(true)
  enter(tab, "Plan name", "Unsaved")
  start_from(tab, "Empty sand")
  expect tab.value("Plan name") == "Unsaved"
  tab.set_storage_full(false)
  start_from(tab, "Empty sand")
  for _ in 0..2 { tab.click("Undo") }
  tab.reload()
  expect saved_plan(tab) == week(1) and earlier(tab) == ["Unsaved"]
}

test "a tab that missed another's work keeps that work" {
  tab = open_plan(week(1))
  tab.store(:local, "earlier-plans", json.encode([week(1)]), is_heard: false)
  tab.store(:local, "plan", json.encode(week(2)), is_heard: false)
  start_from(tab, "Empty sand")
  expect earlier(tab) == ["W2", "W1"]
}

test "an earlier plan that's chosen isn't lost if the browser can't save it" {
  tab = open_plan(week(1))
  start_from(tab, "Empty sand")
  tab.set_storage_full(true)
  choose(tab, "W1")
  expect tab.value("Plan name") == "W1"
  tab.reload()
  expect tab.value("Plan name") == "Empty sand" and earlier(tab) == ["W1"]
}

fn weeks(numbers: [Int]) -> List<Text> { numbers.map(number => "W{number}").sorted() }

test "with the list full, Undo and Redo of a choice take off it only the plan that they show" {
  set_time_limit(120s)
  tab = open_tab("/")
  for number in 1..=11 { open_week(tab, number) }
  choose(tab, "W5")
  tab.click("Undo")
  is_redone = each(false, true)
  if is_redone { tab.click("Redo") }
  (shown, listed) = if is_redone {
    ("W5", weeks([1, 2, 3, 4, 6, 7, 8, 9, 10, 11]))
  } else {
    ("W11", weeks([1, 2, 3, 4, 5, 6, 7, 8, 9, 10]))
  }

  expect tab.value("Plan name") == shown and earlier(tab).sorted() == listed
  tab.reload()
  expect tab.value("Plan name") == shown and earlier(tab).sorted() == listed
}

// Chromium gives a site 5 Mi characters, for its keys and their values together. Stet may use up to
// 110 of those, under a key that tests don't see.
const quota = 5 * 1024 * 1024 - 110

// Fills the storage under another key, until about so many characters are left.
fn leave_room(tab: BrowserTab, room: Int) {
  keys = tab.stored_keys(:local).filter(key => key != "other")
  used = keys.sum(key => key.size + (tab.stored(:local, key) else "").size)
  tab.store(:local, "other", "x".repeat(quota - used - "other".size - room))
}

const storage_refusal =
  "is still open, because the browser's storage is full or turned off, and it would be lost."

test "with changes that there's no room to save, choosing an earlier plan doesn't lose it" {
  set_time_limit(120s)
  tab = open_tab("/")
  enter(tab, "Plan name", "Week 1")
  start_from(tab, "Empty sand")
  enter(tab, "Plan name", "Week 2")
  tab.reload()
  leave_room(tab, 300)
  for _ in 0..3 { tab.click("Add a stand") }
  choose(tab, "Week 1")
  (is_refused, shown) = (tab.is_visible("Week 2 {storage_refusal}"), tab.value("Plan name"))
  seats = figures(tab)[3]
  tab.reload()
  expect tab.value("Plan name") == "Week 2" and earlier(tab) == ["Week 1"]
  expect earlier(tab, part: "small") == ["1,448 seats"]
  expect is_refused and shown == "Week 2" and seats == 3 * 128
}

test "with no room to list a chosen plan again, Undo leaves it on screen and says why" {
  tab = open_plan(week(1))
  open_week(tab, 2)
  tab.reload()
  leave_room(tab, 100)
  choose(tab, "W1")
  tab.click("Undo")
  expect tab.value("Plan name") == "W1" and tab.is_visible("W1 {storage_refusal}")
  expect saved_plan(tab) == week(1) and earlier(tab) == ["W2"] and tab.is_disabled("Redo")
  leave_room(tab, 10_000)
  tab.click("Undo")
  expect saved_plan(tab) == week(2) and earlier(tab) == ["W1", "W2"]
}

// The plan that's chosen is edited and then listed, which takes the place that the choice freed.
test "Undo is refused if the list has no place for the chosen plan" {
  tab = open_plan(Example.empty.plan())
  tab.store(:local, "earlier-plans", json.encode(List.filled_by(10, at => week(at + 1))))
  choose(tab, "W5")
  enter(tab, "Plan name", "Next week")
  start_from(tab, "Empty sand")
  for _ in 0..3 { tab.click("Undo") }
  expect tab.is_visible(
    "W5 is still open, because the list of earlier plans is full, and it would be lost."
  )
  expect saved_plan(tab) == week(5)
  expect earlier(tab).sorted() == ["Next week"] + weeks([1, 2, 3, 4, 6, 7, 8, 9, 10])
}

test "a plan that Undo took off a full list is listed again when its own opening is undone" {
  tab = open_plan(week(10))
  tab.store(:local, "earlier-plans", json.encode(List.filled_by(9, at => week(at + 1))))
  open_week(tab, 11)
  choose(tab, "W5")
  for _ in 0..2 { tab.click("Undo") }
  expect saved_plan(tab) == week(10)
  expect earlier(tab).sorted() == weeks([1, 2, 3, 4, 5, 6, 7, 8, 9, 11])
}

test "Undo in a tab that missed another's choice doesn't write over the chosen plan" {
  tab = open_plan(week(1))
  tab.click("Add a stand")
  tab.store(:local, "plan", json.encode(week(2)), is_heard: false)
  tab.click("Undo")
  expect saved_plan(tab) == week(2) and tab.value("Plan name") == "W2"
}

// Written afresh, with the fields that have been added since, the old plan wouldn't fit.
test "a choice that's refused leaves an old plan listed just as it was stored" {
  tab = open_plan(week(2))
  plan = Example.centre_court.plan()
  old_list = json.encode([plan])
    .replace(`"requires_way_out":false,"shows_only_movable":false,`, "")
    .replace(`,"gangways":0,"barriers":"absent","front_barrier":80`, "")
  expect old_list.size < json.encode([plan]).size - 300
  tab.store(:local, "earlier-plans", old_list)
  tab.reload()
  leave_room(tab, 0)
  choose(tab, plan.name)
  expect tab.is_visible("W2 {storage_refusal}") and saved_plan(tab) == week(2)
  expect tab.stored(:local, "earlier-plans") == old_list and earlier(tab) == [plan.name]
}

// This goes by position, since two versions of a plan may be listed under one name.
fn choose_at(tab: BrowserTab, at: Int) {
  tab.click("New")
  tab.click(css("[aria-label='Earlier plans'] > :nth-child({at + 2})"))
}

// What a drawn walk may do next. `squeeze` leaves the storage less than so much room.
type Step =
  | open
  | example
  | choose
  | undo
  | redo
  | reload
  | add_stand
  | replace_with_no_storage
  | squeeze(room: Int)

// Draws one of these steps, takes it, and says which it was.
fn take_step(tab: BrowserTab, steps: [Step], edit rng: Rng) -> Step {
  (step, listed) = (steps[rng.below(steps.size)], stored_plans(tab).size)
  match step {
    :open => open_week(tab, rng.between(1, 4))
    :example => start_from(tab, "Empty sand")
    :choose => if listed > 0 { choose_at(tab, rng.below(listed)) }
    :undo => tab.press("ctrl+z")
    :redo => tab.press("ctrl+shift+z")
    :reload => tab.reload()
    :add_stand => if tab.value("Plan name") != "Empty sand" { tab.click("Add a stand") }
    :replace_with_no_storage => {
      tab.set_storage_full(true)
      if listed > 0 { choose_at(tab, 0) } else { start_from(tab, "Empty sand") }
      tab.set_storage_full(false)
    }
    :squeeze(room) => leave_room(tab, rng.below(room))
  }

  step
}

// Four weeks never fill the list, so none may ever go. Two tabs take turns at random.
test "whatever is done next, a plan that was once replaced is still in the browser" {
  set_time_limit(240s)
  var rng = random.new(each(0..4)), replaced = Set<Text>()
  steps: List<Step> = [:open, :example, :choose, :undo, :redo, :reload, :replace_with_no_storage]
  tabs = [open_plan(week(1)), open_tab("/")]
  var tab = tabs[0]
  for _ in 0..30 {
    if rng.chance(0.2) { tab = tabs[rng.below(2)] }
    before = tab.value("Plan name")
    step = take_step(tab, steps, edit rng)
    is_replaced = step is :open | :example | :choose and tab.value("Plan name") != before
    if is_replaced and before != "Empty sand" { replaced.add(before) }
    kept = (stored_plans(tab) + [saved_plan(tab)]).map(plan => plan.name)
    for name in replaced { expect kept.has(name) }
  }
}

// Weeks differ in size, so that putting one in place of another may need more room or less.
fn sized_week(number: Int) -> Plan {
  var plan = week(number)
  for _ in 0..number * 3 % 5 {
    _ = plan.add(new_item(:tower, plan)) catch _ { panic("the plan is full") }
  }

  plan
}

test "however full the list and the storage are, a choice, Undo and Redo lose no stored plan" {
  set_time_limit(240s)
  (count, room) = (each(10, 9, 3), each(100_000, 300))
  var rng = random.new(count + room)
  steps: List<Step> = [
    :choose,
    :choose,
    :choose,
    :undo,
    :undo,
    :undo,
    :undo,
    :redo,
    :redo,
    :add_stand,
    :example,
    :squeeze(3 * room),
  ]
  tab = open_plan(sized_week(0))
  tab.store(:local, "earlier-plans", json.encode(List.filled_by(count, at => sized_week(at + 1))))
  leave_room(tab, room)
  for _ in 0..30 {
    (listed, saved) = (stored_plans(tab), saved_plan(tab))
    if take_step(tab, steps, edit rng) is not :choose | :undo | :redo { continue }

    // The saved plan may give way to another version of itself, but a listed one has to stay whole.
    stored = stored_plans(tab) + [saved_plan(tab)]
    expect listed.filter(plan => not stored.has(plan)).map(plan => plan.name) == []
    expect saved.name == "Empty sand" or stored.any(plan => plan.name == saved.name)
    expect stored_plans(tab).size <= 10
  }
}
