import ./item { Board }
import ./samples { placed, plan_with }

// The names that these have once a plan of them has been written and read.
fn names_read(names: [Text]) -> List<Text> {
  boards = List.filled_by(names.size, at => placed("<{at}>", 0, 0, :board(Board {})))
  var text = json.encode(plan_with([:net], boards))
  for at, name in names { text = text.replace(`"<` + "{at}" + `>"`, json.quote(name)) }

  plan = read_plan(text) else panic("the plan doesn't open")
  plan.items.map(item => item.name)
}

test names_read {
  []                            => []
  ["A", "a", "A "]              => ["A", "a", "A "]
  ["A", "A", "A"]               => ["A", "A 2", "A 3"]
  ["A", "A", "A 2", "A"]        => ["A", "A 3", "A 2", "A 4"]
  ["A 3", "A", "A", "A", "A 3"] => ["A 3", "A", "A 2", "A 4", "A 3 2"]
  ["A", "A", "A 2", "A 2"]      => ["A", "A 3", "A 2", "A 2 2"]
}

test "a name is shortened just enough for its number, and never in the middle of a letter" {
  names = names_read(List.filled(max_items, "x".repeat(120)))
  expect names[0] == "x".repeat(120) and names[8] == "x".repeat(118) + " 9"
  expect names[9] == "x".repeat(117) + " 10" and names[59] == "x".repeat(117) + " 60"
  expect names_read(List.filled(2, "x".repeat(118)))[1] == "x".repeat(118) + " 2"
  expect names_read(List.filled(2, "東".repeat(40)))[1] == "東".repeat(39) + " 2"
  expect names_read(List.filled(2, " ".repeat(119) + "x"))[1] == " ".repeat(119) + "2"
}

test "two long names that are shortened alike get different numbers" {
  stem = "x".repeat(118)
  expect names_read(["{stem}aa", "{stem}bb", "{stem}aa", "{stem}bb"])[2..]
    == ["{stem} 2", "{stem} 3"]
}

test "any plan reads back as it was written" (plan: Plan) {
  expect read_plan(json.encode(plan)) == plan
  expect read_plan(json.pretty(json.encode(plan))) == plan
}

// The page wrote this before names had to differ.
const twins = `{"name":"Week 1","site":{"length":48,"width":40},"headwear":"caps","points":["net"],"items":[{"id":4,"name":"Chair","x":0,"y":-550,"facing":0,"shape":{"chair":{"height":140}}},{"id":2,"name":"Chair","x":0,"y":550,"facing":180,"shape":{"chair":{"height":90}}}]}`

test "numbering a name changes nothing else, and excuses no other fault" {
  plan = read_plan(twins) else panic("the plan doesn't open")
  renamed = twins.replace(`"id":2,"name":"Chair"`, `"id":2,"name":"Chair 2"`)
  expect json.encode(plan)
    == renamed.replace(`"points"`, `"requires_way_out":false,"shows_only_movable":false,"points"`)
  expect read_plan(twins.replace(`"id":2`, `"id":4`)) is none
  expect read_plan(twins.replace(`"length":48`, `"length":101`)) is none
  expect read_plan(twins.replace(`["net"]`, "[]")) is none
}
