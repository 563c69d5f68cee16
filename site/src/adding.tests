// Where a new thing goes.
import test_tabs { BrowserTab, open_tab }
import ./helpers { enter, figures, places, start_from, warnings }

with test_tabs

fn open_example(title: Str) -> BrowserTab {
  tab = open_tab("/")
  tab.resize(1440, 900)
  start_from(tab, title)
  tab
}

test "on empty sand, new things take the usual places round the court, and then the nearest others" {
  set_time_limit(120s)
  tab = open_example("Empty sand")
  for _ in 0..10 { tab.click("Add a stand") }
  expect places(tab, "Stand")[4..] == [
    (-850, 1100, 180), (850, 1100, 180), (-850, -1100, 0), (850, -1100, 0), (-1600, -800, 90),
    (-1600, 800, 90),
  ]
  expect figures(tab) == [800, 480, 0, 1280]

  start_from(tab, "Empty sand")
  tab.click("Add a board")
  tab.click("Add a chair")
  for _ in 0..6 { tab.click("Add a tower") }
  expect places(tab, "Board") == [(0, 920, 180)] and places(tab, "Chair") == [(0, 550, 180)]
  expect places(tab, "Tower") == [
    (1450, 1050, 225), (-1450, 1050, 135), (1450, -1050, 315), (-1450, -1050, 45), (0, -1200, 0),
    (0, 1200, 180),
  ]
}

test "a fourth new stand in Dune Park qualifier goes on the empty sand at the east end" {
  tab = open_example("Dune Park qualifier")
  for _ in 0..4 { tab.click("Add a stand") }
  expect places(tab, "Stand") == [(0, -1100, 0), (-850, -1100, 0), (850, -1100, 0), (1300, 0, 270)]
  expect figures(tab)[2] == 0 and warnings(tab).is_empty()
  enter(tab, "East of centre", "14")
  expect figures(tab) == [116, 666, 0, 782]
}

fn add_stand_to_sand(length: Int, width: Int) -> BrowserTab {
  tab = open_example("Empty sand")
  enter(tab, "West to east", "{length}")
  enter(tab, "North to south", "{width}")
  tab.click("Add a stand")
  tab
}

test "on a small site, a new stand goes nearer to the court, so that it's wholly on the sand" {
  tab = add_stand_to_sand(42, 34)
  expect places(tab, "Stand") == [(0, -900, 0)]
    and figures(tab)[2] == 0
    and warnings(tab).is_empty()
}

test "on a site with no room, a new stand is still added" {
  tab = add_stand_to_sand(30, 30)
  expect places(tab, "Stand") == [(0, 1100, 180)] and figures(tab) == [70, 10, 48, 128]
}
