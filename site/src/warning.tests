// The warnings about what stands in the free zone, on the court or in a gangway.
import test_tabs { css }
import ./helpers { enter, figures, open_plan, small_plan, warnings }
import ./pointing { point_on_site }
import ./rules/item { Chair, Item, Stand, Tower, max_items }
import ./rules/samples { main_stand, mast, on_north_side, placed, usual_plan }

with test_tabs

test "a tower on the court or in the free zone is named, and the chair isn't" {
  tab = open_plan(usual_plan([
    on_north_side("North", 1100, :stand(Stand { rows: 4, row_length: 20, base: 100, rise: 46 })),
    placed("Chair", 0, -550, :chair(Chair {})),
    placed("Camera", 0, 0, :tower(Tower { width: 200, height: 600 })),
  ]))
  warning = "Camera reaches into the players' free zone or the court."
  expect warnings(tab) == [warning] and figures(tab) == [80, 0, 0, 80]
  tab.click("Edit Camera")
  enter(tab, "North of centre", "-9.99")
  expect warnings(tab) == [warning] and figures(tab) == [80, 0, 0, 80]
  enter(tab, "North of centre", "-10")
  expect warnings(tab).is_empty() and figures(tab) == [80, 0, 0, 80]
}

test "the warning names each thing, and follows a drag without moving the plan" {
  tab = open_plan(small_plan())
  expect warnings(tab) == ["Board reaches into the players' free zone or the court."]
  court = tab.bounding_box(css("#plan .court rect"))
  point_on_site(tab, 350, -1100)
  tab.pointer_down()
  point_on_site(tab, -500, -950)
  expect warnings(tab) == ["South and Board reach into the players' free zone or the court."]
  tab.pointer_up()
  tab.click("Undo")
  point_on_site(tab, 500, -900)
  tab.pointer_down()
  point_on_site(tab, -500, -1500)
  expect warnings(tab).is_empty() and tab.bounding_box(css("#plan .court rect")) == court
  tab.pointer_up()
  unwarned = tab.bounding_box(css("#plan .court rect"))
  point_on_site(tab, -500, -1500)
  tab.pointer_down()
  point_on_site(tab, -500, 0)
  expect warnings(tab).size == 1 and tab.bounding_box(css("#plan .court rect")) == unwarned
}

test "a warning about a whole plan of long names fits a phone, and covers none of the plan" {
  names = List.filled_by(max_items, at => "{"W".repeat(117)} {at}")
  tab = open_plan(usual_plan(names.map(name => placed(name, 0, 0, :tower(Tower {})))))
  tab.resize(390, 800)
  expect names.all(name => warnings(tab)[0].contains(name))
  warning = tab.bounding_box(css(".totals .alert"))
  expect warning.height < 100.0 and not tab.overflows_horizontally(css(".totals .alert"))
  expect warning.y + warning.height <= tab.bounding_box(css(".drawing")).y
}

test "a shut gangway is marked and named with all that shuts it, beside the other warning" {
  tab = open_plan(usual_plan([
    main_stand(Stand { rows: 4, row_length: 20, rise: 46, gangways: 2 }),
    mast(-285, 1380),
    placed("Chair", -310, 1150, :chair(Chair {})),
    Item { ..mast(0, 0), name: "Camera" },
  ]))
  expect warnings(tab) == [
    "Camera reaches into the players' free zone or the court.",
    "Gangway 2 of Main is shut by Mast and Chair.",
  ]
  expect tab.count(css(".gangway")) == 2 and tab.count(css(".no-entry")) == 1
  expect tab.attribute(css(".gangway.shut"), "x") == "250"
}

test "the warning of a shut gangway follows a drag without moving the plan" {
  tab = open_plan(usual_plan([main_stand(Stand { rise: 46, gangways: 1 }), mast(0, 1300)]))
  expect warnings(tab) == ["Gangway 1 of Main is shut by Mast."]
  court = tab.bounding_box(css("#plan .court rect"))
  point_on_site(tab, 0, 1300)
  tab.pointer_down()
  point_on_site(tab, 1000, 1300)
  expect warnings(tab).is_empty() and tab.count(css(".gangway.shut")) == 0
  expect tab.bounding_box(css("#plan .court rect")) == court
}
