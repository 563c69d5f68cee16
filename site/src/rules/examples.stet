// Arenas to start from. Each has some faults left in, for the site manager to find.
import ./frame { Bearing, Offset }
import ./item { Board, Chair, Item, Name, Shape, Stand, Tower }
import ./plan { Plan, Site }

pub table Example | title: Str {
  centre_court    | "Harbour Beach centre court"
  qualifier       | "Dune Park qualifier"
  finals          | "Tour finals bowl"
  marina          | "Marina Quay open"
  empty           | "Empty sand"
}

pub fn Example.plan(self) -> Plan {
  var plan = Plan(@title)
  match self {
    :centre_court => build_centre_court(edit plan)
    :qualifier => build_qualifier(edit plan)
    :finals => build_finals(edit plan)
    :marina => build_marina(edit plan)
    :empty => {}
  }

  put(edit plan, "Referee's chair", (0, -550, 0), :chair(Chair {}))
  plan
}

// `place` is east, north and the bearing that the item faces.
fn put(edit plan: Plan, name: Name, place: (Offset, Offset, Bearing), shape: Shape) {
  (x, y, facing) = place
  _ = plan.add(Item { id: 1, name, x, y, facing, shape }) catch _ {
    panic("an example is too large")
  }
}

fn put_boards(edit plan: Plan) {
  put(edit plan, "Sunblock board", (0, 920, 180), :board(Board { width: 2000 }))
  put(edit plan, "Airline board", (0, -920, 0), :board(Board { width: 2000 }))
  put(edit plan, "Surf shop board", (-1320, 0, 90), :board(Board { width: 1200 }))
}

fn build_centre_court(edit plan: Plan) {
  plan.site = Site { length: 48, width: 44 }
  put(edit plan, "North stand", (0, 1100, 180), :stand(Stand {
    rows: 11,
    row_length: 44,
    rise: 46,
  }))

  put(edit plan, "South stand", (0, -1100, 0), :stand(Stand { rows: 8, row_length: 44, rise: 42 }))
  put(edit plan, "West stand", (-1500, 0, 90), :stand(Stand { rows: 9, row_length: 26, rise: 38 }))
  put(edit plan, "East stand", (1500, 0, 270), :stand(Stand { rows: 9, row_length: 26, base: 60 }))
  corner = Stand { rows: 6, row_length: 12, rise: 40 }
  put(edit plan, "Sunset corner", (-1450, 1000, 135), :stand(corner))
  put(edit plan, "Sunrise corner", (1450, 1000, 225), :stand(corner))
  put_boards(edit plan)
  put(edit plan, "Lemonade board", (1320, 0, 270), :board(Board { width: 1200, height: 140 }))
  put(edit plan, "TV tower", (-1020, -1180, 0), :tower(Tower { is_wrapped: true }))
  put(edit plan, "Scoreboard", (1500, -1050, 315), :board(Board {
    width: 500,
    height: 250,
    lift: 250,
  }))
}

fn build_qualifier(edit plan: Plan) {
  plan.site = Site { length: 42, width: 36 }
  plan.headwear = :sun_hats
  bleacher = Stand { rows: 5, row_length: 18, base: 20, rise: 25 }
  put(edit plan, "Dune stand", (-500, 1050, 180), :stand(bleacher))
  put(edit plan, "Kiosk stand", (500, 1050, 180), :stand(bleacher))
  put(edit plan, "Club stand", (-1450, 0, 90), :stand(Stand { ..bleacher, rise: 35 }))
  put(edit plan, "Bakery board", (500, 920, 180), :board(Board { width: 800 }))
  put(edit plan, "Lifeguard tower", (1500, -800, 300), :tower(Tower { height: 400 }))
}

fn build_finals(edit plan: Plan) {
  plan.site = Site { length: 68, width: 58 }
  side = Stand { rows: 18, row_length: 48, base: 120, rise: 48 }
  end = Stand { rows: 18, row_length: 32, base: 120, rise: 40 }
  corner = Stand { rows: 14, row_length: 14, base: 160, rise: 40 }
  put(edit plan, "North stand", (0, 1200, 180), :stand(side))
  put(edit plan, "South stand", (0, -1200, 0), :stand(side))
  put(edit plan, "West stand", (-1600, 0, 90), :stand(end))
  put(edit plan, "East stand", (1600, 0, 270), :stand(end))
  put(edit plan, "North-west corner", (-1480, 1080, 135), :stand(corner))
  put(edit plan, "North-east corner", (1480, 1080, 225), :stand(corner))
  put(edit plan, "South-west corner", (-1480, -1080, 45), :stand(corner))
  put(edit plan, "South-east corner", (1480, -1080, 315), :stand(corner))
  put_boards(edit plan)
  put(edit plan, "Main camera", (0, 1900, 180), :tower(Tower { width: 300, height: 900 }))
  put(edit plan, "Light mast", (1400, 850, 0), :tower(Tower {
    width: 60,
    height: 1500,
    is_wrapped: true,
  }))
}

// This one has gangways and barriers, and a way out for every seat.
fn build_marina(edit plan: Plan) {
  plan.requires_way_out = true
  side = Stand { rows: 9, row_length: 40, rise: 46, gangways: 2, barriers: :rails }
  end = Stand { rows: 7, row_length: 22, rise: 42, gangways: 1, barriers: :panels }
  put(edit plan, "Quay stand", (0, 1100, 180), :stand(side))
  put(edit plan, "Jetty stand", (0, -1100, 0), :stand(Stand { ..side, rows: 7 }))
  put(edit plan, "Lighthouse stand", (-1500, 0, 90), :stand(end))
  put(edit plan, "Boathouse stand", (1500, 0, 270), :stand(Stand { ..end, is_staggered: true }))
  put_boards(edit plan)
  put(edit plan, "Floodlight", (1450, 1050, 225), :tower(Tower { width: 100, height: 1200 }))
}
