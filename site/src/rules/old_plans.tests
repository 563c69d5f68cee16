// Plans from before there were gangways and barriers keep the answer for every seat. The
// fingerprints were taken from the page as it was then, and must never be taken afresh.
import codec
import random
import sha256 { sha256 }
import ./arenas { draw_fitted_plan, draw_plan }
import ./examples { Example }
import ./plan { Plan }
import ./reading { read_plan }
import ./seat_list { seat_list }
import ./survey { Survey }

pub const old_harbour_file = `{"name":"Harbour Beach centre court","site":{"length":48,"width":44},"headwear":"bare","points":["north_west","north_east","south_west","south_east","west_half","east_half","net"],"items":[{"id":1,"name":"North stand","x":0,"y":1100,"facing":180,"shape":{"stand":{"rows":11,"row_length":44,"base":100,"rise":46,"tread":80,"is_staggered":false}}},{"id":2,"name":"South stand","x":0,"y":-1100,"facing":0,"shape":{"stand":{"rows":8,"row_length":44,"base":100,"rise":42,"tread":80,"is_staggered":false}}},{"id":3,"name":"West stand","x":-1500,"y":0,"facing":90,"shape":{"stand":{"rows":9,"row_length":26,"base":100,"rise":38,"tread":80,"is_staggered":false}}},{"id":4,"name":"East stand","x":1500,"y":0,"facing":270,"shape":{"stand":{"rows":9,"row_length":26,"base":60,"rise":40,"tread":80,"is_staggered":false}}},{"id":5,"name":"Sunset corner","x":-1450,"y":1000,"facing":135,"shape":{"stand":{"rows":6,"row_length":12,"base":100,"rise":40,"tread":80,"is_staggered":false}}},{"id":6,"name":"Sunrise corner","x":1450,"y":1000,"facing":225,"shape":{"stand":{"rows":6,"row_length":12,"base":100,"rise":40,"tread":80,"is_staggered":false}}},{"id":7,"name":"Sunblock board","x":0,"y":920,"facing":180,"shape":{"board":{"width":2000,"height":100,"lift":0}}},{"id":8,"name":"Airline board","x":0,"y":-920,"facing":0,"shape":{"board":{"width":2000,"height":100,"lift":0}}},{"id":9,"name":"Surf shop board","x":-1320,"y":0,"facing":90,"shape":{"board":{"width":1200,"height":100,"lift":0}}},{"id":10,"name":"Lemonade board","x":1320,"y":0,"facing":270,"shape":{"board":{"width":1200,"height":140,"lift":0}}},{"id":11,"name":"TV tower","x":-1020,"y":-1180,"facing":0,"shape":{"tower":{"width":200,"height":600,"is_wrapped":true}}},{"id":12,"name":"Scoreboard","x":1500,"y":-1050,"facing":315,"shape":{"board":{"width":500,"height":250,"lift":250}}},{"id":13,"name":"Referee's chair","x":0,"y":-550,"facing":0,"shape":{"chair":{"height":140}}}]}`

// A seat list has every seat's status and all of its reasons.
fn fingerprint(plans: [Plan]) -> Text {
  codec.hex(sha256(plans.map(plan => seat_list(plan, Survey(plan))).join("")))
}

test "an old file opens with the same answer for every seat" {
  plan = read_plan(old_harbour_file) else panic("the plan doesn't open")
  expect fingerprint([plan]) == "6aac64d4f78435c42870f9b44233732f3e352028acb4be7bb6107625679d9aad"
}

test "drawn arenas that have only the old settings keep the same answer for every seat" {
  var rng = random.new(14)
  expect fingerprint(List.filled_by(40, _ => draw_plan(edit rng, 20)))
    == "f157ae18a60ec09c08703437a0c5527a6c4c9221ed7102c8fde21fccd7eee449"
}

// These two were taken from the page as it was before it had "Only what I can move".
test "the examples and drawn arenas with gangways and barriers keep their seat lists" {
  set_time_limit(120s)
  var rng = random.new(17)
  expect fingerprint(Example.all.map(example => example.plan()))
    == "97916079f1bdc9e0caffe8bb0d323dbd417a85db5ab74f7ea230d8638472e108"
  expect fingerprint(List.filled_by(20, _ => draw_fitted_plan(edit rng, 20)))
    == "0daeb315bca233eb97f0c11c3a43770c9863d420e2dc02cfaa7e253e7617342e"
}
