fn settings_of(item: Item) -> List<(Setting, Int)> {
  sizes_of(item.shape) + barrier_sizes_of(item.shape) + position_of(item)
}

fn has_too_many_gangways(settings: [(Setting, Int)]) -> Bool {
  values = Map.of(settings, pair => pair)
  values.get(:gangways) is some(gangways)
    and values.get(:row_length) is some(seats)
    and seats / 2 < gangways
}

test "each setting takes its whole range, if the gangways allow, and changes nothing else" (
  item: Item,
) {
  before = settings_of(item)
  for (setting, now) in before {
    expect setting.least <= now <= setting.most
    for value in [setting.least, setting.most] {
      expected = before.map(pair => if pair.0 == setting { (setting, value) } else { pair })
      if has_too_many_gangways(expected) {
        expect with_setting(item, setting, value) fails Refusal.too_many_gangways
      } else {
        expect settings_of(with_setting(item, setting, value)) == expected
      }
    }
  }
}

test "metres are read to the nearest centimetre, and only within the range" {
  range = Setting.base.range()
  expect range.read(1.15) == 115 and range.read(6.004) == 600
  expect range.read(6.01) is none and range.read(-0.01) is none and range.read(1e300) is none
}
