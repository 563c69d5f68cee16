import test_tabs { css, open_tab }

test "the first screen has an arena, with every seat counted and drawn once" with test_tabs {
  tab = open_tab("/")
  figures = tab.texts(css(".totals .figure")).map(text => text.replace(",", "").to_int() else -1)

  // The stands are 11 × 44, 8 × 44, two of 9 × 26 and two of 6 × 12.
  expect figures[3] == 1448 and figures[..3].sum() == 1448
  for at, status in ["clear", "restricted", "unusable"] {
    var drawn = 0
    for name in [
      "North stand", "South stand", "West stand", "East stand", "Sunset corner", "Sunrise corner",
    ] {
      path = tab.attribute(css("[aria-label='{name}'] .seats[data-status={status}]"), "d") else ""
      drawn += path.bytes.count(byte => byte == 'M')
    }

    expect drawn == figures[at]
  }
}
