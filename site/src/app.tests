import test_tabs { css, open_tab, wait }

with test_tabs

test "the page opens on a heap of sand" {
  tab = open_tab("/")
  wait(100ms)
  box = tab.bounding_box(css("#scene"))
  sand = tab.color_at(css("#scene"), box.width / 2.0, box.height / 2.0)
  expect sand.a == 255 and sand.r > sand.g > sand.b
  expect tab.color_at(css("#scene"), 30.0, 30.0).a == 0
}
