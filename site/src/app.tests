import test_tabs { css, open_tab, wait }

test "the carpet is woven from the bottom up" with test_tabs {
  tab = open_tab("/")
  box = tab.bounding_box(css("#knots"))
  wait(1s)
  expect tab.color_at(css("#knots"), box.width * 0.6, box.height * 0.9).a == 255
  expect tab.color_at(css("#knots"), box.width * 0.6, box.height * 0.1).a == 0
  wait(3s)
  expect tab.color_at(css("#knots"), box.width * 0.6, box.height * 0.1).a == 255
}
