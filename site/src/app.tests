import test_tabs { css, open_tab, wait }

test "the square is drawn, with a white cloth on the table at C4" with test_tabs {
  tab = open_tab("/")
  wait(100ms)
  scale = tab.bounding_box(css("canvas")).width / 960.0
  cloth = tab.color_at(css("canvas"), 226.0 * scale, 530.0 * scale)
  expect (cloth.r, cloth.g, cloth.b) == (255, 255, 255)
}
