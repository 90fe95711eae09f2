import test_tabs { css, open_tab, wait }
import ./picture/paint

test "the tap is drawn where the field has it" with test_tabs {
  tab = open_tab("/")
  wait(100ms)
  scale = tab.bounding_box(css("#field")).width / paint.width
  spot = (paint.at(Festival(1).field.paving.center()) + paint.margin) * scale
  water = tab.color_at(css("#field"), spot.x, spot.y + 3.0 * scale)
  expect (water.r, water.g, water.b) == (0x55, 0xb1, 0xdd)
}
