import test_tabs { css, open_tab }
import ./hillside { Point, spot_of }

// Counts the outline's sides that are crossed on the way to the right of the picture.
fn is_inside(point: Point, outline: [Point]) -> Bool {
  var crossed = 0
  for i, from in outline {
    to = outline[(i + 1) % outline.size]
    if (from.y > point.y) == (to.y > point.y) { continue }
    if from.x + (point.y - from.y) / (to.y - from.y) * (to.x - from.x) > point.x { crossed += 1 }
  }

  crossed % 2 == 1
}

test "every vine, from its trunk to its crown, stands on the ground of the zone that it's judged in" {
  outlines = [0, 1, 2].map(inset => ring(inset).map(spot => spot.point()))
  for vine in block.all_vines() {
    trunk = spot_of(vine).point()
    for point in [trunk, Point { ..trunk, y: trunk.y - 24.0 }] {
      topmost = outlines.find_last_where(outline => is_inside(point, outline))
      expect topmost.map(inset => Factor.edge.zones()[inset]) == zones.edge_of(vine)
    }
  }
}

test "the map has a key to its three zones, and numbers that a phone can read" with test_tabs {
  set_time_limit(120s)
  tab = open_tab("/")
  tab.resize(each(375, 1280), 800)
  expect tab.texts(css(".key text")) == ["Edge", "One vine in", "Interior"]
  for zone in ["outer", "second", "inner"] { expect tab.count(css(".ground.{zone}")) == 2 }
  expect tab.texts(css(".vine-number")) == List.filled_by(12, i => "{i + 1}")

  for i, number in tab.bounding_boxes(css(".vine-number")) {
    vine = tab.bounding_box("Row 1, vine {i + 1}")
    expect number.height >= 10.0
      and vine.x < number.x
      and number.x + number.width < vine.x + vine.width
  }
}
