// How the bars and the table share a window.
import shading { Vec2, vec2 }
import test_tabs { BoundingBox, BrowserTab, TestColor, css, wait }
import ./bench { Bench, Node }
import ./helpers { Fit, fit_of, look, open_table, status, yarn_of }

with test_tabs

const first_ring = vec2(660, 400)
const lower_left_spool = vec2(700, 730)

fn resize(tab: BrowserTab, width: Int, height: Int) -> Fit {
  tab.resize(width, height)
  wait(100ms)
  fit_of(tab)
}

fn Fit.color_at(self, tab: BrowserTab, at: Vec2) -> TestColor {
  (x, y) = @pixel_of(at)
  tab.color_at(css("canvas"), x, y)
}

fn Fit.drag(self, tab: BrowserTab, places: [Vec2]) {
  for k, at in places {
    (x, y) = @pixel_of(at)
    tab.point_at(css("canvas"), x, y)
    if k == 0 { tab.pointer_down() }
  }

  tab.pointer_up()
  wait(100ms)
}

fn Fit.box_of(self, node: Node) -> BoundingBox {
  (x, y) = @pixel_of(node.at - node.kind.radius)
  side = F64(node.kind.radius * 2 * @scale)
  BoundingBox { x, y, width: side, height: side }
}

fn Fit.has_clear_counts(self, tab: BrowserTab) -> Bool {
  counts = tab.bounding_box(css(".whereabouts"))
  Bench.starter().nodes.all((_, node) => not @box_of(node).overlaps(counts))
}

// Whether there's wood or brass within a pixel or two above or below a place.
fn Fit.is_lit(self, tab: BrowserTab, at: Vec2) -> Bool {
  [0, -1, 1].any(down => @color_at(tab, at + vec2(0, F32(down) / @scale)).r > 105)
}

test "on a phone, the whole table is between the bars, and stays put when the message grows" {
  set_time_limit(10m)
  (width, height) = each((844, 390), (667, 375), (360, 640))
  tab = open_table()
  fit = resize(tab, width, height)
  look(tab)
  expect fit.has_clear_counts(tab)

  // The old sweater's shoulder and hem, the chart's moon, and the bottom of each glass's rim.
  expect yarn_of(fit.color_at(tab, vec2(285, 84))) == :moss
  expect yarn_of(fit.color_at(tab, vec2(285, 500))) == :indigo
  expect [vec2(1552, 135), vec2(290, 875), vec2(1552, 935)].all(at => fit.is_lit(tab, at))
  spools = Bench.starter().nodes.values().filter(node => node.kind == :spool)
  expect spools.all(spool => [-47, 47].all(down => fit.is_lit(tab, spool.at + vec2(0, F32(down)))))

  ring = List.filled_by(9, k => first_ring + vec2(-12, F32(k) * 6 - 24))
  seen = ring.map(at => fit.color_at(tab, at))
  tab.type("New design", "sunrise")
  look(tab)
  expect status(tab).starts_with("This pattern is short of 5,469 cream, 1,965 madder and 254 sky")
  expect fit_of(tab) == fit and ring.map(at => fit.color_at(tab, at)) == seen

  tab.click("Snip")
  fit.drag(tab, [lower_left_spool])
  look(tab)
  expect not fit.is_lit(tab, lower_left_spool + vec2(-47, 0))
  expect fit.is_lit(tab, vec2(1080 - 47, 730))
}
