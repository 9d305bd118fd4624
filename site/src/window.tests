// How the bars and the table share a window.
import shading { Vec2, vec2 }
import test_tabs { BoundingBox, BrowserTab, TestColor, becomes_true, css, wait }
import ./bench { Bench, Node }
import ./testing/places { first_ring, high_moon, lower_left_spool }
import ./testing/tabs {
  Fit, drag, fit_of, look, open_hands_free, open_table, status, unravel_to_first_stall, yarn_of,
}

with test_tabs

fn resize(tab: BrowserTab, width: Int, height: Int) -> Fit {
  tab.resize(width, height)
  wait(100ms)
  fit_of(tab)
}

fn Fit.box_of(self, node: Node) -> BoundingBox {
  (x, y) = @pixel_of(node.at - node.kind.radius)
  side = F64(node.kind.radius * 2 * @scale)
  BoundingBox { x, y, width: side, height: side }
}

fn Fit.has_clear_counts(self, tab: BrowserTab) -> Bool {
  counts = tab.bounding_box(css(".whereabouts"))
  Bench.starter().nodes.all((_, node) => not @box_of(node).overlaps(counts))
}

// Whether there's wood or brass within a pixel or two above or below a place.
fn Fit.is_lit(self, tab: BrowserTab, at: Vec2) -> Bool {
  [0, -1, 1].any(down => @color_at(tab, at + vec2(0, F32(down) / @scale)).r > 105)
}

test "the controls fit a laptop, a tablet and a phone" {
  set_time_limit(10m)
  tab = open_table()
  for (width, height) in [(1280, 720), (1024, 768), (768, 1024), (390, 800)] {
    tab.resize(width, height)
    for box in tab.bounding_boxes(css("header button, footer button, select")) {
      expect 0.0 <= box.x and box.x + box.width <= F64(width) and box.y + box.height <= F64(height)
    }
  }
}

test "on a phone, the whole table is between the bars, and stays put when the message grows" {
  set_time_limit(10m)
  (width, height) = each((844, 390), (667, 375), (360, 640))
  tab = open_table()
  fit = resize(tab, width, height)
  look(tab)
  expect fit.has_clear_counts(tab)

  // The old sweater's shoulder and hem, the chart's moon, and the bottom of each glass's rim.
  expect yarn_of(fit.color_at(tab, vec2(285, 84))) == :moss
  expect yarn_of(fit.color_at(tab, vec2(285, 500))) == :indigo
  expect [high_moon, vec2(290, 875), vec2(1552, 935)].all(at => fit.is_lit(tab, at))
  spools = Bench.starter().nodes.values().filter(node => node.kind == :spool)
  expect spools.all(spool => [-47, 47].all(down => fit.is_lit(tab, spool.at + vec2(0, F32(down)))))

  ring = List.filled_by(9, k => first_ring + vec2(-12, F32(k) * 6 - 24))
  seen = ring.map(at => fit.color_at(tab, at))
  tab.type("New design", "sunrise")
  look(tab)
  expect status(tab).starts_with("This pattern is short of 5,469 cream, 1,965 madder and 254 sky")
  expect fit_of(tab) == fit and ring.map(at => fit.color_at(tab, at)) == seen

  tab.click("Snip")
  drag(tab, [lower_left_spool])
  look(tab)
  expect not fit.is_lit(tab, lower_left_spool + vec2(-47, 0))
  expect fit.is_lit(tab, vec2(1080 - 47, 730))
}

// ## Any window

// These are on each side of the style sheet's thresholds, and of where the bottom bar wraps.
const widths = [
  360, 400, 401, 600, 601, 640, 720, 721, 799, 800, 1000, 1080, 1081, 1220, 1221, 1440,
]

const heights = [360, 560, 561, 640]

fn is_inside(inner: BoundingBox, outer: BoundingBox) -> Bool {
  outer.x <= inner.x
    and inner.x + inner.width <= outer.x + outer.width
    and outer.y <= inner.y
    and inner.y + inner.height <= outer.y + outer.height
}

// Checks the page as it is now in each window, and returns where the table was in them.
fn try_each_window(tab: BrowserTab) -> List<Fit> {
  var fits = List<Fit>()
  for width in widths {
    for height in heights {
      if width < 640 and height < 640 { continue }
      fit = resize(tab, width, height)
      fits.push(fit)
      expect fit.scale * 960 >= 180 and fit.has_clear_counts(tab)

      // Nothing is off the screen, or under something else.
      window = BoundingBox { x: 0.0, y: 0.0, width: F64(width), height: F64(height) }
      boxes = tab.bounding_boxes(css("main button, select, label, .notice p, .whereabouts"))
      for k, box in boxes {
        expect is_inside(box, window) and boxes[..k].all(other => not other.overlaps(box))
      }

      // A message that filled its box would have to be scrolled.
      [notice, words] = tab.bounding_boxes(css(".notice, .notice p")) else panic("two boxes")
      expect words.height < notice.height
    }
  }

  fits
}

test "in any window, the bars hold their controls, and no message moves the table" {
  set_time_limit(30m)
  tab = open_table(has_touch: each(false, true))
  fits = try_each_window(tab)
  tab.type("New design", "sunrise")
  expect try_each_window(tab) == fits

  tab.type("New design", "fox")
  unravel_to_first_stall(tab)
  expect try_each_window(tab) == fits

  tab.click("Hands-free")
  tab.set_frame_rate(4)
  expect becomes_true(3m, () => tab.is_visible("Next sweater"))
  tab.set_frame_rate(20)
  expect try_each_window(tab) == fits
}

// Any change turns Hands-free off, so that shows whether there was one.
fn is_changed_by(tab: BrowserTab, tool: Str, places: [Vec2]) -> Bool {
  if not tab.is_checked("Hands-free") { tab.click("Hands-free") }
  tab.click(tool)
  drag(tab, places)
  not tab.is_checked("Hands-free")
}

test "in any window, a ring can be made and snipped at the top and the bottom of the table" {
  set_time_limit(30m)
  tab = open_hands_free(has_touch: each(false, true))
  for (width, height) in [(640, 360), (844, 390), (1024, 561), (1440, 360), (360, 640)] {
    fit = resize(tab, width, height)
    for at in [vec2(900, 30), vec2(900, 930)] {
      expect is_changed_by(tab, "Thread", [first_ring, at])
      expect is_changed_by(tab, "Snip", [at]) and not is_changed_by(tab, "Snip", [at])
      expect fit_of(tab) == fit
    }
  }
}
