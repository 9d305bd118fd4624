// A pattern that's short of yarn, and "Make do".
import shading { Vec2, vec2 }
import test_tabs { BrowserTab, css }
import ./designs { Design }
import ./report { Report }
import ./testing/machines { stripes }
import ./testing/tabs { color_at, look, open_table, status, yarn_counts }
import ./testing/worlds { message, run_for }
import ./world { World }

test "every color that's short is named, with how many stitches it lacks" {
  var state = World()
  supply = Tally.of(state.job.machine.stock.original)
  short = stripes([
    (:cream, supply.get(:cream) + 1),
    (:gold, supply.get(:gold) + 1234),
    (:sky, supply.get(:sky) + 20),
  ])
  world.give_chart(edit state, short + stripes([(:indigo, 40_000 - short.size)]))
  expect message(state)
    == "This pattern is short of 1 cream, 1,234 gold and 20 sky, so the pink stripes have no yarn."
  state.obey(:play_or_pause)
  run_for(edit state, 5)
  expect Report.of(state).whereabouts.sweater == 50_000
}

test "three short colors are listed with a comma, and two with none" {
  (design, lacking) = each(
    (Design.sunrise, "5,469 cream, 1,965 madder and 254 sky"),
    (Design.sheep, "5,981 moss and 7,294 sky"),
  )
  var state = World()
  state.obey(:choose_design(design))
  expect message(state) == "This pattern is short of {lacking}, so the pink stripes have no yarn."
}

// ## On the page

fn is_pink_near(tab: BrowserTab, at: Vec2) -> Bool {
  List
    .filled_by(10, k => color_at(tab, at + vec2(F32(k) * 2, 0)))
    .any(seen => seen.r > 200 and seen.g < 130 and seen.b > 130)
}

test "a shortage is shown before unraveling, which waits until it's mended" with test_tabs {
  set_time_limit(10m)
  tab = open_table()
  expect yarn_counts(tab)
    == [2131, 1427, 1482, 1784, 1373, 1803].map(spare => "{spare.with_commas()} spare")
  tab.type("Old sweater", "argyle")
  look(tab)
  expect status(tab) == "This pattern is short of 13,338 indigo, so the pink stripes have no yarn."
  expect tab.texts(css(".skein.short")) == ["13,338 short"]
  expect tab.is_disabled("Unravel") and is_pink_near(tab, vec2(1400, 200))

  tab.click("Make do")
  look(tab)
  expect tab.is_enabled("Unravel") and not is_pink_near(tab, vec2(1400, 200))
}
