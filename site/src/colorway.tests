// "Match my yarn".
import test_tabs { css, wait }
import ./designs { Design }
import ./report { Report }
import ./sweaters { Sweater }
import ./testing/places { moon, night }
import ./testing/tabs { open_hands_free, status, yarn_count }
import ./testing/worlds { differences, message, move_to, press_at, table_with }
import ./world { World }

// Presses the button, and returns what became of each color.
fn match_yarn(edit state: World) -> List<Yarn> {
  before = copy state.job.chart()
  state.obey(:match_yarn)
  yarns = Yarn.all.map(color => state.job.chart()[before.find(color) else panic("it has all six")])
  expect state.job.chart() == before.map(color => yarns[Int(color)])
  yarns
}

fn is_short_of(state: World, lacking: Str) -> Bool {
  message(state) == "This pattern is short of {lacking}, so the pink stripes have no yarn."
}

test "there are 720 colorways" { expect Set.of(colorways.all).size == 720 }

test "the Icelandic's fox trades indigo and cream, and making do finishes the job" {
  var state = table_with(:icelandic, :fox)
  expect is_short_of(state, "10,425 indigo") and Report.of(state).can_match_yarn
  expect match_yarn(edit state) == [:cream, :indigo, :madder, :gold, :moss, :sky]
  expect is_short_of(state, "526 cream") and Report.of(state).spare.get(:indigo) == 769
  expect not Report.of(state).can_match_yarn

  matched = copy state.job.chart()
  state.obey(:make_do)
  expect differences(state, matched).size == 526
  for _ in 0..2 { state.obey(:undo) }
  expect is_short_of(state, "10,425 indigo") and Report.of(state).can_match_yarn
}

test "of two colorways that are as good, it takes the one with the earlier yarn for indigo" {
  var state = table_with(:fair_isle, :sheep)
  expect match_yarn(edit state) == [:moss, :gold, :madder, :sky, :cream, :indigo]
  expect is_short_of(state, "2,136 cream and 1,488 gold")
}

test "a chart that's in its best colorway is left alone, and so is Hands-free" {
  var state = table_with(:fair_isle, each(Design.stripes, :fox))
  state.obey(:set_hands_free(true))
  expect state.job.design == :fox or is_short_of(state, "167 cream")
  expect not Report.of(state).can_match_yarn and match_yarn(edit state) == Yarn.all
  news = Report.of(state)
  expect news.is_hands_free and not news.can_undo and not news.has_own_work
}

test "Hands-free never matches the yarn, and doing so counts as painting" {
  var state = table_with(:icelandic, :fox)
  state.obey(:set_hands_free(true))
  for _ in 0..60 { state.step(1) }
  expect is_short_of(state, "10,425 indigo")
  state.obey(:match_yarn)
  expect not Report.of(state).is_hands_free and Report.of(state).has_own_work
}

test "matching the yarn in the middle of a stroke is a step of its own" {
  var state = table_with(:icelandic, :fox)
  press_at(edit state, moon)
  dabbed = copy state.job.chart()
  state.obey(:match_yarn)
  matched = copy state.job.chart()
  move_to(edit state, night)
  expect state.job.chart() == matched
  state.obey(:undo)
  expect state.job.chart() == dabbed
}

// ## A slow model of README.md's rules for "Match my yarn"

// It dyes the stitches in each of the 6^6 ways, in the bottom bar's order, and counts them.
fn modeled(chart: [Yarn], sweater: [Yarn]) -> List<Yarn> {
  var chosen: List<Yarn> = [], least = (Int.max_value(), 0)
  for number in 0..46_656 {
    yarns = [7776, 1296, 216, 36, 6, 1].map(unit => Yarn.all[number / unit % 6])
    if not Yarn.all.all(yarn => yarns.has(yarn)) { continue }
    colors = chart.map(color => yarns[Int(color)])
    short = Yarn.all.sum(
      yarn => max(Int(colors.count(it => it == yarn)) - sweater.count(it => it == yarn), 0)
    )
    score = (short, Int(chart.count(color => yarns[Int(color)] != color)))
    if score < least { (chosen, least) = (yarns, score) }
  }

  chosen
}

// With so few stitches, there are many ties and unused colors.
test "the best colorway is the one that the model finds, and is then the best already" (
  chart: [Yarn; 8],
  sweater: [Yarn; 10],
) {
  set_time_limit(3m)
  yarns = best(chart, Tally.of(sweater))
  expect yarns == modeled(chart, sweater)
  expect best(dyed(chart, yarns), Tally.of(sweater)) == Yarn.all
}

test "every pairing gets the colorway that the model finds" {
  set_time_limit(3m)
  var state = table_with(each(Sweater.all), each(Design.all))
  yarns = modeled(state.job.chart(), state.job.machine.stock.original)
  expect Report.of(state).can_match_yarn == (yarns != Yarn.all)
  expect match_yarn(edit state) == yarns
}

// ## On the page

test "Match my yarn stands before Make do while the pattern is short, until it can do no better"
    with test_tabs {
  set_time_limit(10m)
  tab = open_hands_free(has_touch: each(false, true))
  expect tab.texts(css(".notice button")) == []
  tab.type("Old sweater", "icelandic")
  wait(100ms)
  expect tab.texts(css(".notice button")) == ["Match my yarn", "Make do"]
  tab.click("Match my yarn")
  wait(100ms)
  expect status(tab) == "This pattern is short of 526 cream, so the pink stripes have no yarn."
  expect yarn_count(tab, :indigo) == "769 spare" and yarn_count(tab, :cream) == "526 short"
  expect tab.is_disabled("Match my yarn")

  tab.click("Make do")
  wait(100ms)
  expect tab.texts(css(".notice button")) == [] and tab.is_enabled("Unravel")
  for _ in 0..2 { tab.click("Undo") }
  wait(100ms)
  expect tab.texts(css(".skein.short")) == ["10,425 short"] and tab.is_enabled("Match my yarn")
}
