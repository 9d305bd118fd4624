// What's said and shown while the needles wait, and the beads still move.
import shading { Vec2, vec2 }
import test_tabs { BrowserTab, css, wait }
import ./bench { Bench }
import ./designs { Design }
import ./machine { Machine }
import ./recoloring { Recoloring }
import ./report { Callout, Report }
import ./sweaters { Sweater }
import ./testing/places {
  first_ring, high_moon, second_ring, silver_ring, third_ring, upper_left_spool,
}
import ./testing/tabs { color_at, counts_shown, drag, look, open_table, status }
import ./testing/worlds {
  is_stalled, message, paint, press_and_lift, press_at, run_for, table_with,
}
import ./world { World }
import ./yarn { Yarn }

const glowing_late = "Glowing stitches are wanted soon, and the rest wait on spools."
const glowing = "{glowing_late} You can still paint."

fn snip_between(edit state: World, from: Vec2, to: Vec2) {
  network = state.job.machine.bench
  thread = network.threads.values()
      .first_where(it => network.nodes[it.from].at == from and network.nodes[it.to].at == to)
    else panic("there's such a thread")
  middle = thread.curve.spot(0.5).at
  state.obey(:choose_tool(:snip))
  press_and_lift(edit state, [middle])
}

// The first ring's only way on is through one spool, so beads trickle for minutes.
fn trickling_sheep() -> World {
  var state = table_with(:argyle, :sheep, makes_do: true)
  snip_between(edit state, first_ring, second_ring)
  snip_between(edit state, upper_left_spool, second_ring)
  state.obey(:play_or_pause)
  state
}

// The red ring and the button come and go together, unless a stall has no advice.
fn has_advice(state: World) -> Bool {
  is_offered = Report.of(state).callout is not none
  expect (state.job.holdup?.node is not none) == (is_offered or is_stalled(state))
  is_offered
}

test "a wait is told of after ten seconds, and gets advice after a minute" {
  var state = trickling_sheep()
  run_for(edit state, 8)
  expect message(state) == glowing
  for seconds in [4, 46] {
    run_for(edit state, seconds)
    expect message(state) == "Waiting: the needles want madder." and not has_advice(state)
  }

  run_for(edit state, 4)
  expect message(state) == "Waiting: the needles want madder." and has_advice(state)
  counts = Report.of(state).whereabouts
  run_for(edit state, 2)
  expect Report.of(state).whereabouts != counts
}

test "advice that's taken at once brings the first stitch within 90 seconds" {
  var state = trickling_sheep()
  for _ in 0..90 * 4 {
    state.step(0.25)
    state.obey(:mend)
  }

  expect state.job.machine.stock.knitted.size > 0
  watch_to_the_end(edit state, [])
}

test "hands-free takes a wait's advice after five seconds, and finishes the job" {
  var state = trickling_sheep()
  state.obey(:set_hands_free(true))
  run_for(edit state, 60)
  expect Report.of(state).countdown == "Mending in 5"
  run_for(edit state, 4)
  expect Report.of(state).countdown == "Mending in 1" and has_advice(state)
  run_for(edit state, 1)
  expect message(state) == glowing and not has_advice(state)
  for _ in 0..4000 {
    if not state.job.machine.is_finished() { state.step(0.25) }
  }

  expect Report.of(state).stage == :finished
}

test "advice that's left alone stays in one place, until a stall takes over" {
  var state = trickling_sheep()
  run_for(edit state, 62)
  (ring, callout) = (state.job.holdup?.node, Report.of(state).callout)
  run_for(edit state, 138)
  expect has_advice(state)
    and state.job.holdup?.node == ring
    and Report.of(state).callout == callout

  // The stall's advice gets a whole countdown.
  run_for(edit state, 3)
  state.obey(:set_hands_free(true))
  run_for(edit state, 2)
  expect message(state) == "Waiting: the needles want madder."
  run_for(edit state, 2)
  expect message(state) == "Stalled: the needles want madder, which has no thread to them."
  expect Report.of(state).countdown == "Mending in 5"
}

test "a pause doesn't count toward a wait, which may end by itself" {
  var state = table_with(:icelandic, :fox, makes_do: true)
  state.obey(:play_or_pause)
  run_for(edit state, 20)
  expect message(state) == "Waiting: the needles want moss."
  state.obey(:play_or_pause)
  run_for(edit state, 120)
  expect message(state) == "Paused." and not has_advice(state)
  state.obey(:play_or_pause)
  run_for(edit state, 20)
  expect message(state) == "Waiting: the needles want moss." and not has_advice(state)
  expect state.job.machine.stock.knitted.is_empty()
  run_for(edit state, 2)
  expect message(state) == glowing and not state.job.machine.stock.knitted.is_empty()
}

test "a Fill or a Swap neither ends a wait nor moves its advice" {
  var state = trickling_sheep()
  run_for(edit state, 62)
  (sheep, callout) = (copy state.job.chart(), Report.of(state).callout)
  state.obey(:choose_recoloring(each(Recoloring.all)))
  state.obey(:choose_color(:madder))
  press_at(edit state, vec2(1471, 129))
  run_for(edit state, 1)
  expect state.job.chart() != sheep and message(state) == "Waiting: the needles want madder."
  expect has_advice(state) and Report.of(state).callout == callout
}

test "a wait's advice is still shown in a pause, where hands-free leaves it alone" {
  var state = trickling_sheep()
  run_for(edit state, 62)
  state.obey(:play_or_pause)
  state.obey(:set_hands_free(true))
  run_for(edit state, 10)
  expect message(state) == "Paused." and has_advice(state)
}

test "at 10×, a wait is told of ten times as soon" {
  var state = table_with(:fair_isle, :fox, makes_do: true)
  snip_between(edit state, third_ring, silver_ring)
  state.obey(:set_pace(:racing))
  state.obey(:play_or_pause)
  run_for(edit state, 2)
  expect message(state) == "Waiting: the needles want moss."
  run_for(edit state, 3)
  expect message(state) == "Stalled: the needles want moss, which has no thread to them."
}

test "on the starting table there's only advice in a stall, and each job has so many stalls" {
  set_time_limit(3m)
  (sweater, design) = (each(Sweater.all), each(Design.all))
  var state = table_with(sweater, design, makes_do: true), stalls = 0
  state.obey(:play_or_pause)
  while not state.job.machine.is_finished() {
    state.step(0.25)
    if not has_advice(state) { continue }
    expect message(state).starts_with("Stalled")
    state.obey(:mend)
    stalls += 1
  }

  expect stalls == [[5, 9, 9, 6], [19, 9, 15, 27], [9, 9, 6, 7]][Int(sweater)][Int(design)]
}

test "a long wait on a full table has no advice" {
  var state = trickling_sheep()
  state.obey(:choose_tool(:thread))
  for k in 0..55 {
    press_and_lift(edit state, [third_ring, vec2(F32(510 + k % 19 * 45), F32(830 + k / 19 * 45))])
  }

  expect state.job.machine.bench.nodes.size == 64
  run_for(edit state, 70)
  expect message(state) == "Waiting: the needles want madder." and not has_advice(state)
}

// ## Any table

// Someone with a stopwatch, and with a second machine that's never asked for advice. `ticks` is how
// long its needles have waited, and `callout` is the advice that has been seen in this wait.
data Onlooker { twin: Machine, ticks: Int = 0, callout: Callout? = none }

// Call this after anything that may have changed the table or the chart.
fn Onlooker.follow(edit self, state: World) {
  works = state.job.machine
  expect @twin.set_pattern(works.stock.pattern)
  if works.bench == @twin.bench { return }
  @twin.set_bench(works.bench)
  (@ticks, @callout) = (0, none)
}

// Lets a quarter of a second pass by the clock, and checks what the page would show.
fn Onlooker.watch(edit self, edit state: World) {
  state.step(0.25)
  ticks = if state.is_paused { 0 } else { (state.pace.factor * 60).to_int_clamped() }
  for _ in 0..ticks {
    knitted = @twin.stock.knitted.size
    @twin.tick()
    @ticks += 1
    if @twin.stock.knitted.size > knitted { (@ticks, @callout) = (0, none) }
  }

  (news, stock) = (Report.of(state), @twin.stock)
  expect state.job.machine.stock == stock
  if @twin.is_finished() { return }
  (wanted, seconds) = (stock.pattern[stock.knitted.size], @ticks / 240)
  if state.is_paused {
    expect news.message() == "Paused."
  } else if @twin.is_stalled() {
    expect news.message().starts_with("Stalled: the needles want {wanted.name}, ")
  } else {
    running = if news.whereabouts.knitted < 38_600 { glowing } else { glowing_late }
    expect news.message()
      == if seconds < 10 { running } else { "Waiting: the needles want {wanted.name}." }
  }

  expect has_advice(state) == (news.callout is not none)
  if @twin.is_stalled() {
    expect news.callout is not none or is_full(@twin.bench)
  } else if seconds < 60 or not stock.lanes[machine.lane_for(stock.knitted.size)].is_empty() {
    expect news.callout is none
  } else if @callout is none {
    expect (news.callout is none) == is_full(@twin.bench)
    @callout = news.callout
  } else {
    expect news.callout == @callout
  }
}

fn is_full(network: Bench) -> Bool { network.clearing_near(first_ring) is none }

type Across = Int where 600 <= it <= 1250
type Down = Int where 50 <= it <= 900
type Pick = Int where 0 <= it < 16
type Laps = Int where 0 <= it <= 12

// A thread is drawn to and fro for some laps, so that it may take over a minute.
type Meddling = snip(Pick) | thread(Pick, Pick, Across, Down, Laps) | paint(Yarn) | pause

fn meddle(edit state: World, meddling: Meddling) {
  network = copy state.job.machine.bench
  (nodes, threads) = (network.nodes.values(), network.threads.values())
  var places = List<Vec2>()
  match meddling {
    :snip(k) => {
      state.obey(:choose_tool(:snip))
      places.push(threads[k % threads.size].curve.spot(0.5).at)
    }
    :thread(from, to, x, y, laps) => {
      state.obey(:choose_tool(:thread))
      places.push(nodes[from % nodes.size].at)
      for _ in 0..laps { places.extend([vec2(F32(x), F32(y)), vec2(900, 950)]) }
      places.push(nodes[to % nodes.size].at)
    }
    :paint(color) => {
      state.obey(:choose_color(color))
      places.push(high_moon)
    }
    :pause => {
      state.obey(:play_or_pause)
      return
    }
  }

  press_and_lift(edit state, places) catch _ {}
}

// Draws a thread again, the long way round. Few tables have a long wait without that.
fn stretch(edit state: World, k: Pick, laps: Laps) {
  network = copy state.job.machine.bench
  (ids, thread) = (network.nodes.keys(), network.threads.values()[k % network.threads.size])
  meddle(edit state, :snip(k))
  (some(from), some(to)) = (ids.find(thread.from), ids.find(thread.to)) else panic("it has ends")
  meddle(edit state, :thread(from, to, 900, 50, laps))
}

// Meddles after each number of frames at 10×, and then takes every piece of advice to the end.
fn watch_to_the_end(edit state: World, meddlings: [(Pick, Meddling)]) {
  state.obey(:set_pace(:racing))
  var onlooker = Onlooker { twin: state.job.machine, ticks: state.job.machine.waited() }
  for (frames, meddling) in meddlings {
    for _ in 0..frames { onlooker.watch(edit state) }
    meddle(edit state, meddling)
    onlooker.follow(state)
  }

  if state.is_paused { state.obey(:play_or_pause) }
  while not state.job.machine.is_finished() {
    onlooker.watch(edit state)
    if not has_advice(state) {
      expect not is_stalled(state)
      continue
    }

    threads = state.job.machine.bench.threads.size
    state.obey(:mend)
    expect state.job.machine.bench.threads.size > threads and not has_advice(state)
    onlooker.follow(state)
  }
}

test "on any table, a wait is shown as it should be, and taking the advice finishes the job" (
  sweater: Sweater,
  design: Design,
  snips: [Pick; 2],
  stretches: [(Pick, Laps); 3],
  meddlings: [(Pick, Meddling); 6],
) {
  set_time_limit(5m)
  var state = table_with(sweater, design, makes_do: true)
  for k in snips { meddle(edit state, :snip(k)) }
  for (k, laps) in stretches { stretch(edit state, k, laps) }
  state.obey(:play_or_pause)
  watch_to_the_end(edit state, meddlings)
}

test "painting and pausing neither end a wait nor move its advice, and a new thread ends it" {
  set_time_limit(5m)
  var state = trickling_sheep()
  watch_to_the_end(edit state, [
    (6, :paint(:sky)), (2, :pause), (15, :pause), (15, :paint(:moss)), (5, :paint(:sky)),
    (3, :pause), (3, :pause), (3, :thread(3, 2, 900, 500, 0)),
  ])
}

// ## On the page

fn is_ringed_in_red(tab: BrowserTab, spool: Vec2) -> Bool {
  List
    .filled_by(5, k => color_at(tab, spool - vec2(0, 56 + F32(k))))
    .any(seen => seen.r > seen.g + 60)
}

test "a long wait is told of, and then shows where it is and what would mend it" with test_tabs {
  set_time_limit(10m)
  (spool, network) = (upper_left_spool, Bench.starter())
  tab = open_table()
  tab.type("Old sweater", "argyle")
  tab.type("New design", "sheep")
  tab.click("Snip")
  for thread in [0, 4] { drag(tab, [network.threads[thread].curve.spot(0.5).at]) }
  tab.click("10×")
  tab.click("Unravel")
  wait(5s)
  look(tab)
  expect status(tab) == "Waiting: the needles want madder." and tab.is_visible("Pause")
  expect tab.count(css(".mend")) == 0 and not is_ringed_in_red(tab, spool)

  wait(1500ms)
  look(tab)
  expect status(tab) == "Waiting: the needles want madder." and is_ringed_in_red(tab, spool)
  shortcut = network.arc(4, bench.exit)
  expect List
    .filled_by(20, k => color_at(tab, shortcut.spot(0.3 + F32(k) / 200).at))
    .any(seen => seen.g > 170 and seen.g > seen.r + 30)

  tab.click("Draw a shortcut")
  wait(1s)
  expect counts_shown(tab)[3] > 0 and tab.count(css(".mend")) == 0
}
