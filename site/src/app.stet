// The page: on each frame it passes commands to the world, steps it and draws it.
import browser
import gpu
import graphics
import router
import shading { vec2 }
import widgets/toasts
import widgets/tooltips
import ./bars { BottomBar, MendButton, TopBar }
import ./desk
import ./draw/scene { Scene }
import ./help
import ./report { Report }
import ./surface { Surface }
import ./world { World }

var screen: HTMLCanvasElement? = none
var has_gpu: Bool? = none
var gpus_lost = 0

// A browser may take its GPU away, as after a long sleep, and then have none for a while.
task find_gpu {
  loop {
    @has_gpu = await gpu.start()
    if @has_gpu == true {
      await gpu.lost()
      @has_gpu = none
      @gpus_lost += 1
    }

    await sleep(2s)
  }
}

// The world is a local, since a var's long lists would be copied at each frame. It outlives the
// scene, so no knitting is lost with the GPU.
task play {
  run while @screen is some(canvas)

  var state = World(), picture: Scene? = none, losses_seen = @gpus_lost
  var last_frame = await Window.next_frame()
  loop {
    // A hidden tab gets no frames, so the gap is limited.
    now = await Window.next_frame()
    seconds = F32(min(now - last_frame, 250.0) / 1000.0)
    last_frame = now

    // A GPU may have gone and another come in that gap, and a scene is only good on the one that
    // it was made on.
    if replace(edit losses_seen, @gpus_lost) != @gpus_lost { picture = none }
    if @has_gpu != true { continue }

    graphics.resize_to_display(canvas)
    state.camera.resize(vec2(F32(canvas.client_width), F32(canvas.client_height)))
    bars.measure()
    state.camera.bars = bars.heights
    for command in desk.take_commands() {
      state.obey(command) catch refusal { toasts.show(refusal.message()) }
    }

    state.step(seconds)
    desk.publish(Report.of(state))
    if picture is none { picture = Scene(state.layout) }
    if edit picture is some(shown) { shown.draw(state, canvas) }
  }
}

// Nothing is saved, so the browser asks before a painting or a hand-built table is left.
task guard_work {
  run while desk.latest?.has_own_work == true

  await router.ask_before_leaving("Leave, and lose what you've painted and built?")
}

view Page() {
  <main
    class="dark"
    style.--top-bar="{bars.heights.top}px"
    style.--bottom-bar="{bars.heights.bottom}px"
    on.keydown={
      surface.hold_back(event)
      help.hear(event)
    }
  >
    <Surface on.ready={@screen = value}/>
    if desk.latest is some(news) {
      <TopBar news={news}/>
      if news.callout is some(callout) { <MendButton callout={callout}/> }
      <BottomBar news={news}/>
    }
    <tooltips.Tooltips/>
    <toasts.ToastList/>
    if @has_gpu == false { <p class="no-gpu">"This page needs WebGPU."</p> }
  </main>
}
