// The whole picture. A Scene holds what's kept on the GPU, and can be made again at any time.
import browser
import gpu
import graphics as g
import shading { Camera2d, black }
import ../beads { Bead }
import ../layout { Layout }
import ../loupe { Loupe }
import ../machine { Machine }
import ../piece
import ../world { World }
import ../yarn { Yarn }
import ./fabric { Fabric, Shortfall }
import ./fittings { Fittings }
import ./lens
import ./marks
import ./needles
import ./paper
import ./tabletop
import ./threads { Segment }

// These parts were made from one revision of the world, and last until the next.
pub type Scene {
  old_sweater: Fabric,
  new_sweater: Fabric,
  scarf: Fabric,
  segments: gpu.Buffer<Segment>,
  revision: (Int, Int)? = none,
}

pub fn Scene.new(pieces: Layout) -> Scene {
  Scene {
    old_sweater: Fabric(pieces.old_sweater),
    new_sweater: Fabric(pieces.new_sweater),
    scarf: Fabric(pieces.scarf),
    segments: gpu.Buffer.of([]),
  }
}

fn Scene.refresh(edit self, works: Machine) {
  @old_sweater.dye(works.stock.sweater)
  @new_sweater.dye(works.stock.pattern[..piece.new_size])
  @scarf.dye(works.stock.pattern[piece.new_size..])
  @segments =
    gpu.Buffer.of(works.bench.threads.values().flat_map(thread => threads.segments(thread.curve)))
}

// The parts that change at every frame.
data Moving { beads: gpu.Buffer<Bead>, fittings: Fittings, preview: gpu.Buffer<Yarn>? }

pub fn Scene.draw(edit self, state: World, canvas: HTMLCanvasElement) {
  if replace(edit @revision, state.revision()) != state.revision() { @refresh(state.job.machine) }
  var frame = g.Frame.new(canvas)
  works = state.job.machine
  moving = Moving {
    beads: gpu.Buffer.of(beads.all(works, state.layout)),
    fittings: Fittings(works),
    preview: state.preview().map(colors => gpu.Buffer.of(colors)),
  }

  view = state.camera.view()
  pixel_size = view.size.y / F32(frame.height)

  (left, right) = (state.loupes.unraveling, state.loupes.knitting)
  side = g.Extent((loupe.radius * 2.3 / pixel_size).to_int_clamped(16, 1024))
  seen_left = @magnify(edit frame, state, moving, left, side)
  seen_right = @magnify(edit frame, state, moving, right, side)
  frame.render_to_screen(black, (edit pass) => {
    @draw_table(edit pass, state, moving, view, pixel_size)
    lens.draw(edit pass, left, seen_left, pixel_size)
    lens.draw(edit pass, right, seen_right, pixel_size)
  })
}

// Draws the table again, as a glass sees it.
fn Scene.magnify(
  self,
  edit frame: g.Frame,
  state: World,
  moving: Moving,
  glass: Loupe,
  side: g.Extent,
) -> g.Texture {
  view = glass.view()
  frame.render_to_texture(
    side,
    side,
    black.opaque(),
    (edit pass) => @draw_table(edit pass, state, moving, view, view.size.x / F32(side)),
  )
}

fn Scene.draw_table(
  self,
  edit pass: g.RenderPass,
  state: World,
  moving: Moving,
  view: Camera2d,
  pixel_size: F32,
) {
  pass.camera = view
  pass.fill(pixel => tabletop.color_at(pixel.position_2d(), pixel_size))
  paper.draw(edit pass, pixel_size)
  @draw_knitting(edit pass, state, pixel_size)
  if moving.preview is some(colors) { @new_sweater.draw_mark(edit pass, colors, pixel_size) }
  threads.draw(edit pass, @segments, pixel_size)
  moving.fittings.draw_under(edit pass, pixel_size)
  needles.draw(edit pass, state.needles, state.job.machine.stock.knitted.size, pixel_size)
  threads.draw_beads(edit pass, moving.beads, pixel_size)
  moving.fittings.draw_over(edit pass, pixel_size)
  marks.draw(edit pass, state, pixel_size)
}

fn Scene.draw_knitting(self, edit pass: g.RenderPass, state: World, pixel_size: F32) {
  (pieces, stock) = (state.layout, state.job.machine.stock)
  @new_sweater.draw_chart(
    edit pass,
    Shortfall { first: state.job.first_unsupplied, time: state.time },
    pixel_size,
  )
  @scarf.draw_chart(edit pass, Shortfall {}, pixel_size)
  @old_sweater.draw(edit pass, pieces.old_sweater, stock.sweater.size, pixel_size)
  @new_sweater.draw(
    edit pass,
    pieces.new_sweater,
    min(stock.knitted.size, piece.new_size),
    pixel_size,
  )
  @scarf.draw(edit pass, pieces.scarf, Int(stock.knitted.size) - piece.new_size, pixel_size)
}
