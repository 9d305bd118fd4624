// The marks that are drawn in light over the table, such as a stall, or what the pointer would do.
import gpu
import graphics as g
import shading { Quad, Rgb, Rgba, Vec2, abs, fract, rgb, smoothstep, step, white }
import ../bench { Bench, Kind, Node }
import ../brush
import ../curve { Curve }
import ../hand { Hand }
import ../holdup { Advice }
import ../loupe { Loupes }
import ../piece
import ../world { World }
import ./light { welcome }
import ./threads { Segment }

const warning = rgb(1, 0.2, 0.1)

// A dashed mark is for something that isn't there yet.
data Style { color: Rgb, strength: F32 = 1, is_dashed: Bool = false }
data Ring { at: Vec2, radius: F32, style: Style }
data Stroke { piece: Segment, style: Style }
data Marks { rings: List<Ring> = [], strokes: List<Stroke> = [] }

pub fn draw(edit pass: g.RenderPass, state: World, pixel_size: F32) {
  var marks = Marks {}
  if state.job.holdup?.node is some(id) {
    marks.show_holdup(state.job.machine.bench.nodes[id], state.time)
  }

  if state.job.holdup?.advice is some(advice) { marks.show_advice(advice, state.job.machine.bench) }
  if not state.job.machine.stock.has_begun {
    marks.show_ends(state.job.machine.bench, state.needles)
  }

  marks.show_loupes(state.loupes)
  if state.hand.brush.is_mirrored { marks.show_middle() }
  marks.show_hand(state.hand, state.job.machine.bench)

  time = state.time
  pass.draw_quads(
    gpu.Buffer.of(marks.strokes),
    :premultiplied,
    stroke => stroke.piece.quad(),
    (pixel, stroke) => stroke.style.color_at(stroke.piece.local(pixel.uv), time, pixel_size),
  )
  pass.draw_quads(
    gpu.Buffer.of(marks.rings),
    :premultiplied,
    ring => Quad.square(ring.at, ring.radius + 8),
    (pixel, ring) => ring.style.color_at(ring.local(pixel.position_2d()), time, pixel_size),
  )
}

// A point's distance around the ring, and out from it.
fn Ring.local(self, at: Vec2) -> Vec2 {
  offset = at - @at
  shading.vec2(offset.y.atan2(offset.x) * @radius, offset.length() - @radius)
}

// `at` is measured along the line and across it. Dashes march the way that beads would.
fn Style.color_at(self, at: Vec2, time: F32, pixel_size: F32) -> Rgba {
  dash = if @is_dashed { step(0.4, fract(at.x / 16 - time * 1.5)) } else { 1 }
  glow = (@color * (smoothstep(6, 0, abs(at.y)) * 0.06)).with_alpha(0)
  line = light.coverage(abs(at.y) - min(pixel_size * 1.1, 3), pixel_size) * dash
  glow.mix(@color.opaque(), line) * @strength
}

fn Marks.trace(edit self, line: Curve, style: Style) {
  @strokes.append(threads.segments(line).map(piece => Stroke { piece, style }))
}

fn Marks.circle(edit self, node: Node, color: Rgb) {
  @rings.push(Ring { at: node.at, radius: node.kind.radius + 5, style: Style { color } })
}

fn Marks.plan_spool(edit self, at: Vec2, from: Node, color: Rgb) {
  style = Style { color, is_dashed: true }
  @rings.push(Ring { at, radius: Kind.spool.radius, style })
  @trace(
    Curve.arc(from.at, at + (from.at - at).normalize_or_zero() * Kind.spool.radius, 0.2),
    style,
  )
}

// Until there are beads to show it, this is where the yarn will come in and go out.
fn Marks.show_ends(edit self, network: Bench, needles: Vec2) {
  (entry, exit) = (network.nodes[bench.entry].at, network.nodes[bench.exit].at)
  style = Style { color: light.dye(:cream), strength: 0.35, is_dashed: true }
  @trace(Curve.arc(shading.vec2(325, 46), entry, -0.5), style)
  @trace(Curve.arc(exit, needles, -0.25), style)
}

fn Marks.show_loupes(edit self, glasses: Loupes) {
  for glass in [glasses.unraveling, glasses.knitting] {
    @rings.push(Ring {
      at: glass.focus,
      radius: loupe.field + 6,
      style: Style { color: light.brass, strength: 0.45 },
    })
  }
}

// ## A stall or a long wait

// Ripples spread from the place that's stuck.
fn Marks.show_holdup(edit self, node: Node, time: F32) {
  @circle(node, warning)
  for k in 0..2 {
    age = fract(time * 0.6 + F32(k) / 2)
    style = Style { color: warning, strength: (1 - age).powi(2) }
    @rings.push(Ring { at: node.at, radius: node.kind.radius + 5 + age * 55, style })
  }
}

fn Marks.show_advice(edit self, advice: Advice, network: Bench) {
  match advice {
    :spool(from, at) => @plan_spool(at, network.nodes[from], welcome)
    :shortcut(from, to) => @trace(network.arc(from, to), Style { color: welcome, is_dashed: true })
  }
}

// ## Mirror

const middle = piece.new_outline.top_left.x + piece.new_outline.size().x / 2

// It's one segment, since the seams between those of a faint line show when it's enlarged.
fn Marks.show_middle(edit self) {
  top = shading.vec2(middle, piece.new_outline.top_left.y)
  line = Segment { from: top, to: top + shading.vec2(0, piece.new_outline.size().y), along: 0 }
  @strokes.push(Stroke { piece: line, style: Style { color: white, strength: 0.35 } })
}

// ## The pointer

fn Marks.show_hand(edit self, held: Hand, network: Bench) {
  at = held.at else return
  if held.grip is :threading(from, path) {
    end = if network.node_at(at, hand.reach) is some(id) {
      network.nodes[id]
    } else {
      Node { kind: :junction, at }
    }

    @trace(Curve.through([network.nodes[from].at] + path + [end.at]), Style { color: welcome })
    @circle(end, welcome)
  } else if brush.is_on_chart(at) {
    // Fill and Swap have a mark on the chart instead.
    if held.recoloring is not none { return }
    style = Style { color: light.dye(held.brush.color).mix(white, 0.25) }
    ring = Ring { at, radius: held.brush.width.radius, style }
    @rings.push(ring)
    if held.brush.is_mirrored {
      @rings.push(Ring { ..ring, at: shading.vec2(middle * 2 - at.x, at.y) })
    }
  } else {
    @show_tool(held, at, network)
  }
}

fn Marks.show_tool(edit self, held: Hand, at: Vec2, network: Bench) {
  match held.tool {
    :thread => if network.node_at(at, hand.reach) is some(id) {
      @circle(network.nodes[id], welcome)
    }
    :spool => {
      color = if network.has_room(:spool, at) { welcome } else { warning }
      @plan_spool(at, network.nodes[network.feeder_for(at)], color)
    }
    :snip => match hand.target_at(network, at) {
      some(:node(id)) => @circle(network.nodes[id], warning)
      some(:thread(id)) => @trace(network.threads[id].curve, Style { color: warning })
      none => {}
    }
  }
}
