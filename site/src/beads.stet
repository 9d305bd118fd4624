// Where each loose stitch is on the table. The machine only knows when a bead will arrive, and this
// works back from that.
import shading { Vec2, cos, saturate, sin, smoothstep, vec2 }
import ./bench
import ./curve { Spot }
import ./layout { Layout }
import ./machine { Booking, Machine, lead_length, loose_end, loose_end_length }
import ./routes { Route }
import ./yarn { Yarn }

// Beads twist around their thread like the plies of a yarn. `lift` runs from -1 beneath it to 1 on
// top. `glow` is 1 for a bead that's on its way to the needles.
pub data Bead { at: Vec2, color: Yarn, lift: F32, glow: F32 = 0, size: F32 = 1 }

pub fn all(works: Machine, pieces: Layout) -> List<Bead> {
  var found = List<Bead>()
  add_loose_end(edit found, works, pieces)
  add_spare(edit found, works)
  add_wanted(edit found, works, pieces)
  found.filter(bead => bead.lift < 0) + found.filter(bead => bead.lift >= 0)
}

// How far along its lane a spare bead is, from 0 to 1. It stops behind those that are ahead of it.
fn progress(works: Machine, arrives: Int, ahead: Int, length: Int) -> F32 {
  saturate(1 - F32(max(arrives - works.now, ahead)) / F32(length))
}

// Each bead flies from the stitch that it was, so the loose end whips to and fro as rows come off.
fn add_loose_end(edit found: List<Bead>, works: Machine, pieces: Layout) {
  (lane, entry) = (works.stock.lanes[loose_end], works.bench.nodes[bench.entry].at)
  for ahead, bead in lane {
    place = works.stock.sweater.size + lane.size - 1 - ahead
    share = progress(works, bead.trip.arrives, ahead, loose_end_length)
    spot = flight(pieces.old_sweater.position(place), entry, share)
    shown = plied(spot, bead.color, place, share * loose_end_length, loose_end_length)
    found.push(shown.near_stitch(share))
  }
}

fn add_spare(edit found: List<Bead>, works: Machine) {
  for id, thread in works.bench.threads {
    length = thread.length()
    for ahead, bead in works.stock.lanes[id] {
      share = progress(works, bead.trip.arrives, ahead, length)
      found.push(
        plied(thread.curve.spot(share), bead.color, bead.trip.arrives, share * F32(length), length)
      )
    }
  }
}

fn add_wanted(edit found: List<Bead>, works: Machine, pieces: Layout) {
  (knitted, exit) = (works.stock.knitted.size, works.bench.nodes[bench.exit].at)
  for place in knitted..works.orders.end {
    bead = works.stock.lanes[machine.lane_for(place)].first() else continue
    booking = bead.trip.booking else continue
    to_go = distance_to_go(booking, bead.trip.arrives - works.now, place - knitted)
    shown = if to_go < lead_length {
      spot = flight(pieces.new_position(place), exit, to_go / lead_length)
      plied(spot, bead.color, place, to_go, lead_length).near_stitch(to_go / lead_length)
    } else {
      on_route(
        works,
        booking.route,
        F32(booking.route.length + lead_length) - to_go,
        bead.color,
        place,
      )
    }

    found.push(Bead { ..shown, glow: 1 })
  }
}

// A wanted bead hangs back until its turn, so those from different threads fall into the pattern's
// order, and leave gaps for the ones that are late.
fn distance_to_go(booking: Booking, ticks_left: Int, turn: Int) -> F32 {
  whole = F32(booking.route.length + lead_length)
  max(F32(ticks_left), whole * F32(turn) / F32(booking.head_start))
}

fn on_route(works: Machine, route: Route, traveled: F32, color: Yarn, serial: Int) -> Bead {
  var along = traveled, leg = 0
  while leg < route.legs.size - 1 and along > F32(route.legs[leg].length) {
    along -= F32(route.legs[leg].length)
    leg += 1
  }

  (thread, length) = (works.bench.threads[route.legs[leg].thread], route.legs[leg].length)
  plied(thread.curve.spot(along / F32(length)), color, serial, along, length)
}

// The arc that a bead takes between a stitch and a ring, where there's no thread to follow.
fn flight(stitch: Vec2, ring: Vec2, share: F32) -> Spot {
  pull = vec2(shading.mix(stitch.x, ring.x, 0.6), min(stitch.y, ring.y) - 90)
  heading = (pull - stitch).mix(ring - pull, share).normalize_or_zero()
  Spot { at: curve.bezier(stitch, pull, ring, share), heading }
}

// Beads in a row take turns among four plies, which draw together to pass through a ring.
fn plied(spot: Spot, color: Yarn, serial: Int, along: F32, length: Int) -> Bead {
  angle = F32(serial % 4) * 1.571 + along * 0.06
  radius = 1.5 + 6 * smoothstep(0, 40, min(along, F32(length) - along))
  Bead {
    at: spot.at + spot.heading.perpendicular() * (sin(angle) * radius),
    color,
    lift: cos(angle),
  }
}

// A bead is much larger than a stitch, so it swells as it leaves one and shrinks into the next.
fn Bead.near_stitch(self, share: F32) -> Bead {
  Bead { ..self, size: 0.3 + 0.7 * smoothstep(0, 0.2, share) }
}
