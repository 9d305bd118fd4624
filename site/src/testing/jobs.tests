// Helpers for the tests that change a Job by itself.
import shading { vec2 }
import ../bench { Bench }
import ../brush { Brush }
import ../job { Job }
import ../layout { Layout }

pub fn fox_job(pieces: Layout) -> Job { Job.ready_made(pieces, :fair_isle, :fox, Bench.starter()) }

// A broad band of madder from the collar to the hem, which is more than there's yarn for.
pub fn paint_band(edit work: Job, pieces: Layout) {
  Brush { color: :madder, width: :broad }.stroke(edit work, pieces, vec2(1460, 60), vec2(1460, 480))
}
