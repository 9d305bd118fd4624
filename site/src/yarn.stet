// The six colors that everything here is knitted from.

must only panic explicitly

pub table Yarn | label: Str | hex: u32 {
  indigo       | "Indigo"   | 0x2c4a8c
  cream        | "Cream"    | 0xf3e7cd
  madder       | "Madder"   | 0xcf4434
  gold         | "Gold"     | 0xf0ae35
  moss         | "Moss"     | 0x4f9259
  sky          | "Sky"      | 0x7fbfdc
}

pub const color_count = 6

// How many of some stitches are one color.
pub spec fn count_in(stitches: [Yarn], color: Yarn) -> Int { stitches.count(it => it == color) }

// Whether two stitches are the same color afterward exactly if they were before.
pub spec fn is_same_picture(before: [Yarn], after: [Yarn]) -> Bool {
  before.size == after.size and every a in 0..before.size {
    every b in 0..before.size { (after[a] == after[b]) == (before[a] == before[b]) }
  }
}

pub proof fn counts_add_up(stitches: [Yarn]) {
  claim stitches.size
    == count_in(stitches, :indigo)
      + count_in(stitches, :cream)
      + count_in(stitches, :madder)
      + count_in(stitches, :gold)
      + count_in(stitches, :moss)
      + count_in(stitches, :sky)
}

// A number of stitches for each color.
pub type Tally { counts: [Size; color_count] = [0; color_count] }

pub fn Tally.of(stitches: [Yarn]) -> Tally {
  claim every yarn: Yarn { result.get(yarn) == stitches.count(it => it == yarn) }
  claim result.total() == stitches.size

  var counts: [Size; color_count] = [0; color_count]
  for stitch in stitches { counts[Int(stitch)] += 1 }

  Tally { counts }
}

pub fn Tally.get(self, yarn: Yarn) -> Size { @counts[Int(yarn)] }

pub fn Tally.total(self) -> Int {
  @get(:indigo) + @get(:cream) + @get(:madder) + @get(:gold) + @get(:moss) + @get(:sky)
}

pub fn Tally.add(edit self, yarn: Yarn) { @counts[Int(yarn)] += 1 }

pub fn Tally.remove(edit self, yarn: Yarn) {
  require @get(yarn) > 0

  @counts[Int(yarn)] -= 1
}

// What's left of each color when another tally is taken away, which is never less than none.
pub fn Tally.less(self, used: Tally) -> Tally {
  claim every yarn: Yarn { result.get(yarn) == max(@get(yarn) - used.get(yarn), 0) }

  var counts = @counts
  for k in 0..color_count { counts[k] -= min(counts[k], used.counts[k]) }
  Tally { counts }
}

test "a tally counts each color" {
  tally = Tally.of([:gold, :sky, :gold])
  expect Yarn.all.map(yarn => tally.get(yarn)) == [0, 0, 0, 2, 0, 1]
}
