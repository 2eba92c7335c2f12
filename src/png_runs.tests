import random
import ./inflate { Token }
import ./samples
import ./stretches { Expander }

// Every byte is a token of its own, and the lines arrive in two batches.
fn unfiltered(lines: [u8], width: Side, step: Step, pause: Int) -> (List<u8>, Adler) {
  var expander = Expander(step, 1 + width * step, 1 << 30), unfilterer = Unfilterer(width, step)
  var bytes = List<u8>()
  for batch in [lines[..pause], lines[pause..]] {
    tokens = batch.map(byte => Token { count: byte, distance: 0 })
    unfilterer.add(expander.add(tokens), row => {
      var x = 0
      for run in row {
        expect run.end > x
        for _ in x..run.end { bytes.extend(run.color.le_bytes()[..step]) }
        x = run.end
      }
    })
  }

  (bytes, unfilterer.sum)
}

test "a flat picture comes back from any filters" (seed: u32, step: Step) {
  var rng = random.new(seed)
  width = 1 + rng.below(24)
  rows = samples.flat_rows(edit rng, width, 12, step)
  lines = samples.filtered(edit rng, rows, step)
  expect unfiltered(lines, width, step, rng.below(lines.size)) == (rows.flatten(), Adler.of(lines))
}

// Flat differences make gradients, which no flat picture gives.
test "any differences are undone as they are a byte at a time" (seed: u32, step: Step) {
  var rng = random.new(seed), lines = List<u8>()
  width = 1 + rng.below(24)
  for row in samples.flat_rows(edit rng, width, 12, step) {
    lines.push(u8(rng.below(5)))
    lines.extend(row)
  }

  found = unfiltered(lines, width, step, rng.below(lines.size))
  sum = Adler.of(lines)
  png_filters.undo(edit lines, width * step, step)
  expect found == (lines.chunks(1 + width * step).map(line => line[1..].list()).flatten(), sum)
}

test "an unknown filter is refused" { expect unfiltered([5, 0], 1, 1, 0) fails Unreadable {} }
