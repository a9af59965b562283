import random

fn random_row(edit rng: random.Rng) -> Row {
  var row: Row = [0.0; lanes]
  for edit entry in row { entry = rng.float() }
  row
}

test "a matrix acts within its cuts, for any number of pairs" {
  var rng = random.new(1)
  bands = List.filled_by(4, _ => List.filled_by(6, _ => random_row(edit rng)))
  cuts = [Cut { start: 1, middle: 4, end: 6 }, Cut { start: 0, middle: each(0, 2), end: 2 }]
  pairs = List.filled_by(each(0, 1, 15, 16), k => Pair { target: u32(32 * k), source: u32(k % 5) })
  inputs = List.filled_by(10, _ => rng.float())
  var outputs = List.filled(32 * pairs.size, 1.0)
  Matrix { bands }.apply(cuts, pairs, inputs, edit outputs)
  for at, output in outputs {
    (pair, band) = (pairs[at / 32], at % 32 / lanes)
    cut = cuts[band / 2]
    var expected = 1.0
    for j in cut.start..(if band % 2 == 0 { cut.end } else { cut.middle }) {
      expected += bands[band][j][at % lanes] * inputs[Int(pair.source) + j]
    }

    expect output.is_near(expected, 1e-14)
  }
}
