// Makes the matrices that turn the moments of one grid into coefficients on another of its size.
//
// An entry depends on four coordinates, but the kernel only on the two of the displacement. So the
// kernel is sampled on one finer grid of displacements, which takes far fewer calls than there are
// entries, and that series is rewritten in the terms of the two boxes.
import ./matrix { Band, Cut, Matrix, Pair }
import ./rows { Row, lanes, larger, largest_lane, largest_magnitude }
import ./series { Grid, Mirror, max_order }

// From one box to another of the same size, in widths.
pub data Offset { across: Widths, up: Widths }

// Boxes that are further apart than this were summarized at the level above.
pub type Widths = Int where -3 <= it <= 3

// Whether it leads to a box that doesn't touch.
pub fn Offset.is_far(self) -> Bool { max(@across.abs(), @up.abs()) > 1 }

// Transfers are only made for these.
pub type FarOffset = Offset where it.is_far()

pub type Transfer {
  // The offsets that it serves. The matrix is for the first.
  pub readonly uses: List<Use>,
  pub readonly matrix: Matrix,
  // For each band and input, the largest entry from there on, in this band or any later one.
  largest: List<List<F64>>,
}

// Most kernels stay the same in a mirror, or only change sign. If the samples for two offsets show
// that, one matrix serves both.
pub data Use { offset: FarOffset, mirror: Mirror, sign: F64 }

// Lists the part of the matrix that has all the entries above a size. The first entry, which is the
// box's whole strength acting from afar, is never left out.
pub fn Transfer.cut(self, negligible: F64, edit cuts: List<Cut>) {
  @cut_above(negligible, edit cuts)
  if cuts.is_empty() { cuts.push(Cut { start: 0, middle: 0, end: 1 }) }
}

// Does the same, but may list nothing.
pub fn Transfer.cut_above(self, negligible: F64, edit cuts: List<Cut>) {
  cuts.clear()
  for band in 0..@largest.size by 2 {
    end = @inputs_above(band, negligible)
    if end == 0 { break }
    cuts.push(Cut { start: 0, middle: @inputs_above(band + 1, negligible), end })
  }
}

fn Transfer.inputs_above(self, band: Size, negligible: F64) -> Size {
  @largest.get(band)?.partition_point(largest => largest > negligible) else 0
}

// Adds what some boxes' moments do to others' coefficients, at one of the transfer's offsets.
pub fn Transfer.apply(
  self,
  use: Use,
  grid: Grid,
  cuts: [Cut],
  pairs: [Pair],
  moments: [F64],
  edit scratch: Matrix,
  edit coefficients: [F64],
) {
  if pairs.is_empty() or cuts.is_empty() { return }
  if use.mirror is :neither {
    @matrix.apply(cuts, pairs, moments, edit coefficients)
  } else {
    scratch.copy_with_signs(@matrix, cuts, grid.signs_in(use.mirror), use.sign)
    scratch.apply(cuts, pairs, moments, edit coefficients)
  }
}

// What the transfers at one order have in common. Its tables have a row of numbers for each sample
// or for each degree of the displacement's series.
//
// Along an axis, an entry depends on the target's degree and the source's, and only its sign
// changes if they're swapped. So those are numbered as unordered couples, with the lowest sums
// first.
pub type Sampler {
  grid: Grid,
  // The displacements along an axis, in widths from the offset.
  nodes: List<F64>,
  // Each sample's share in each degree.
  fit: Table,
  // Each degree's share in each couple.
  shares: Table,
  // The sum of each couple's degrees.
  couple_degrees: List<Int>,
  // For each band and input, where its lanes are in a table of couples across by couples up.
  places: List<List<[u32; lanes]>>,
  // The number of terms up to each degree.
  ends: List<Size>,
}

// Each line has a whole number of rows. A table that's used on the right of a product lists, for
// each of those rows, the first line in which it isn't zero.
data Table { width: Size, values: List<F64>, firsts: List<Size> = [] }

pub fn Sampler.new(grid: Grid) -> Sampler {
  // Displacements span two boxes and come as close to 0 as one's width, so they need nearly twice
  // the nodes to be as accurate as a box's grid.
  order = grid.order
  count = max((order * 8).ceil_div(5), 2 * order - 4).round_up(lanes)
  fit = series.fitting_matrix(count)
  var couples = List<(Size, Size)>(), numbers = [[0; max_order + 1]; max_order + 1]
  for degree in 0..2 * order - 1 {
    for low in max(degree - order + 1, 0)..=degree / 2 {
      (numbers[low][degree - low], numbers[degree - low][low]) = (couples.size, couples.size)
      couples.push((low, degree - low))
    }
  }

  // One more couple has no share in anything. It stands for the terms that only fill up a row.
  for degree in 0..=order {
    (numbers[order][degree], numbers[degree][order]) = (couples.size, couples.size)
  }

  width = (couples.size + 1).round_up(lanes)
  var couple_degrees = couples.map(((low, high)) => Int(low + high))
  couple_degrees.grow_to(width, 0)
  places = grid.terms.chunks(lanes).map(outputs => {
    grid.terms.map(input => {
      var row = [u32(0); lanes]
      for k in 0..lanes {
        (across, up) = (numbers[outputs[k].across][input.across], numbers[outputs[k].up][input.up])
        row[k] = u32(across * width + up)
      }

      row
    })
  })

  Sampler {
    nodes: series.nodes(count),
    fit: Table {
      width: count,
      values: List.filled_by(count * count, k => fit[k % count * count + k / count]),
      firsts: List.filled(count / lanes, 0),
    },
    shares: shares_of(couples, width, order, count),
    couple_degrees,
    places,
    ends: List.filled_by(2 * order - 1, degree => grid.terms.count(it => it.degree() <= degree)),
    grid,
  }
}

// Interpolates T_m((x + y) / 2) at the nodes of two boxes, for each m below `count`.
fn shares_of(couples: [(Size, Size)], width: Size, order: Size, count: Size) -> Table {
  (nodes, fit) = (series.nodes(order), series.fitting_matrix(order))
  at_nodes = nodes.map(x => nodes.map(y => series.polynomials_at(0.5 * (x + y), count)))
  halfway = at_nodes.map(
    line => List.filled_by(
      order,
      degree => weighted_sum(fit.chunk(degree, order), j => line[j][..]),
    )
  )
  var values = List.filled(count * width, 0.0)
  for number, (low, high) in couples {
    column = weighted_sum(fit.chunk(low, order), i => halfway[i][high][..])

    // The rest are zero but for rounding.
    for m in low + high..count by 2 { values[m * width + number] = column[m] }
  }

  firsts: List<Size> = List.filled_by(width / lanes, row => {
    if couples.get(row * lanes) is some((low, high)) { low + high } else { count }
  })

  Table { width, values, firsts }
}

fn weighted_sum(weights: [F64], list_at: fn(Size) -> [F64]) -> List<F64> {
  var sum = List.filled(list_at(0).size, 0.0)
  for k, weight in weights {
    for m, value in list_at(k) { sum[m] += weight * value }
  }

  sum
}

// Returns transfers that serve some offsets, which differ only in their signs. Entries below
// `precision` times the kernel's largest value may be left out.
pub fn Sampler.transfers(
  self,
  offsets: [FarOffset],
  width: F64,
  precision: F64,
  kernel: pure fn(F64, F64) -> F64,
) -> List<Transfer> {
  claim serve(result, offsets)

  var transfers = List<Transfer>(), originals = List<Table>()
  for done, offset in offsets {
    invariant serve(transfers, offsets[..done])

    samples = @sample(offset, width, kernel)
    if mirror_use(transfers, originals, offset, samples) is some((k, use)) {
      transfers[k].uses.push(use)
    } else {
      transfers.push(@transfer_from(offset, samples, precision))
      originals.push(samples)
    }
  }

  transfers
}

// Returns the first transfer whose mirror image serves an offset, and how it does.
fn mirror_use(
  transfers: [Transfer],
  originals: [Table],
  offset: FarOffset,
  samples: Table,
) -> (Size, Use)? {
  claim if result is some((_, use)) { use.offset == offset }

  for k, transfer in transfers {
    mirror = mirror_between(transfer.uses[0].offset, offset)
    sign = sign_in_mirror(originals[k], mirror, samples) else continue
    return (k, Use { offset, mirror, sign })
  }

  none
}

table mirror_of(flips_across: Bool, flips_up: Bool) -> Mirror {
  false | false => :neither
  true  | false => :across
  false | true  => :up
  true  | true  => :both
}

fn mirror_between(a: Offset, b: Offset) -> Mirror { mirror_of(a.across != b.across, a.up != b.up) }

// Returns the sign that makes the mirror image of some samples exactly match others, if one does.
fn sign_in_mirror(original: Table, mirror: Mirror, samples: Table) -> F64? {
  last = samples.width - 1
  var are_same = true, are_opposite = true
  for line in 0..=last {
    image = original.values.chunk(if mirror.flips_across { last - line } else { line }, last + 1)
    for at, value in samples.values.chunk(line, last + 1) {
      expected = image[if mirror.flips_up { last - at } else { at }]
      are_same &= value == expected
      are_opposite &= value == -expected
    }
  }

  if are_same { 1.0 } else if are_opposite { -1.0 } else { none }
}

fn Sampler.transfer_from(self, offset: FarOffset, samples: Table, precision: F64) -> Transfer {
  claim result.uses.size == 1 and result.uses[0].offset == offset

  count = @nodes.size
  negligible = precision * largest_magnitude(samples.values)

  // Each product swaps the axes, so two in a row treat both and leave them as they were.
  coefficients = product(product(samples, @fit, count, count), @fit, count, count)
  reach = reach_of(coefficients, 0.25 * negligible)
  height = lanes * @shares.firsts.count(first => first < reach)
  entries = product(product(coefficients, @shares, reach, reach), @shares, reach, height)
  whole = @bands_of(entries.values, @highest_degree(entries, height, negligible))
  largest = largest_entries(whole, negligible)
  bands = List.filled_by(whole.size, band => copy whole[band][..max(largest[band].size, 1)])
  uses: List<Use> = [Use { offset, mirror: :neither, sign: 1.0 }]
  Transfer { uses, matrix: Matrix { bands }, largest }
}

simd fn Sampler.sample(
  self,
  offset: Offset,
  width: F64,
  kernel: pure fn(F64, F64) -> F64,
) -> Table {
  count = @nodes.size
  var values = List.filled(count * count, 0.0)
  for line, node in @nodes {
    dx = (F64(offset.across) + node) * width
    for at in 0..count by lanes {
      nodes = @nodes[at..at + lanes]
      var row: Row = [0.0; lanes]
      for k in 0..lanes { row[k] = kernel(dx, (F64(offset.up) + nodes[k]) * width) }
      values[line * count + at..][..lanes].copy_from(row)
    }
  }

  Table { width: count, values }
}

// Multiplies the transpose of one table by another, using only their first lines. The result has a
// line for each of the left's columns, but only those before `height` are worked out.
simd fn product(left: Table, right: Table, lines: Size, height: Size) -> Table {
  var values = List.filled(left.width * right.width, 0.0)
  for column in 0..height by lanes {
    for row, first in right.firsts {
      if first >= lines { break }
      var sums: [Row; lanes] = [[0.0; lanes]; lanes]
      for line in first..lines {
        factors = left.values[line * left.width + column..][..lanes]
        terms = right.values[line * right.width + row * lanes..][..lanes]
        for i in 0..lanes {
          for k in 0..lanes { sums[i][k] = terms[k].mul_add(factors[i], sums[i][k]) }
        }
      }

      for i in 0..lanes {
        edit part = values[(column + i) * right.width + row * lanes..][..lanes]
        for k in 0..lanes { part[k] = sums[i][k] }
      }
    }
  }

  Table { width: right.width, values }
}

// Returns the number of degrees, along either axis, that hold all the coefficients above a size.
simd fn reach_of(coefficients: Table, negligible: F64) -> Size {
  var reach: Size = 1
  for m in 0..coefficients.width {
    for n, value in coefficients.values.chunk(m, coefficients.width) {
      reach = max(reach, if value.abs() > negligible { max(m, n) + 1 } else { 0 })
    }
  }

  reach
}

// Returns the highest sum of a target's degree and a source's whose entry is above a size.
simd fn Sampler.highest_degree(self, entries: Table, height: Size, negligible: F64) -> Size {
  var highest = 0
  for line, degree in @couple_degrees[..height] {
    values = entries.values.chunk(line, entries.width)[..height]
    var end = 0
    for at, value in values {
      end = max(end, if value.abs() > negligible { at + 1 } else { 0 })
    }

    if end > 0 { highest = max(highest, degree + @couple_degrees[end - 1]) }
  }

  highest
}

// Copies the entries up to a degree into bands.
simd fn Sampler.bands_of(self, entries: [F64], highest: Size) -> List<Band> {
  // The source's coordinates count against the displacement.
  signs = @grid.signs_in(:both)
  var bands = List<Band>()
  for band, places in @places {
    lowest = @grid.terms[band * lanes].degree()
    if lowest > highest { break }
    var rows: Band = List.filled(@ends[min(highest - lowest, @ends.size - 1)], [0.0; lanes])
    for j, edit row in rows {
      for k in 0..lanes { row[k] = signs[j] * entries[places[j][k]] }
    }

    bands.push(rows)
  }

  bands
}

// Returns a transfer's `largest`, as far as those that aren't negligible.
simd fn largest_entries(bands: [Band], negligible: F64) -> List<List<F64>> {
  var lists = List.filled(bands.size, List<F64>()), later = List.filled(bands[0].size, 0.0)
  for band, rows in reverse bands {
    var largest = 0.0
    for j, row in reverse rows {
      var sizes: Row = [0.0; lanes]
      for k in 0..lanes { sizes[k] = row[k].abs() }
      largest = larger(largest, larger(later[j], largest_lane(sizes)))
      later[j] = largest
    }

    lists[band] = copy later[..later.partition_point(size => size > negligible)]
  }

  lists
}

// The claims above are written in these terms.

// Whether some transfers serve these offsets, each as often as it's listed, and no others.
pub spec fn serve(transfers: [Transfer], offsets: [FarOffset]) -> Bool {
  every offset: Offset {
    times_served(transfers, offset) == times_listed(offsets, offset)
  }
}

pub spec fn times_listed(offsets: [FarOffset], offset: Offset) -> Int {
  offsets.count(it => it == offset)
}

pub spec fn times_served(transfers: [Transfer], offset: Offset) -> Int {
  transfers.sum(transfer => times_used(transfer.uses, offset))
}

pub spec fn times_used(uses: [Use], offset: Offset) -> Int {
  uses.count(use => use.offset == offset)
}
