// Tallies every target, by a pass down the targets' tree. A box hands the readings that are near it
// on to its children, and then adds the far ones. So each target meets its nearest readings first,
// and their pull tells how roughly the rest can be taken.
import parallel
import ./cells { Cell }
import ./pulls { Pulls }
import ./tally { Tally }
import ./tree { Node }

// Returns each target's tally, in the user's order.
pub fn tally_all(pulls: Pulls, kernel: pure fn(F64, F64) -> F64) -> List<Tally> {
  tree = pulls.layout.target_tree()
  var sorted = List.filled(tree.indexes.size, Tally {}), given = copy sorted
  gather(pulls, [0], tree.boxes[0], kernel, edit sorted)
  for at, index in tree.indexes { given[index] = sorted[at] }
  given
}

// Adds the readings in some boxes to the tallies of a box of targets.
fn gather(
  pulls: Pulls,
  boxes: [Size],
  targets: Node,
  kernel: pure fn(F64, F64) -> F64,
  edit tallies: [Tally],
) {
  if targets.is_leaf() {
    add_to_each(pulls, boxes, targets, kernel, edit tallies)
    return
  }

  (near, far) = sort_out(pulls, boxes, targets.cell)
  children = pulls.layout.target_tree().boxes[targets.first_child..targets.end_child]
  bounds: List<Int> = children.map(child => child.start - targets.start) + [tallies.size]
  if not near.is_empty() {
    parallel.parts(edit tallies, bounds, (k, edit part) => {
      gather(pulls, near, children[k], kernel, edit part)
    })
  }

  if not far.is_empty() {
    parallel.parts(edit tallies, bounds, (k, edit part) => {
      gather(pulls, far, children[k], kernel, edit part)
    })
  }
}

// Returns the boxes that are near a cell, opened where they can be, and those that are far from it.
fn sort_out(pulls: Pulls, boxes: [Size], cell: Cell) -> (List<Size>, List<Size>) {
  var near = List<Size>(), far = List<Size>()
  for box in boxes {
    node = pulls.layout.source_tree.boxes[box]
    if node.cell.gap_to(cell) >= cell.width {
      far.push(box)
    } else if pulls.has_summary(box) {
      for child in node.first_child..node.end_child { near.push(child) }
    } else {
      near.push(box)
    }
  }

  (near, far)
}

// A run of targets at one place is only tallied once.
fn add_to_each(
  pulls: Pulls,
  boxes: [Size],
  targets: Node,
  kernel: pure fn(F64, F64) -> F64,
  edit tallies: [Tally],
) {
  tree = pulls.layout.target_tree()
  for k in 0..tallies.size {
    place = tree.point(targets.start + k)
    if k > 0 and place == tree.point(targets.start + k - 1) {
      tallies[k] = tallies[k - 1]
    } else {
      pulls.add(boxes, place, tree.scale.cell_at(place), kernel, edit tallies[k])
    }
  }
}
