import ./cells { Scale }
import ./samples { Shape, points_in }

const cheap_grids = Costs { point_and_grid: 4.0, two_grids: 10.0 }

fn tree_of(shape: Shape, count: Size, seed: Int, leaf_size: Int) -> Tree {
  Tree.new(points_in(shape, count, seed), point => point, Scale.covering(2e12), leaf_size)
}

test "every pair is accounted for once, and boxes that touch are summed directly" {
  targets = tree_of(each(Shape.all), 60, 1, 3)
  sources = tree_of(each(Shape.all), 50, 2, 3)
  plan = Plan.new(targets, sources, cheap_grids)
  var visits = List.filled(60 * 50, 0)
  for at, target in targets.boxes {
    for interaction in plan.acting_on(at) {
      source = sources.boxes[interaction.source]
      expect interaction.route is :direct or target.cell.gap_to(source.cell) > 0
      for t in targets.indexes[target.start..target.end] {
        for s in sources.indexes[source.start..source.end] { visits[t * 50 + s] += 1 }
      }
    }
  }

  expect visits.all(count => count == 1)
}

test "uneven points use every route" {
  plan = Plan.new(tree_of(:clusters, 400, 1, 6), tree_of(:clusters, 400, 2, 6), cheap_grids)
  expect Route.all.all(route => plan.interactions.any(interaction => interaction.route == route))
}

test "the pairs that are summed directly grow with the points, and not with their square" {
  shape = each(Shape.square, :ring, :line, :clusters, :outlier, :far_away)
  tree = tree_of(shape, 4000, 1, 8)
  direct = Plan.new(tree, tree, cheap_grids).interactions.filter(it => it.route is :direct)
  expect direct.sum(it => tree.boxes[it.target].size() * tree.boxes[it.source].size()) < 80 * 4000
}
