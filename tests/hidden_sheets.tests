// An earlier curve or surface hides a later one exactly where it isn't itself cut away.

import random
import scatter { OutOfAttempts, Region, Sample, Transform }
import vectors { vec2, vec3 }
import ./helpers { draw, draw_briskly, is_likely, move, ones, origin, piece_has_share, tilt }

const tolerance = 0.001

fn sheet(is_segment: Bool, height: F64, width: F64 = 1.0) -> Region {
  flat = if is_segment {
    scatter.segment(vec3(0.0, 0.0, 0.0), vec3(width, 0.0, 0.0))
  } else {
    scatter.rectangle(vec2(0.0, 0.0), vec2(width, 1.0))
  }

  flat.transformed(move(vec3(0.0, 0.0, height)))
}

fn with_cutter(height: F64, width: F64 = 1.0) -> List<Sample> {
  is_segment = each(false, true)
  cut = sheet(is_segment, 0.0).minus(sheet(is_segment, height, width))
  draw_briskly(cut.union(sheet(is_segment, 0.0006)), tolerance)
}

test "a sheet that's cut away hides nothing" {
  expect piece_has_share(with_cutter(-0.0006), 2, 1.0)
}

test "a sheet hides another though its cutter is only close to that one" {
  expect piece_has_share(with_cutter(0.0012), 0, 1.0)
}

test "a sheet that's half cut away hides half of another" {
  samples = with_cutter(-0.0006, 0.5)
  expect piece_has_share(samples, 2, 0.5)
  expect samples.all(sample => sample.piece == if sample.point.x < 0.5 { 2 } else { 0 })
}

type Kind = segment | circle | outline | triangle | polygon | disk | sphere | shell

// Figures of one kind have about the same size, and are as far apart as their heights.
fn figure(kind: Kind, height: F64) -> Region {
  match kind {
    :segment => sheet(true, height)
    :circle => scatter.circle(origin.xy(), 1.0 + height)
    :outline => sheet(false, height).boundary()
    :triangle => layers([height])
    :polygon => sheet(false, height)
    :disk => scatter.disk(origin.xy(), 1.0).transformed(move(vec3(0.0, 0.0, height)))
    :sphere => scatter.sphere(origin, 1.0 + height)
    :shell => scatter.ball(origin, 1.0 + height).union(scatter.ball(origin, 0.1)).boundary()
  }
}

fn layers(heights: [F64]) -> Region {
  corners = heights.flat_map(z => [vec3(0.0, 0.0, z), vec3(1.0, 0.0, z), vec3(0.0, 1.0, z)])
  scatter.mesh_surface(corners, List.filled_by(heights.size, i => [3 * i, 3 * i + 1, 3 * i + 2]))
}

// A figure's height, and those of the figures that are subtracted from it.
data Layer { height: F64, cutters: List<F64> }

fn any_heights(count: Int, edit rng: random.Rng) -> List<F64> {
  List.filled_by(count, _ => 0.6 * tolerance * F64(rng.below(4)))
}

fn Layer.is_left(self) -> Bool {
  not @cutters.any(cutter => cutter.is_near(@height, tolerance))
}

// Returns the layers that aren't cut away, and that no earlier one hides.
fn visible(stack: [Layer]) -> List<Int> {
  List.filled_by(stack.size, at => Int(at)).filter(at => {
    stack[at].is_left()
      and not stack[..at].any(
        other => other.is_left() and other.height.is_near(stack[at].height, tolerance)
      )
  })
}

// Whether the points are shared evenly among just these labels.
fn is_shared_by(region: Region, labels: [Int], label: fn(Sample) -> Int?) -> Bool {
  placed = region.transformed(each(Transform.identity(), tilt(ones, ones)))
  samples = draw_briskly(
    placed,
    tolerance,
    max(100 * labels.size, 10),
  ) catch OutOfAttempts(report) {
    return labels.is_empty() and report.found == 0
  }

  counts = labels.map(own => samples.count(sample => label(sample) == own))
  counts.sum() == samples.size
    and counts.all(count => is_likely(count, samples.size, 1.0 / F64(labels.size)))
}

test "in any stack of figures, those count that are left and overlap no earlier one that is" {
  kind = each(Kind.all)
  var rng = random.new(100 * Int(kind) + each(0..15))
  stack = any_heights(4, edit rng).map(height => {
    Layer { height, cutters: any_heights([0, 1, 1, 1, 2][rng.below(5)], edit rng) }
  })

  var region: Region? = none, pieces = List<Int>(), figures = 0
  for layer in stack {
    var rest = figure(kind, layer.height)
    for cutter in layer.cutters { rest = rest.minus(figure(kind, cutter)) }
    region = if region is some(earlier) { earlier.union(rest) } else { rest }
    pieces.push(if kind is :shell { 2 * figures } else { figures })
    figures += 1 + layer.cutters.size
  }

  expect region is some(whole)
    and is_shared_by(whole, visible(stack).map(at => pieces[at]), sample => sample.piece)
}

test "of a mesh's stacked triangles, those count that are left and overlap no earlier one that is" {
  var rng = random.new(each(0..30))
  (heights, cutters) = (any_heights(4, edit rng), any_heights(1, edit rng))
  parts = visible(heights.map(height => Layer { height, cutters }))
  expect is_shared_by(layers(heights).minus(layers(cutters)), parts, sample => sample.part)
}

test "of two close rims of one boundary, the first that isn't cut away counts" {
  heights = each([0.0, 0.0006], [0.0006, 0.0])
  cutter = each(-0.0006, 0.0003, 0.0012)
  balls = scatter.ball(origin, 1.0 + heights[0]).union(scatter.ball(origin, 1.0 + heights[1]))
  pieces = visible(heights.map(height => Layer { height, cutters: [cutter] }))
  expect is_shared_by(balls.boundary().minus(figure(:sphere, cutter)), pieces, s => s.piece)
}

test "a wall that a boundary leaves out hides nothing" {
  wall = scatter.ball(origin, 1.0005).minus(scatter.ball(origin, 1.0)).boundary()
  expect is_shared_by(wall.union(figure(:sphere, each(-0.0008, 0.0013))), [2], s => s.piece)
}

test "a sheet that only its own rounding lets a cutter reach hides nothing" {
  plain = scatter.polygon([vec2(0.0, 0.0), vec2(1.0, 0.0), vec2(0.0, 1.0)], [[vec2(1e3, 0.0)]])
  region = plain.minus(layers([1e-12])).union(layers([0.0]))
  expect piece_has_share(draw_briskly(region, count: 100), 2, 1.0)
}

test "a cutter's own cutter is judged at the point that's being cut" {
  (a, c, d) = (sheet(false, 0.0), sheet(false, 0.0006), sheet(false, 0.0012))
  var rng = random.new(1)
  nothing = each(c.minus(d), a.minus(c.minus(d))).prepare(tolerance)
  expect nothing.sample(edit rng, 1, 5000) fails OutOfAttempts { found: 0, attempts: 5000, .. }
  expect piece_has_share(draw(a.minus(d), 10_000, tolerance), 0, 1.0)
}
