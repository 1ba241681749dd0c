// Builds random combinations of blocks on a small grid, where edges and faces coincide all the
// time, and compares them with a model that's only a set of cells.

import random
import scatter { FlatPoint, Point, Region, Transform }
import vectors { vec2 }
import ./helpers { box_mesh, is_likely, ones, point_of, tilt, undo }

// A unit cube, square or segment of the grid, as twice the coordinates of its center.
type Cell = [Int; 3]

// For each cell of the region, the piece that a point there is labeled with.
type Cells = Map<Cell, Int>

// A piece's own cells.
data Block { cells: Cells, is_subtracted: Bool = false }

data Model { region: Region, cells: Cells, blocks: List<Block> }

data Span { from: Point, to: Point, cells: Cells }

// Some spans have zero size.
fn span(dimension: Int, edit rng: random.Rng) -> Span {
  var low = [0; 3], high = [0; 3]
  for axis in 0..dimension {
    low[axis] = rng.below(3)
    high[axis] = if rng.chance(0.05) { low[axis] } else { rng.between(low[axis] + 1, 3) }
  }

  var cells = Cells()
  for index in 0..27 {
    var cell = [index % 3, index / 3 % 3, index / 9]
    if any axis in 0..dimension { not (low[axis] <= cell[axis] < high[axis]) } { continue }
    for axis in 0..3 {
      cell[axis] = if axis < dimension { 2 * cell[axis] + 1 } else { 0 }
    }

    cells[cell] = 0
  }

  Span { from: point_of(low), to: point_of(high), cells }
}

fn block(dimension: Int, edit rng: random.Rng) -> Model {
  Span { from, to, cells } = span(dimension, edit rng)
  region = match (dimension, rng.chance(0.5)) {
    (1, _) => scatter.segment(to, from)
    (2, _) => scatter.rectangle(from.xy(), to.xy())
    (_, true) => scatter.box(from, to)
    (_, false) => box_mesh(from, to).solid()
  }

  Model { region, cells, blocks: [Block { cells }] }
}

fn Span.ring(self) -> List<FlatPoint> {
  [@from.xy(), vec2(@to.x, @from.y), @to.xy(), vec2(@from.x, @to.y)]
}

// One shape that buries some of its own rim: a polygon with holes, or a mesh of several shells.
fn compound(dimension: Int, edit rng: random.Rng) -> Model {
  first = span(dimension, edit rng)
  others = List.filled_by(rng.between(1, 3), _ => span(dimension, edit rng))
  var cells = copy first.cells, mesh = box_mesh(first.from, first.to)
  for other in others {
    mesh.add_box(other.from, other.to)
    for cell, _ in other.cells {
      if dimension == 2 { _ = cells.swap_remove(cell) } else { cells[cell] = 0 }
    }
  }

  holes = others.map(hole => hole.ring())
  region = if dimension == 2 { scatter.polygon(first.ring(), holes) } else { mesh.solid() }
  Model { region, cells, blocks: [Block { cells }] }
}

fn combine(left: Model, right: Model, is_union: Bool) -> Model {
  var cells = copy left.cells
  for cell, piece in right.cells {
    if not is_union { _ = cells.swap_remove(cell) }
    if is_union and not cells.has(cell) { cells[cell] = piece + left.blocks.size }
  }

  region = if is_union { left.region.union(right.region) } else { left.region.minus(right.region) }
  added = right.blocks.map(own => Block { ..own, is_subtracted: own.is_subtracted or not is_union })
  Model { region, cells, blocks: left.blocks + added }
}

// Whether one cell is the other, or one of its sides or edges.
fn is_part_of(cell: Cell, other: Cell) -> Bool {
  every axis in 0..3 { (cell[axis] - other[axis]).abs() <= other[axis] % 2 }
}

fn masked(model: Model, mask: Model, is_within: Bool) -> Model {
  var cells = copy model.cells
  cells.retain((cell, _) => mask.cells.any((other, _) => is_part_of(cell, other)) == is_within)
  Model {
    region: if is_within {
      model.region.within(mask.region)
    } else {
      model.region.outside(mask.region)
    },
    cells,
    blocks: model.blocks + mask.blocks.map(own => Block { ..own, is_subtracted: true }),
  }
}

// The sides that belong to just one of the cells, each with that cell's piece.
fn sides_of(cells: Cells) -> Cells {
  var sides = Cells()
  for cell, piece in cells {
    for axis in 0..3 {
      if cell[axis] % 2 == 0 { continue }
      for step in [-1, 1] {
        var side = cell
        side[axis] += step
        if sides.has(side) { _ = sides.swap_remove(side) } else { sides[side] = piece }
      }
    }
  }

  sides
}

// A side goes to its cell's piece if that ends there, and otherwise to the first cutter that does.
fn boundary_of(model: Model) -> Model {
  rims = model.blocks.map(own => sides_of(own.cells))
  var cells = Cells()
  for side, piece in sides_of(model.cells) {
    cells[side] = piece
    if rims[piece].has(side) { continue }
    for other in reverse 0..rims.size {
      if model.blocks[other].is_subtracted and rims[other].has(side) { cells[side] = other }
    }
  }

  Model { region: model.region.boundary(), cells, blocks: model.blocks }
}

fn combination(
  terms: Int,
  edit rng: random.Rng,
  term: fn(edit random.Rng) -> Model fails scatter.Problem,
) -> Model {
  if terms == 1 { return term(edit rng) }
  split = rng.between(1, terms - 1)
  left = combination(split, edit rng, term)
  right = combination(terms - split, edit rng, term)
  combine(left, right, rng.chance(0.65))
}

fn blocks(dimension: Int, edit rng: random.Rng) -> Model {
  combination(rng.between(1, 6), edit rng, (edit source) => block(dimension, edit source))
}

// A curve along the edge of a masked surface may go to either result, so such a surface isn't made
// for a curve's mask. `highest` is the highest dimension that a mask may have.
fn with_masks(dimension: Int, highest: Int, terms: Int, edit rng: random.Rng) -> Model {
  if dimension < 3 and highest > dimension and rng.chance(0.2) {
    return boundary_of(with_masks(dimension + 1, dimension + 1, terms, edit rng))
  }

  if terms == 1 {
    is_compound = dimension > 1 and rng.chance(0.3)
    return if is_compound { compound(dimension, edit rng) } else { block(dimension, edit rng) }
  }

  split = rng.between(1, terms - 1)
  left = with_masks(dimension, highest, split, edit rng)
  if rng.chance(0.4) {
    return combine(left, with_masks(dimension, highest, terms - split, edit rng), true)
  }

  theirs = rng.between(dimension, highest)
  mask = if dimension < theirs < highest and rng.chance(0.4) {
    boundary_of(with_masks(3, 3, terms - split, edit rng))
  } else {
    with_masks(theirs, if theirs > dimension { theirs } else { highest }, terms - split, edit rng)
  }

  masked(left, mask, rng.chance(0.6))
}

fn cell_of(point: Point) -> Cell { [doubled(point.x), doubled(point.y), doubled(point.z)] }

fn doubled(x: F64) -> Int {
  center = if x.is_near(x.round(), 1e-8) { x.round() } else { x.floor() + 0.5 }
  (2.0 * center).to_int() else panic("a point isn't finite")
}

// Returns how the region's points differ from the model, if they do.
fn mismatch(model: Model, transform: Transform, edit rng: random.Rng) -> Text? {
  sampler = model.region.transformed(transform).prepare() catch :zero_size {
    return if model.cells.is_empty() { none } else { "it was said to have zero size" }
  }

  if model.cells.is_empty() {
    _ = sampler.sample(edit rng, 1, max_attempts: 2000) catch _ { return none }
    return "an empty region gave a point"
  }

  samples = sampler.sample(edit rng, 200 * model.cells.size)
  var counts = Map<Cell, Int>()
  for sample in samples {
    cell = cell_of(undo(transform, sample.point))
    piece = model.cells.get(cell) else return "{sample.point} is outside"
    if sample.piece != piece { return "{cell} was labeled {sample.piece}" }
    counts.increment(cell)
  }

  for cell, _ in model.cells {
    hits = counts.get(cell) else 0
    if not is_likely(hits, samples.size, 1.0 / F64(model.cells.size)) { return "{cell} got {hits}" }
  }

  none
}

// Turning and moving the grid leaves its faces only a rounding error apart.
fn any_transform() -> Transform { each(Transform.identity(), tilt(ones * 0.7, ones * 1234.5)) }

test "unions and differences of blocks cover their cells evenly" {
  var rng = random.new(each(0..40))
  expect mismatch(blocks(each(1, 2, 3), edit rng), any_transform(), edit rng) == none
}

test "boundaries, and their unions and differences, cover their cells evenly" {
  var rng = random.new(each(0..30))
  dimension = each(2, 3)
  model = combination(
    rng.between(1, 3),
    edit rng,
    (edit source) => boundary_of(blocks(dimension, edit source)),
  )
  expect mismatch(model, any_transform(), edit rng) == none
}

test "a boundary can be combined with shapes of its own dimension" {
  var rng = random.new(each(0..10))
  dimension = each(2, 3)
  rim = boundary_of(blocks(dimension, edit rng))
  flat = blocks(dimension - 1, edit rng)
  model = each(combine(rim, flat, false), combine(flat, rim, true))
  expect mismatch(model, any_transform(), edit rng) == none
}

test "polygons with holes and meshes of several shells agree too, alone or combined" {
  var rng = random.new(each(0..12))
  dimension = each(2, 3)
  model =
    combination(rng.between(1, 3), edit rng, (edit source) => compound(dimension, edit source))
  expect mismatch(each(model, boundary_of(model)), any_transform(), edit rng) == none
}

test "masks of any dimension keep just their cells, however they nest" {
  dimension = each(1, 2, 3)
  var rng = random.new(10_000 * dimension + each(0..50))
  model = with_masks(dimension, 3, rng.between(2, 7), edit rng)
  expect mismatch(model, any_transform(), edit rng) == none
}
