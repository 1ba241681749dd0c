// Cuts a polygon with holes into triangles that don't overlap.
//
// A line sweeps upward, and stops at each vertex and wherever two edges cross. In the band between
// two stops the edges keep their order, so the inside is a row of trapezoids. Nothing is assumed
// about the rings: they may run either way, and touch or cross themselves and each other.
//
// The time taken is the number of stops times the number of edges that the line meets at once.

import vectors { vec2 }
import ./measures { FlatPoint }

// `winding` is 1 if the ring runs up this edge, and -1 if it runs down.
data Edge { low: FlatPoint, high: FlatPoint, ring: Size, winding: Int }

// An edge that the line meets, and its x at the bottom and the top of the current band.
data Crossing { edge: Size, ring: Size, winding: Int, bottom: F64, top: F64, latest: Size? = none }

// The area between two edges, from one height to another.
data Trapezoid { left: Size, right: Size, bottom: F64, top: F64 }

type Sweep {
  // These are in the order that the line reaches them.
  edges: List<Edge>,
  crossings: List<Crossing> = [],
  // How often each ring winds around the current point of a band.
  windings: List<Int>,
  trapezoids: List<Trapezoid> = [],
}

// Returns triangles that cover what the first ring winds around and none of the others do. Some may
// have no area.
pub fn triangulate(rings: [List<FlatPoint>]) -> List<[FlatPoint; 3]> {
  var sweep = Sweep { edges: edges_of(rings), windings: List.filled(rings.size, 0) }
  var heights = sweep.edges.flat_map(edge => [edge.low.y, edge.high.y])
  heights.sort_by(height => height)
  heights.dedup()

  var next: Size = 0
  for band in 1..heights.size {
    (bottom, top) = (heights[band - 1], heights[band])
    sweep.crossings.retain(crossing => sweep.edges[crossing.edge].high.y > bottom)
    while sweep.edges.get(next) is some(edge) and edge.low.y <= bottom {
      decreases sweep.edges.size - next

      x = edge.low.x
      sweep.crossings.push(Crossing {
        edge: next,
        ring: edge.ring,
        winding: edge.winding,
        bottom: x,
        top: x,
      })

      next += 1
    }

    sweep.cover(bottom, top)
  }

  sweep.trapezoids.flat_map(trapezoid => sweep.halves(trapezoid))
}

// A level edge bounds no trapezoid's side, so it's left out.
fn edges_of(rings: [List<FlatPoint>]) -> List<Edge> {
  var edges = List<Edge>()
  for ring, points in rings {
    for index, from in points {
      to = points[(index + 1) % points.size]
      if from.y < to.y { edges.push(Edge { low: from, high: to, ring, winding: 1 }) }
      if from.y > to.y { edges.push(Edge { low: to, high: from, ring, winding: -1 }) }
    }
  }

  edges.sort_by(edge => edge.low.y)
  edges
}

// This is exact at both ends, so that edges which share a vertex meet there.
fn Edge.x_at(self, y: F64) -> F64 {
  if y == @high.y { return @high.x }
  @low.x + (@high.x - @low.x) * ((y - @low.y) / (@high.y - @low.y))
}

// Covers a band that has no vertex in it, though edges may cross there.
fn Sweep.cover(edit self, bottom: F64, top: F64) {
  @measure(bottom, top)
  @crossings.sort_with((a, b) => a.bottom < b.bottom or (a.bottom == b.bottom and a.top < b.top))
  stops = meeting_heights(@crossings, bottom, top)
  if stops.is_empty() { return @fill(bottom, top) }

  var from = bottom
  for to in stops + [top] {
    if to <= from { continue }
    @measure(from, to)

    // Rounding blurs the order where two edges meet, but not halfway between the stops.
    @crossings.sort_with((a, b) => a.bottom + a.top < b.bottom + b.top)
    @fill(from, to)
    from = to
  }
}

fn Sweep.measure(edit self, bottom: F64, top: F64) {
  for edit crossing in @crossings {
    crossing.bottom = @edges[crossing.edge].x_at(bottom)
    crossing.top = @edges[crossing.edge].x_at(top)
  }
}

// Returns the heights in a band where edges cross, in ascending order. The edges are given in their
// order at the bottom, so each swap that it takes to sort them by the top is a pair that crosses.
fn meeting_heights(crossings: [Crossing], bottom: F64, top: F64) -> List<F64> {
  var heights = List<F64>()
  if every i in 1..crossings.size { crossings[i - 1].top <= crossings[i].top } { return heights }

  var order = copy crossings
  for start in 1..order.size {
    for at in reverse 0..start {
      (below, above) = (order[at + 1].bottom - order[at].bottom, order[at].top - order[at + 1].top)
      if above <= 0.0 { break }
      heights.push(min(bottom + (top - bottom) * (below / (below + above)), top))
      order.swap(at, at + 1)
    }
  }

  heights.sort_by(height => height)
  heights
}

// Adds the trapezoids of a band whose edges are in order and don't cross.
fn Sweep.fill(edit self, bottom: F64, top: F64) {
  var holes = 0, left: Size? = none
  for index in 0..@crossings.size {
    Crossing { ring, winding, .. } = @crossings[index]
    before = @windings[ring]
    @windings[ring] = before + winding
    if ring > 0 { holes += Int(before + winding != 0) - Int(before != 0) }

    if @windings[0] != 0 and holes == 0 {
      left = left else index
    } else if left.take() is some(start) {
      @add(start, @crossings[index].edge, bottom, top)
    }
  }
}

// Extends the trapezoid below if it has the same sides, so that there are about as many trapezoids
// as vertices, and not as many as there are in all the bands.
fn Sweep.add(edit self, left: Size, right: Size, bottom: F64, top: F64) {
  edit crossing = @crossings[left]
  if crossing.latest is some(latest) {
    edit below = @trapezoids[latest]
    if below.right == right and below.top == bottom {
      below.top = top
      return
    }
  }

  crossing.latest = @trapezoids.size
  @trapezoids.push(Trapezoid { left: crossing.edge, right, bottom, top })
}

fn Sweep.halves(self, trapezoid: Trapezoid) -> List<[FlatPoint; 3]> {
  Trapezoid { left, right, bottom, top } = trapezoid
  (a, b) = (vec2(@edges[left].x_at(bottom), bottom), vec2(@edges[right].x_at(bottom), bottom))
  (c, d) = (vec2(@edges[right].x_at(top), top), vec2(@edges[left].x_at(top), top))
  [[a, b, c], [a, c, d]]
}
