// Random elements and windows.

import random
import vectors { vec2, vec3 }
import extra/space { Mat3 }
import ../sampling/lottery { Fraction }
import ../tests/helpers { any_point }
import ./element { Element }
import ./measures { Bounds, Point, Triangle }
import ./placement { Transform }
import ./shape { Form, Shape }

pub type Kind = segment | triangle | circle | sphere | polygon | disk | box | ball | mesh

pub fn any_numbers(edit rng: random.Rng) -> [Fraction; 4] {
  [rng.float(), rng.float(), rng.float(), rng.float()]
}

fn any_tetrahedron(edit rng: random.Rng) -> List<Triangle> {
  [a, b, c, d] = [
    any_point(edit rng),
    any_point(edit rng),
    any_point(edit rng),
    any_point(edit rng),
  ]
  [[a, c, b], [a, b, d], [a, d, c], [b, c, d]]
}

pub fn any_element(kind: Kind, edit rng: random.Rng) -> Element {
  form: Form = match kind {
    :segment => :polyline([any_point(edit rng), any_point(edit rng)])
    :triangle => :mesh_surface(any_tetrahedron(edit rng))
    :circle | :disk => :ellipse(vec2(0.0, 0.0), vec2(1.0, 1.0))
    :sphere | :ball => :ellipsoid(Point.zero(), vec3(1.0, 1.0, 1.0))
    :polygon => :polygon([List.filled_by(7, _ => any_point(edit rng).xy())])
    :box => :box(Point.zero(), vec3(1.0, 1.0, 1.0))
    :mesh => {
      triangles = any_tetrahedron(edit rng) + any_tetrahedron(edit rng)
      :mesh_solid(triangles, List.filled_by(4 * rng.between(1, 2), number => number))
    }
  }

  var shape = Shape.new(form)
  linear = Mat3 {
    x: any_point(edit rng) * 3.0,
    y: any_point(edit rng) * 2.0,
    z: any_point(edit rng),
  }

  shape.placement = shape.placement.followed_by(Transform { linear, at: any_point(edit rng) })
  parts = if kind is :circle | :sphere { shape.rim() } else { shape.parts() }
  parts[0].element
}

// Returns a window around one of the element's points.
pub fn any_window(element: Element, reach: Point, edit rng: random.Rng) -> Bounds {
  loop {
    near = element.draw(any_numbers(edit rng)) else continue
    (below, above) = (any_point(edit rng).abs() * reach, any_point(edit rng).abs() * reach)
    return Bounds { low: near - below, high: near + above }
  }
}
