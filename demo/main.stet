// Prints an SVG picture of points in and on six regions, colored by the piece that they came from.

import markup
import math { tau }
import random
import scatter { FlatPoint, Point, Region }
import vectors { vec2, vec3 }
import extra/space

const colors: List<Text> = ["#1b7f5c", "#d9541e", "#3556c4"]

fn star(points: Size, outer: F64, inner: F64) -> List<FlatPoint> {
  List.filled_by(2 * points, i => {
    angle = tau * F64(i) / F64(2 * points)
    vec2(angle.sin(), angle.cos()) * if i % 2 == 0 { outer } else { inner }
  })
}

// A star with a hole, joined to one disk and bitten by another.
fn badge() -> Region {
  scatter.polygon(star(5, 1.0, 0.55), [star(2, 0.25, 0.25)])
    .union(scatter.disk(vec2(0.5, -0.35), 0.45))
    .minus(scatter.disk(vec2(-0.5, -0.2), 0.2))
}

fn pyramid() -> Region {
  corners = [
    vec3(-0.8, -0.7, 0.5),
    vec3(0.8, -0.7, 0.5),
    vec3(0.0, -0.7, -0.9),
    vec3(0.0, 0.9, 0.0),
  ]
  scatter.mesh_solid(corners, [[0, 2, 1], [0, 1, 3], [1, 2, 3], [2, 0, 3]])
}

// Two balls, with the top cut off one.
fn bubbles() -> Region {
  scatter.ball(vec3(-0.35, 0.0, 0.0), 0.6)
    .union(scatter.ball(vec3(0.45, 0.0, 0.0), 0.5))
    .minus(scatter.box(vec3(-1.0, 0.3, -0.7), vec3(0.2, 0.7, 0.7)))
}

// Draws a region as it's seen from the front, in one cell of a grid that's three cells wide.
fn panel(cell: Int, title: Str, region: Region, count: Size, edit rng: random.Rng) -> Html {
  var dots = List<Html>()
  for sample in region.prepare().sample(edit rng, count) {
    (x, y) = ((sample.point.x * 130.0).to_fixed(1), (sample.point.y * -130.0).to_fixed(1))
    dots.push("<circle cx='{x}' cy='{y}' r='1' fill='{colors[sample.piece]}'/>")
  }

  (left, top) = (150 + 300 * (cell % 3), 150 + 320 * (cell / 3))
  "<g transform='translate({left} {top})'>{dots}<text y='150' text-anchor='middle'>{title}</text></g>"
}

fn main() {
  var rng = random.new(7)
  rotation = space.Quat.from_euler(:yxz, 0.4, 0.5, 0.0)
  view =
    scatter.Transform.from_scale_rotation_translation(vec3(1.0, 1.0, 1.0), rotation, Point.zero())
  egg = scatter.ellipsoid(Point.zero(), vec3(1.0, 0.5, 0.5))
  panels = [
    panel(0, "In a polygon and disks", badge(), 4000, edit rng),
    panel(1, "On their edge", badge().boundary(), 900, edit rng),
    panel(2, "On an ellipsoid", egg.boundary(), 3000, edit rng),
    panel(3, "In a mesh", pyramid().transformed(view), 3000, edit rng),
    panel(4, "In two balls, less a box", bubbles().transformed(view), 4000, edit rng),
    panel(5, "On their surface", bubbles().boundary().transformed(view), 4000, edit rng),
  ]

  picture: Html = "<svg xmlns='http://www.w3.org/2000/svg' viewBox='0 0 900 640' font-family='sans-serif'>{panels}</svg>"
  Console.print(picture.text())
}
