// An earlier curve or surface hides a later one exactly where it isn't itself cut away.

import scatter { Region, Sample }
import vectors { vec2, vec3 }
import ./helpers { draw_briskly, move, piece_has_share }

const tolerance = 0.001

fn sheet(is_segment: Bool, height: F64, width: F64 = 1.0) -> Region {
  flat = if is_segment {
    scatter.segment(vec3(0.0, 0.0, 0.0), vec3(width, 0.0, 0.0))
  } else {
    scatter.rectangle(vec2(0.0, 0.0), vec2(width, 1.0))
  }

  flat.transformed(move(vec3(0.0, 0.0, height)))
}

fn with_cutter(height: F64, width: F64 = 1.0) -> List<Sample> {
  is_segment = each(false, true)
  cut = sheet(is_segment, 0.0).minus(sheet(is_segment, height, width))
  draw_briskly(cut.union(sheet(is_segment, 0.0006)), tolerance)
}

test "a sheet that's cut away hides nothing" {
  expect piece_has_share(with_cutter(-0.0006), 2, 1.0)
}

test "a sheet hides another though its cutter is only close to that one" {
  expect piece_has_share(with_cutter(0.0012), 0, 1.0)
}

test "a sheet that's half cut away hides half of another" {
  samples = with_cutter(-0.0006, 0.5)
  expect piece_has_share(samples, 2, 0.5)
  expect samples.all(sample => sample.piece == if sample.point.x < 0.5 { 2 } else { 0 })
}
