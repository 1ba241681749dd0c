import random
import scatter { Fraction, OutOfAttempts }
import vectors { vec2, vec3 }
import ./helpers { draw, origin, rectangle }

test "a request gets all its points, or is told that its budget ran out" (count: u8, budget: u8) {
  sampler = scatter.ball(origin, 1.0).prepare()
  var rng = random.new(1)
  if budget >= count {
    expect sampler.sample(edit rng, count, max_attempts: Int(budget)).size == count
  } else {
    expect sampler.sample(edit rng, count, max_attempts: Int(budget)) fails OutOfAttempts {
      requested: Int(count),
      found: Int(budget),
      attempts: Int(budget),
    }
  }
}

test "a seed gives the same points, however they're split into requests" {
  region = scatter.ball(origin, 1.0)
  sampler = region.prepare()
  var rng = random.new(1)
  first = sampler.sample(edit rng, 3)
  expect first + sampler.sample(edit rng, 7) == draw(region, 10)
}

fn quarter(edit calls: Int) -> Fraction {
  calls += 1
  0.25
}

test "the caller can supply the numbers" {
  sampler = scatter.box(origin, vec3(2.0, 4.0, 8.0)).prepare()
  var calls = 0
  samples = sampler.sample_with(() => quarter(edit calls), 2)
  expect calls == 10 and samples.all(sample => sample.point == vec3(0.5, 1.0, 2.0))
}

test "a miss takes five numbers too, and a request for no points takes none" {
  ball = scatter.ball(origin, 1.0)
  sampler = ball.minus(ball).prepare()
  var calls = 0
  expect sampler.sample_with(() => quarter(edit calls), 2, 7) fails OutOfAttempts {
    requested: 2,
    found: 0,
    attempts: 7,
  }

  expect calls == 35
  expect sampler.sample_with(() => quarter(edit calls), 0, each(7, none)).is_empty()
  expect calls == 35
}

test "a region with nothing left runs out of attempts, and says so" {
  ball = scatter.ball(origin, 1.0)
  var rng = random.new(1)
  expect ball.minus(ball).prepare().sample(edit rng, 2) fails OutOfAttempts {
    requested: 2,
    found: 0,
    attempts: 12_000,
  }
}

test "failures explain themselves" {
  report = OutOfAttempts { requested: 9, found: 2, attempts: 50 }
  expect "{report}" == "max_attempts ran out: 50 attempts found 2 of 9 points"
  expect "{scatter.Problem.missing_vertex(4)}"
    == "triangle 4 refers to a vertex that the mesh doesn't have"
}

test "README.md's example gives the points that it shows" {
  var rng = random.new(7)
  sampler = rectangle(0.0, 0.0, 10.0, 6.0).union(scatter.disk(vec2(10.0, 3.0), 3.0)).prepare()
  lines = sampler.sample(edit rng, 5).map(tree => {
    "({tree.point.x.to_fixed(2)}, {tree.point.y.to_fixed(2)}) in piece {tree.piece}"
  })

  expect lines == [
    "(10.90, 3.36) in piece 1",
    "(3.29, 0.37) in piece 0",
    "(7.23, 2.80) in piece 0",
    "(3.49, 4.09) in piece 0",
    "(6.31, 3.54) in piece 0",
  ]
}
