// Turns random numbers into points, by rejection: an attempt picks an element by its weight and
// draws a point from it, and may then miss. The next attempt picks again, and doesn't retry the
// same element, or one that often misses would get more than its share.
//
// With a step, the point is then snapped. If that takes it out of the region, the attempt misses.

part provenance

import random
import ../geometry/crop { Crop, Fit }
import ../geometry/element { Element }
import ../geometry/grid { Grid }
import ../geometry/measures { Bounds, Point }
import ../geometry/shape { has_size }
import ./territory {
  Scratch, Spot, Territory, every_part_has_a_patch, has_snapped, parts_of, patch_is_from_its_shape,
  stands_for,
}
import ./layout { Layout, Patch }
import ./roles { Role }
import ./term { Term, shapes_before, shapes_of }
import ./lottery { Fraction, Lottery }

pub data Sample {
  point: Point,
  // The shape that the point came from. Shapes count from 0, from left to right as they were
  // combined, and those that were subtracted, are in a mask or have zero size count too.
  piece: Size,
  // Which triangle of a mesh or segment of a polyline the point is on, if it's on one.
  part: Size?,
}

// A request's budget ran out when it had found only some of its points.
pub data OutOfAttempts { requested: Size, found: Size, attempts: Size }

OutOfAttempts is Shown {
  fn text(self) -> Text {
    "max_attempts ran out: {@attempts} attempts found {@found} of {@requested} points"
  }
}

// A region that's ready to draw from. Drawing doesn't change it.
pub type Sampler {
  territory: Territory,
  // The patch that each of the lottery's entries stands for.
  sources: List<Int>,
  // For each patch, what's drawn from in its place, if only a part of it is.
  crops: List<Frozen<Crop>?>,
  lottery: Lottery,
  // This is none unless points are snapped.
  grid: Grid?,
}
  // Each patch of a kept term is in the lottery once, unless it misses its window, and no other one
  // is.
  claim @sources == source_patches(@territory)
  claim @crops.size == @territory.layout.patches.size
  claim every index, patch in @territory.layout.patches {
    if @crops[index] is some(crop) { is_crop_of(crop, patch.element) }
  }

// Returns none if there's nothing to draw from.
pub fn prepare(take territory: Territory, take grid: Grid?) -> Sampler? {
  claim (result is none) == source_patches(territory).is_empty()
  claim if result is some(sampler) {
    identical(sampler.territory, territory) and identical(sampler.grid, grid)
  }

  layout = territory.layout
  var sources = List<Int>()
  for index, patch in layout.patches {
    if layout.roles[patch.term] is :kept and not territory.misses_window(patch) {
      sources.push(index)
    }
  }

  fit: Fit = if territory.is_narrowed() { :close } else { :plain }
  var crops: List<Frozen<Crop>?> = List.filled(layout.patches.size, none)
  for index in sources {
    patch = layout.patches[index]
    crops[index] = crop_of(patch.element, territory.padded_window(patch), fit)
  }

  lottery = try Lottery.new(sources.map(index => {
    if crops[index] is some(crop) { crop.weight() } else { layout.patches[index].element.weight() }
  }))

  Sampler { territory, sources, crops, lottery, grid }
}

fn crop_of(element: Element, window: Bounds?, fit: Fit) -> Frozen<Crop>? {
  claim if result is some(crop) { is_crop_of(crop, element) }

  Crop.new(element, try window, fit)
}

// Returns exactly `count` independent, uniform points, or fails. Unless `max_attempts` is given,
// the budget is 1,000 attempts for each point and 10,000 more.
pub fn Sampler.sample(
  self,
  edit rng: random.Rng,
  count: Size,
  max_attempts: Size? = none,
) -> List<Sample> fails OutOfAttempts {
  spec allowed = budget_for(count, max_attempts)

  claim if succeeds { result.size == count }
  claim Sampler.attempt.calls.size <= allowed
  claim if fails OutOfAttempts(report) { is_true_report(report, count, allowed) }
  claim if succeeds {
    every sample in result { is_rightful(self, sample) and is_on_grid(self, sample.point) }
  }

  @sample_with(() => rng.float(), count, max_attempts)
}

// Like `sample`, for any source of uniform numbers. Each attempt calls `next` five times.
pub fn Sampler.sample_with(
  self,
  next: fn() -> Fraction,
  count: Size,
  max_attempts: Size? = none,
) -> List<Sample> fails OutOfAttempts {
  spec allowed = budget_for(count, max_attempts)

  claim if succeeds { result.size == count }
  claim Sampler.attempt.calls.size <= allowed
  claim if fails OutOfAttempts(report) { is_true_report(report, count, allowed) }
  claim if succeeds {
    every sample in result { is_rightful(self, sample) and is_on_grid(self, sample.point) }
  }

  budget = max_attempts else default_budget(count)
  var samples = List<Sample>(), attempts: Size = 0, scratch = Scratch {}
  while samples.size < count {
    decreases budget - attempts

    if attempts >= budget {
      fail OutOfAttempts { requested: count, found: samples.size, attempts }
    }

    attempts += 1
    choice = next()
    numbers: [Fraction; 4] = [next(), next(), next(), next()]
    if @attempt(choice, numbers, edit scratch) is some(sample) { samples.push(sample) }
  }

  samples
}

// A request only gives up once the whole budget is spent, and says how many attempts found a point.
spec fn is_true_report(report: OutOfAttempts, count: Size, allowed: Int) -> Bool {
  report.requested == count
    and report.found < count
    and report.found == Sampler.attempt.calls.count(call => call.result is some(some(_)))
    and report.attempts == allowed
    and Sampler.attempt.calls.size == allowed
}

spec fn budget_for(count: Size, max_attempts: Size?) -> Int {
  if max_attempts is some(given) { given } else { min(1000 * count + 10_000, 1 << 56) }
}

fn default_budget(count: Size) -> Size {
  Size(min(1000 * i128(count) + 10_000, 1 << 56))  // No Size is larger.
}

fn Sampler.attempt(
  self,
  choice: Fraction,
  numbers: [Fraction; 4],
  edit scratch: Scratch,
) -> Sample? {
  claim if result is some(sample) { is_rightful(self, sample) and is_on_grid(self, sample.point) }

  // It only misses if the element does, if the point isn't the patch's own, or if snapping takes it
  // out of the region.
  claim if result is none and @sources.get(@lottery.pick(choice)) is some(index) {
    if @draw(index, numbers) is some(point) {
      not @territory.owns(index, point) or is_snapped_out(self, index, point)
    }
  }

  drawn = @sources[@lottery.pick(choice)]
  var spot = try @territory.settle(drawn, try @draw(drawn, numbers), edit scratch)
  if @grid is some(grid) {
    spec before = spot
    spot = try @territory.snap(spot, grid, edit scratch)
    proof snapping_keeps_rights(self, before, spot)
  }

  patch = @territory.layout.patches[spot.patch]
  Sample { point: spot.point, piece: patch.piece, part: patch.part }
}

fn Sampler.draw(self, index: Int, numbers: [Fraction; 4]) -> Point? {
  proved require 0 <= index < @territory.layout.patches.size

  claim if result is some(point) {
    is_drawn_from(@territory.layout.patches[index].element, point)
  }

  if @crops[index] is some(crop) { return crop.draw(numbers) }
  @territory.layout.patches[index].element.draw(numbers)
}
