// Turns random numbers into points, by rejection: an attempt picks an element by its weight and
// draws a point from it, and may then miss. The next attempt picks again, and doesn't retry the
// same element, or one that often misses would get more than its share.

import random
import ../geometry/element { Element }
import ../geometry/measures { Point }
import ./lottery { Fraction, Lottery }

pub data Sample { point: Point }

// A request's budget ran out when it had found only some of its points.
pub data OutOfAttempts { requested: Size, found: Size, attempts: Size }

OutOfAttempts is Shown {
  fn text(self) -> Text {
    "max_attempts ran out: {@attempts} attempts found {@found} of {@requested} points"
  }
}

// A region that's ready to draw from. Drawing doesn't change it.
pub type Sampler { elements: List<Element>, lottery: Lottery }

// Returns none if there's nothing to draw from.
pub fn prepare(take elements: List<Element>) -> Sampler? {
  lottery = try Lottery.new(elements.map(element => element.weight()))
  Sampler { elements, lottery }
}

// Returns exactly `count` independent, uniform points, or fails. Unless `max_attempts` is given,
// the budget is 1,000 attempts for each point and 10,000 more.
pub fn Sampler.sample(
  self,
  edit rng: random.Rng,
  count: Size,
  max_attempts: Size? = none,
) -> List<Sample> fails OutOfAttempts {
  @sample_with(() => rng.float(), count, max_attempts)
}

// Like `sample`, for any source of uniform numbers. Each attempt calls `next` five times.
pub fn Sampler.sample_with(
  self,
  next: fn() -> Fraction,
  count: Size,
  max_attempts: Size? = none,
) -> List<Sample> fails OutOfAttempts {
  budget = max_attempts else default_budget(count)
  var samples = List<Sample>(), attempts: Size = 0
  while samples.size < count {
    decreases budget - attempts

    if attempts >= budget {
      fail OutOfAttempts { requested: count, found: samples.size, attempts }
    }

    attempts += 1
    if @attempt(next(), [next(), next(), next(), next()]) is some(sample) { samples.push(sample) }
  }

  samples
}

fn default_budget(count: Size) -> Size {
  Size(min(1000 * i128(count) + 10_000, 1 << 56))  // No Size is larger.
}

fn Sampler.attempt(self, choice: Fraction, numbers: [F64; 4]) -> Sample? {
  Sample { point: try @elements[@lottery.pick(choice)].draw(numbers) }
}
