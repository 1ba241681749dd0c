// Finds the patches that hold a point.
//
// The layout's search finds too many. A rim only holds a point where it has a stake. And a mask of
// higher dimension has one patch, its zone, which only holds a point if the mask itself does.

part of territory

// Finds the patches that hold a point of this one, and returns the widest of their margins. A step
// has to cross all the rims that coincide there.
fn Territory.find_holders(self, index: Int, point: Point, edit hits: Hits) -> F64 {
  proved require 0 <= index < @layout.patches.size

  claim hits.patches == @layout.holders(point, @layout.patches[index].margin, index)
  claim identical(result, widest_margin(@layout.patches, hits.patches))

  @layout.find(point, @layout.patches[index].margin, index, edit hits)
  @widest_of(hits.patches)
}

fn Territory.widest_of(self, holders: [Int]) -> F64 {
  claim identical(result, widest_margin(@layout.patches, holders))

  var margin = 0.0
  for holder in holders { margin = max(margin, @layout.patches[holder].margin) }
  margin
}

// Drops the zones whose masks fail `holds`. Callers pass that in and prove the outcome themselves,
// since a mask calls `contains` in turn, and a claim here couldn't mention it.
fn Territory.keep_passed(self, edit holders: List<Int>, holds: fn(HigherMask) -> Bool) {
  holders.retain(holder => {
    mask = @higher_masks.get(@layout.patches[holder].term) else return true
    holds(mask)
  })
}

// Whether the region has a point, which may be `margin` from where it should be.
pub fn Territory.contains(self, point: Point, margin: F64) -> Bool {
  var holders = Hits {}, beside = Hits {}
  @layout.find(point, margin, none, edit holders)
  widest = max(margin, @widest_of(holders.patches))
  @keep_stakes(edit holders.patches, none, point, widest, edit beside)
  @keep_passed(edit holders.patches, mask => mask.holds(point, margin))
  @layout.owner(edit holders) is not none
}
