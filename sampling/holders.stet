// Finds the patches that hold a point.
//
// The layout's search finds too many. A rim only holds a point where it has a stake. And a mask of
// higher dimension has one patch, its zone, which only holds a point if the mask itself does.

part of territory

// Finds the patches that hold a point of this one, and returns the widest of their margins. A step
// has to cross all the rims that coincide there.
fn Territory.find_holders(self, index: Int, point: Point, edit hits: Hits) -> F64 {
  proved require 0 <= index < @layout.patches.size

  claim hits.patches == @layout.holders(point, @layout.patches[index].margin, index)
  claim identical(result, widest_margin(@layout.patches, hits.patches))

  @layout.find(point, @layout.patches[index].margin, index, edit hits)
  @widest_of(hits.patches)
}

fn Territory.widest_of(self, holders: [Int]) -> F64 {
  claim identical(result, widest_margin(@layout.patches, holders))

  var margin = 0.0
  for holder in holders { margin = max(margin, @layout.patches[holder].margin) }
  margin
}

fn Territory.keep_passed(self, edit holders: List<Int>, point: Point, margin: F64) {
  claim holders == @passed(old holders, point, margin)

  holders.retain(holder => @passes(holder, point, margin))
}

// Only a zone may fail to pass a point that it holds.
fn Territory.passes(self, index: Int, point: Point, margin: F64) -> Bool {
  claim result == @is_passed(index, point, margin)

  mask = @masks.get(@layout.patches[index].term) else return true
  mask.holds(point, margin)
}

// Whether the region has a point, which may be `margin` from where it should be.
pub fn Territory.contains(self, point: Point, margin: F64) -> Bool {
  var holders = Hits {}, beside = Hits {}
  @layout.find(point, margin, none, edit holders)
  widest = max(margin, @widest_of(holders.patches))
  @keep_stakes(edit holders.patches, none, point, widest, edit beside)
  holders.patches.retain(holder => {
    mask = @masks.get(@layout.patches[holder].term) else return true
    mask.holds(point, margin)
  })

  @layout.owner(edit holders) is not none
}
