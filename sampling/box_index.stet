// A tree of boxes that remembers, for proofs, which boxes it was built from.

import extra/space/bvh
import ../geometry/measures { Bounds, Point }

pub type BoxIndex { pub readonly boxes: ProofOnly<List<Bounds>>, tree: bvh.Tree }
  claim @boxes.size <= 1 << 48 and bvh.new(@boxes) returns _ and identical(@tree, bvh.new(@boxes))

pub fn BoxIndex.new(boxes: [Bounds]) -> BoxIndex {
  claim identical(result.boxes, boxes)

  BoxIndex { boxes: proof_only(boxes), tree: bvh.new(boxes) }
}

// Replaces `found` with the numbers of the boxes that meet this one, in any order.
pub fn BoxIndex.find(self, box: Bounds, edit found: List<Int>) {
  claim every index in found { 0 <= index < @boxes.size }
  claim every index, other in @boxes { found.has(index) == do_meet(other, box) }

  @tree.query_box(box, edit found)
}

// Returns the least of the items' distances from a point, or the span of all their boxes if that's
// less. An item whose box is further than the answer may not be asked.
pub fn BoxIndex.least_distance(self, point: Point, distance_to: fn(Int) -> F64) -> F64 {
  limit = @tree.bounds().size().length()
  found = @tree.nearest(point, limit, index => Point { ..point, x: point.x + distance_to(index) })
  found?.distance else limit
}

pub spec fn do_meet(a: Bounds, b: Bounds) -> Bool {
  opaque

  is_proper(a) and is_proper(b) and a.intersects(b)
}

// Whether the box isn't empty, and has no NaN.
spec fn is_proper(box: Bounds) -> Bool {
  box.low.x <= box.high.x and box.low.y <= box.high.y and box.low.z <= box.high.z
}
