// Where a sample comes from, in the words that the sampler's claims use.

part of sampler

spec fn source_patches(territory: Territory) -> [Int] {
  layout = territory.layout
  range_list(0, layout.patches.size).filter(index => {
    is_kept(layout, layout.patches[index]) and not territory.is_left_out(layout.patches[index])
  })
}

spec fn is_kept(layout: Layout, patch: Patch) -> Bool { layout.roles.get(patch.term) == :kept }

// Whether each part of each kept shape is in the lottery, with its own labels.
pub spec fn draws_every_part(sampler: Sampler, terms: [Term], roles: [Role]) -> Bool {
  has_every_part(sampler.territory.layout, sampler.sources, terms, roles)
}

spec fn has_every_part(layout: Layout, sources: [Int], terms: [Term], roles: [Role]) -> Bool {
  every number, term in terms {
    roles.get(number) != :kept or every index, shape in shapes_of(term) {
      every part in parts_of(shape, term is :boundary(_, _)) {
        any source in sources {
          layout.patches.get(source) is some(patch)
            and stands_for(patch, shapes_before(terms, number) + index, part)
        }
      }
    }
  }
}

pub spec fn has_kept_part(terms: [Term], roles: [Role]) -> Bool {
  any number, term in terms {
    roles.get(number) == :kept
      and any shape in shapes_of(term) { not parts_of(shape, term is :boundary(_, _)).is_empty() }
  }
}

// Only a `within` can keep a part out of the lottery.
pub proof fn no_part_is_left_out(
  territory: Territory,
  terms: [Term],
  roles: [Role],
  tolerance: F64,
) {
  require territory.is_made_of(terms, roles, tolerance), not territory.is_narrowed()
  require every i, term in terms {
    if term is :higher_mask(_, _) { roles.get(i) != :kept }
  }

  claim has_every_part(territory.layout, source_patches(territory), terms, roles)
  claim if has_kept_part(terms, roles) { not source_patches(territory).is_empty() }

  every_part_has_a_patch(territory, terms, roles, tolerance)
  prove every index, patch in territory.layout.patches {
    if is_kept(territory.layout, patch) { source_patches(territory).has(index) }
  }
}

// Whether the sample comes of a point that was drawn from a patch that's kept and that owns it, and
// has the labels of a patch that may label that point. With a step, it's that point once it's
// snapped.
spec fn is_rightful(sampler: Sampler, sample: Sample) -> Bool {
  opaque

  territory = sampler.territory
  any index, patch in territory.layout.patches {
    is_kept(territory.layout, patch)
      and is_placed(sampler, patch.rounding, patch.element, sample.point)
      and sample.piece == patch.piece
      and sample.part == patch.part
      and is_outcome(sampler, Spot { patch: index, point: sample.point })
  }
}

spec fn is_outcome(sampler: Sampler, spot: Spot) -> Bool {
  opaque

  grid = sampler.grid else return is_earned(sampler.territory, spot)
  any before: Spot {
    is_earned(sampler.territory, before) and sampler.territory.snaps_to(grid, before, spot)
  }
}

proof fn snapping_keeps_rights(sampler: Sampler, before: Spot, after: Spot) {
  spec layout = sampler.territory.layout

  require sampler.grid is some(grid) and sampler.territory.snaps_to(grid, before, after)
  require is_earned(sampler.territory, before)
  require layout.patches.get(before.patch) is some(patch)
    and is_kept(layout, patch)
    and is_point_of(patch.element, before.point)

  claim is_outcome(sampler, after)
  claim layout.patches.get(after.patch) is some(patch)
    and is_kept(layout, patch)
    and is_placed(sampler, patch.rounding, patch.element, after.point)
}

spec fn is_snapped_out(sampler: Sampler, drawn: Int, point: Point) -> Bool {
  sampler.grid is some(grid) and any spot: Spot {
    sampler.territory.may_label(spot, drawn, point) and sampler.territory.snaps_out(grid, spot)
  }
}

spec fn is_on_grid(sampler: Sampler, point: Point) -> Bool {
  if sampler.grid is some(grid) { grid.has(point) }
}

// Returns none if the sampler doesn't snap.
pub spec fn step_of(sampler: Sampler) -> F64? { sampler.grid?.step }

// Whether the point is one of the element's own, or was snapped and is still in it or on its edge.
spec fn is_placed(sampler: Sampler, rounding: F64, element: Element, point: Point) -> Bool {
  opaque

  if sampler.grid is none { return is_point_of(element, point) }
  (any same: Point { same == point and is_point_of(element, same) })
    or has_snapped(element, point, rounding, rounding)
}

spec fn is_earned(territory: Territory, spot: Spot) -> Bool {
  opaque

  any drawn, patch in territory.layout.patches {
    any point: Point {
      is_drawn_from(patch.element, point)
        and territory.owns(drawn, point)
        and territory.may_label(spot, drawn, point)
    }
  }
}

// Whether a sample is from the shape that its `piece` names, counting all the terms' shapes from
// left to right, and from the part that its `part` names. That shape's term is kept, and neither
// the shape nor the part has zero size.
pub spec fn is_truly_labeled(
  sampler: Sampler,
  sample: Sample,
  terms: [Term],
  roles: [Role],
) -> Bool {
  any number, term in terms {
    roles.get(number) == :kept
      and shapes_of(term).get(sample.piece - shapes_before(terms, number)) is some(shape)
      and not shape.parts().is_empty()
      and any part in parts_of(shape, term is :boundary(_, _)) {
        has_size(part.element)
          and part.number == sample.part
          and is_placed(sampler, shape.rounding(), part.element, sample.point)
      }
  }
}

pub spec fn is_made_of(sampler: Sampler, terms: [Term], roles: [Role], tolerance: F64) -> Bool {
  sampler.territory.is_made_of(terms, roles, tolerance) and every i, term in terms {
    if term is :higher_mask(_, _) { roles.get(i) != :kept }
  }
}

// This joins the claims of `Region.prepare` to those of a request.
pub proof fn labels_are_true(
  sampler: Sampler,
  terms: [Term],
  roles: [Role],
  tolerance: F64,
  sample: Sample,
) {
  require is_made_of(sampler, terms, roles, tolerance), is_rightful(sampler, sample)

  claim is_truly_labeled(sampler, sample, terms, roles)

  prove every patch in sampler.territory.layout.patches {
    if is_kept(sampler.territory.layout, patch)
        and is_placed(sampler, patch.rounding, patch.element, sample.point)
        and sample.piece == patch.piece
        and sample.part == patch.part {
      is_truly_labeled(sampler, sample, terms, roles)
    }
  } by {
    patch_is_from_its_shape(sampler.territory, terms, roles, tolerance, patch)
  }
}

// Whether the point was drawn from the element, or was moved straight across onto it.
spec fn is_point_of(element: Element, point: Point) -> Bool {
  opaque

  is_drawn_from(element, point) or any near: Point { identical(element.foot(near), point) }
}

spec fn is_drawn_from(element: Element, point: Point) -> Bool {
  opaque

  any numbers: [Fraction; 4] {
    identical(element.draw(numbers), point) or any crop: Frozen<Crop> {
      is_crop_of(crop, element) and identical(crop.draw(numbers), point)
    }
  }
}

spec fn is_crop_of(crop: Frozen<Crop>, element: Element) -> Bool {
  opaque

  any window: Bounds {
    any fit: Fit {
      Crop.new(element, window, fit) is some(made) and identical(made, crop)
    }
  }
}
