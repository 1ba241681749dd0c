// The room that's left for rounding, and for the caller's tolerance. These are all its names.
//
// It grows with a shape's *magnitude*, which is its largest coordinate unless earlier transforms
// lost digits (placement.stet). The sizes here are for a magnitude of 1.
//
//   Name       Size                      What it's for
//   rounding   1.4e-14                   How far a point may be off its shape
//   margin     rounding + tolerance / 2  How far a piece may be from where it was meant to be
//   gap        2 * margin                How far apart two pieces may be, and still coincide
//   bare gap   gap - tolerance           The part of a gap that's due to rounding
//   overhang   rounding / 8              How far past an edge a snapped point is still on it
//   slack      9e-16 on each axis        How far past its ends any part reaches, to close seams
//
// Each piece and each of its patches has a rounding and a margin. A search is given the margin of
// its point, and goes by the gap of the wider of that and the patch's. Slack is the only one that's
// a vector, and goes by a part's own corners and not by its shape.

import ./measures { Point, largest_coordinates }

pub fn rounding_of(magnitude: F64) -> F64 { 64.0 * F64.epsilon() * magnitude }

pub fn margin_of(rounding: F64, tolerance: F64) -> F64 { rounding + tolerance / 2.0 }

pub fn gap_of(margin: F64) -> F64 { 2.0 * margin }

// This is about twice the rounding, but a margin's sum has lost some of that number's digits.
// Windows are sized by this one, so using a patch's own rounding would change a seed's points.
pub fn bare_gap_of(margin: F64, tolerance: F64) -> F64 { gap_of(margin) - tolerance }

// It's small, since a point that's let in may be that far outside.
pub fn overhang_of(rounding: F64) -> F64 { rounding / 8.0 }

// Without it, a point on a seam could be outside both of the parts that meet there.
pub fn slack_of(corners: [Point]) -> Point { largest_coordinates(corners) * (4.0 * F64.epsilon()) }

// Snapping may take a point this share of the rounding off its shape. Drawing it uses the rest.
pub const snap_share = 0.5

// Rounding gives a flat figure up to this much thickness, which mustn't be taken for a real one.
pub fn false_thickness_of(magnitude: F64) -> F64 { 4.0 * F64.epsilon() * magnitude }
