// A feature is one kind of place in the legend, such as stalls or stairs.
import masks

// A set of them fills one 16-bit lane of a vector.
pub const max_features = 16

// A position in the legend.
pub type Feature = Int where 0 <= it < max_features

// A bit for each feature. A pixel is stored as the set of its one feature, so a vector OR finds all
// the features in an area.
pub type FeatureSet = u16

pub const all: FeatureSet = 0xffff

pub fn only(feature: Feature) -> FeatureSet {
  claim is_single(result)
    and every other in 0..max_features { has_bit(result, other) == (other == feature) }

  u16(1) << feature
}

pub fn has(set: FeatureSet, feature: Feature) -> Bool {
  claim result == has_bit(set, feature)

  (set & only(feature)) != 0
}

pub spec fn is_within(part: FeatureSet, whole: FeatureSet) -> Bool {
  every feature in 0..max_features {
    if has_bit(part, feature) { has_bit(whole, feature) }
  }
}

pub proof fn in_union(first: FeatureSet, second: FeatureSet) {
  claim every feature in 0..max_features {
    has_bit(first | second, feature) == (has_bit(first, feature) or has_bit(second, feature))
  } by bits
}

pub proof fn in_difference(first: FeatureSet, second: FeatureSet) {
  claim every feature in 0..max_features {
    has_bit(first & ~second, feature) == (has_bit(first, feature) and not has_bit(second, feature))
  } by bits
}

pub proof fn same_features(first: FeatureSet, second: FeatureSet) {
  require every feature in 0..max_features { has_bit(first, feature) == has_bit(second, feature) }
  claim first == second by bits
}

pub spec fn is_single(set: FeatureSet) -> Bool { set.is_power_of_two() }

pub proof fn one_feature(set: FeatureSet, feature: Feature) {
  require set == 0 or is_single(set)
  claim has_bit(set, feature) == (set == only(feature))
  claim (set & only(feature)) == if set == only(feature) { set } else { 0 }
}

pub spec fn set_of(has: fn(Feature) -> Bool) -> FeatureSet {
  opaque

  claim every feature in 0..max_features { has_bit(result, feature) == has(feature) }

  masks.bitmask_x16(feature => has(feature))
}

pub fn first(set: FeatureSet) -> Feature {
  require set != 0

  set.trailing_zeros()
}

expect first(only(15)) == 15 and first(0b1100) == 2
expect has(0b0100, 2) and not has(0b0100, 1)
