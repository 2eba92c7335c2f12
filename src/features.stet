// A feature is one kind of place in the legend, such as stalls or stairs.

// Each feature has a texture to itself, so there are no more of them than textures.
pub const max_features = 16

// A position in the legend.
pub type Feature = Int where 0 <= it < max_features

// A bit for each feature. A pixel is stored as the set of its one feature, so a vector OR finds all
// the features in an area.
pub type FeatureSet = u16

pub const all: FeatureSet = 0xffff

pub fn only(feature: Feature) -> FeatureSet { u16(1) << feature }

pub fn has(set: FeatureSet, feature: Feature) -> Bool { (set & only(feature)) != 0 }

pub fn first(set: FeatureSet) -> Feature {
  require set != 0

  set.trailing_zeros()
}

expect first(only(15)) == 15 and first(0b1100) == 2
expect has(0b0100, 2) and not has(0b0100, 1)
