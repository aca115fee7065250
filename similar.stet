// Finds every sufficiently similar pair between two collections of tag sets.

pub module

import ./src/tag_sets
import ./src/threshold

pub type Threshold = threshold.Threshold
pub type BadThreshold = threshold.BadThreshold
pub type TagSets<Tag: Key + Copy> = tag_sets.TagSets<Tag>
pub type Full = tag_sets.Full
