// Finds every sufficiently similar pair between two collections of tag sets.

pub module

import ./src/threshold

pub type Threshold = threshold.Threshold
pub type BadThreshold = threshold.BadThreshold
