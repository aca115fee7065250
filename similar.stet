// Finds every sufficiently similar pair between two collections of tag sets.
//
//     jobs = TagSets<Text>.of([["go", "sql", "docker"]])
//     profiles = TagSets<Text>.of([["figma"], ["sql", "go"]])
//     matches = Index(profiles, Threshold.percent(60)).all_matches(jobs)
//
// A pair's similarity is the number of tags that both sets have, divided by the number that either
// has. That's also known as the Jaccard index.
//
// A job that's added with `Conditions` only gets the profiles that pass them, and a profile that's
// paused in an index matches no job. A job that's added with a `Threshold` goes by that one, in
// place of the index's.

pub module

import ./src/conditions
import ./src/index
import ./src/matches
import ./src/tag_sets
import ./src/threshold

pub type TagSets<Tag: Key + Copy> = tag_sets.TagSets<Tag>
pub type Conditions<Tag: Key + Copy> = conditions.Conditions<Tag>
pub type Threshold = threshold.Threshold
pub type Index<Tag: Key + Copy> = index.Index<Tag>
pub type Match = matches.Match

pub type Full = tag_sets.Full
pub type BadThreshold = threshold.BadThreshold
pub type NoSuchProfile = index.NoSuchProfile
pub type EmptyNeed = conditions.EmptyNeed
