// The rule for which lists a profile is in. None of this runs: lists.stet is proved to follow it.

import ./families { Families }
import ./rarity { Rarity }
import ./threshold { Threshold, reaches }

internal spec data Scheme { rarity: Rarity, families: Families, threshold: Threshold }

// A tag is in a set's prefix if it and the commoner ones are enough to qualify by themselves.
internal spec fn Scheme.is_in_prefix(self, tags: [u32], tag: u32) -> Bool {
  reaches(@threshold, tags.size - @rarity.position(tags, tag), tags.size)
}

// A profile is listed under the family of each tag in its prefix, and any that it has two tags of.
internal spec fn Scheme.is_listed(self, tags: [u32], family: u32) -> Bool {
  @families.count_in(tags, family) >= 2
    or any tag in tags { @families.family(tag) == family and @is_in_prefix(tags, tag) }
}
