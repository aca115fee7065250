// The lists' entries, as the profiles that they stand for. None of this runs.

import ./counting { is_ascending }
import ./lists { Bucket }
import ./pairs { Pairs }

internal spec fn numbers_at(numbers: [u32], places: [u32]) -> [u32] {
  places.map(place => numbers.get(place) else 0)
}

internal spec fn profiles_in(pairs: Pairs, bucket: Bucket) -> [u32] {
  numbers_at(pairs.catalog.profiles.numbers(bucket.set_size), pairs.catalog.lists.places(bucket))
}

internal proof fn buckets_have_profiles(pairs: Pairs, bucket: Bucket) {
  spec (catalog, profiles) = (pairs.catalog, profiles_in(pairs, bucket))

  require catalog.lists.is_bucket(bucket)

  claim is_ascending(profiles) and every at, profile in profiles {
    place = catalog.lists.places(bucket)[at]
    pairs.tags(profile).size == bucket.set_size
      and catalog.profiles.numbers(bucket.set_size).get(place) == profile
      and catalog.profiles.place_of(profile) == place
  }
}

// A list has no profile twice.
internal proof fn buckets_share_none(pairs: Pairs, a: Bucket, b: Bucket) {
  spec catalog = pairs.catalog

  require catalog.lists.is_bucket(a), catalog.lists.is_bucket(b), a.segment != b.segment

  claim every profile in profiles_in(pairs, a) { not profiles_in(pairs, b).has(profile) }
}

internal proof fn listed_profiles_are_in_buckets(pairs: Pairs, profile: u32, family: u32) {
  spec lists = pairs.catalog.lists

  require pairs.is_in_list(profile, family)

  claim lists.is_list(lists.buckets_of(family))
  claim any bucket in lists.buckets_of(family) { profiles_in(pairs, bucket).has(profile) }
}
