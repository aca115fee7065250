import ./conditions { Conditions }
import ./families { families_by_remainder }
import ./numbering { Usage }
import ./threshold { Band }

// Prepares sets whose tags are small numbers. The tags are put in families whether or not they go
// together, which mustn't change any match. If `is_lowered`, the catalog serves every job.
pub fn prepare(
  jobs: [List<Int>],
  profiles: [List<Int>],
  percent: Int,
  family_count: Int,
  conditions: [Conditions<Int>] = [],
  paused: [Int] = [],
  own_thresholds: [Threshold?] = [],
  is_lowered: Bool = true,
) -> (Catalog, Jobs) {
  tag_count = 1 + (((jobs + profiles).flatten().max()) else 0)
  var counts = List.filled(tag_count, u32(0))
  for tags in profiles {
    for tag in Set.of(tags) { counts[tag] += 1 }
  }

  families = families_by_remainder(tag_count, family_count)
  var catalog = Catalog(sets_of(profiles, tag_count), counts, families, Threshold.percent(percent))
  for profile in paused { catalog.set_paused(profile, true) }

  translation =
    List.filled_by(tag_count, tag => if counts[tag] > 0 { u32(tag) } else { unknown_tag })
  usage = Map.of_pairs(List.filled_by(tag_count, tag => (tag, Usage {})))
  filters = conditions.map(of_job => Filter.of(of_job, usage))
  thresholds = own_thresholds.map(own => own else catalog.threshold)
  prepared = Jobs {
    sets: sets_of(jobs, tag_count),
    translation,
    filters,
    thresholds,
    usual_threshold: catalog.threshold,
  }

  lowest = prepared.lowest_threshold()
  if is_lowered and lowest.is_below(catalog.threshold) { catalog = catalog.relisted(lowest) }
  (catalog, prepared)
}

// All the thresholds that a catalog serves.
pub fn band_of(catalog: Catalog) -> Band { Band { floor: catalog.threshold } }

fn sets_of(lists: [List<Int>], tag_count: Int) -> Frozen<Sets> {
  var sets = Sets.new()
  for tags in lists { sets.add(Set.of(tags).map(tag => u32(tag)), tag_count) }
  Frozen.of(sets)
}
