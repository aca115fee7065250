// Searches for a batch's jobs a *band* of thresholds at a time, from the lowest up.
//
// Lists that are made for a low threshold work for any higher one, but may be far longer than it
// needs. So a band ends where that would waste more time than another band takes. Most batches are
// one band.

part proofs/bands

import ./answers {
  Question, answers_band, are_by_job, are_rivals, is_the_answer, of_job, settling_takes_rivals,
  the_top_answer,
}
import ./catalog { Catalog, Jobs, known_tags }
import ./joining { can_merge, has_the_top, merge_matches }
import ./matches { Match }
import ./pairs { Pairs }
import ./search { search }
import ./threshold { Band, Threshold }
import ./waste { first_wasteful }

// Returns each job's best `limit` matches, in order. `band_cost` is what another band would cost,
// which decides how the work is done, and never what it finds.
internal fn search_in_bands(
  catalog: Catalog,
  jobs: Jobs,
  limit: Size,
  band_cost: Int,
) -> List<Match> {
  spec pairs = Pairs { catalog, jobs }

  proved require not jobs.are_headless()
  claim is_the_answer(result, pairs, limit)

  if jobs.sets.count == 0 or limit == 0 { return [] }

  lowest = jobs.lowest_threshold()
  var matches = List<Match>(), next: Threshold? = lowest
  while next is some(floor) {
    // The jobs below `next` have their answers, and the others have nothing yet.
    invariant answers_band(matches, pairs, Band { floor: lowest, ceiling: next }, limit)
    invariant if next is some(threshold) { not threshold.is_below(lowest) }

    (band, relisted) = band_from(floor, catalog, jobs, band_cost)
    found = search(relisted else catalog, jobs, band, limit)
    spec (earlier, added) = (matches, found)
    proof relisting_keeps_answers(found, relisted else catalog, pairs, band, limit)
    proof bands_can_merge(earlier, found, pairs, lowest, band, limit)
    matches = merge_matches(matches, found, limit)
    proof joining_bands(matches, earlier, added, pairs, lowest, band, limit)
    next = band.ceiling
  }

  matches
}

// Returns the band that starts at `floor`, and a catalog for it if the index's won't do.
fn band_from(floor: Threshold, catalog: Catalog, jobs: Jobs, band_cost: Int) -> (Band, Catalog?) {
  claim result.0.floor == floor and result.0.is_in_order()
  claim (result.1 else catalog).serves(floor)
    and (result.1 else catalog).has_the_profiles_of(catalog)

  is_too_low = floor.is_below(catalog.threshold)
  if not is_too_low {
    band = Band { floor, ceiling: first_wasteful(catalog, jobs, floor, band_cost) }
    if band.has(floor) { return (band, none) }
  }

  relisted = catalog.relisted(floor)
  var ceiling = first_wasteful(relisted, jobs, floor, band_cost)

  // If there has to be another band, it may as well start with the lists that the index has.
  if is_too_low and ceiling is some(end) and catalog.threshold.is_below(end) {
    ceiling = catalog.threshold
  }

  (Band { floor, ceiling }, relisted)
}
