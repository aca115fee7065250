// Plans the short jobs' *visits*. A visit is one job going through one list.
//
// A job first visits its *main* family, which is the one in its prefix that it has the most tags
// of. Nearly all of its matches are usually there, and they set a cutoff that spares it most of the
// rest of its prefix, which it visits in a second round.
//
// A pair may collide in several lists, and *belongs* to just one of them. That's the main family's
// if it shares more of that family's tags than an unlisted profile can have, and otherwise the one
// of the first tag that it shares. Either way the profile is listed there, and the job visits it.

part proofs/visits

import parallel
import ./catalog { Catalog, HeadSize, Job, Jobs, Sizes, could_qualify, no_head }
import ./counting { flattened, is_chain }
import ./grade {
  Grade, could_share_enough, is_as_similar, is_grade, largest_short_size, packing_keeps_order,
  threshold_of,
}
import ./grouping { grouped, grouping_keeps }
import ./pairs { Pairs, qualifying_pairs_are_at_home, sharing_elsewhere }
import ./sets { Span, are_in_order, covers }
import ./threshold { Band, Count }

// The jobs are read in about this many batches, if each has enough tags for a thread.
const batch_count = 64
const least_batch_tags = 5000

// A thread counts the candidates of this many visits at a time.
const counted_together = 4096

// How many jobs ahead to load.
const lookahead = 16

internal const short_sizes = Sizes { smallest: 1, largest: largest_short_size }

// The job is at `place` on the shelf for its size. `most_shared` is a limit on the pairs that
// belong to this list.
internal data Visit {
  job: u32,
  place: u32,
  family: u32,
  main_family: u32,
  candidate_count: u32 = 0,
  job_size: u8,
  most_shared: u8,
}

// A job's main family, and how many of its tags a pair that doesn't belong there could share. For
// its head, see heads.stet.
internal data Main { family: u32, most_elsewhere: u8, head_size: HeadSize }

// How the search of one band deals with a job.
internal type Route =
  // Its threshold is in another band, so it gets no matches in this one.
  | outside_band
  // It's too long for stripes, or has too few candidates, so it makes no visits.
  | pairwise
  // It makes visits for its short profiles. Any long ones are still matched pairwise.
  | in_stripes(Main)

internal fn Route.main(self) -> Main? {
  if self is :in_stripes(main) { main } else { none }
}

// Some jobs of one size, and each one's route.
internal data Batch { span: Span, routes: List<Route> }

// Only the band's jobs make visits. One is left to be matched pairwise if its lists have no more
// than `few_candidates` on average. A main list is `head_ratio` times as long as any in the head.
internal fn batches_of(
  catalog: Catalog,
  jobs: Jobs,
  band: Band,
  few_candidates: Int,
  head_ratio: Int,
) -> List<Batch> {
  claim are_batches(result, Pairs { catalog, jobs })
  claim every batch in result { batch.is_routed_for(band, jobs) }

  spans = jobs.sets.spans(max(least_batch_tags, jobs.sets.total_size() / batch_count))
  each_batch(spans, jobs, span => batch_of(catalog, jobs, band, span, few_candidates, head_ratio))
}

fn batch_of(
  catalog: Catalog,
  jobs: Jobs,
  band: Band,
  span: Span,
  few_candidates: Int,
  head_ratio: Int,
) -> Batch {
  spec pairs = Pairs { catalog, jobs }

  claim result.span == span and if span.is_in(jobs.sets) { result.is_right(pairs) }
  claim result.is_routed_for(band, jobs)

  shelf = jobs.sets.shelf(span.size)
  var job = Job(), routes = List.filled(span.end - span.start, Route.pairwise)
  for n in 0..routes.size {
    threshold = jobs.threshold_of(shelf.numbers[span.start + n])
    if not band.has(threshold) {
      routes[n] = :outside_band
    } else if span.size <= largest_short_size {
      job.load(jobs, shelf, u32(span.start + n), catalog)
      prefix = job.known[..job.prefix_size(threshold)]
      if has_more_candidates(catalog, prefix, few_candidates)
          and main_of(catalog, job, prefix, head_ratio) is some(main) {
        routes[n] = :in_stripes(main)
      }
    }
  }

  Batch { span, routes }
}

fn has_more_candidates(catalog: Catalog, prefix: [u32], per_tag: Int) -> Bool {
  var count = 0
  for tag in reverse prefix {
    count += catalog.lists.size_of(catalog.families.of_tag[tag])
    if count > per_tag * prefix.size { return true }
  }

  false
}

fn main_of(catalog: Catalog, job: Job, prefix: [u32], head_ratio: Int) -> Main? {
  claim if result is some(main) {
    main.most_elsewhere
      == job.known.size
        - catalog.families.count_in(job.known, main.family)
        + Int(not catalog.lists.is_complete(main.family))
  }

  var main: u32? = none, most = 0
  for tag in reverse prefix {
    family = catalog.families.of_tag[tag]
    count = catalog.families.count_of(job.known, family)
    if count > most { (main, most) = (family, count) }
    if 2 * most >= job.known.size { break }
  }

  family = try main
  Main {
    family,
    most_elsewhere: u8(job.known.size - most + catalog.lists.most_unlisted(family)),
    head_size: head_size_of(catalog, prefix, family, head_ratio),
  }
}

fn head_size_of(catalog: Catalog, prefix: [u32], main_family: u32, head_ratio: Int) -> HeadSize {
  longest = catalog.lists.size_of(main_family) / head_ratio
  if longest == 0 { return no_head }

  size = prefix.find_where(tag => catalog.lists.size_of(catalog.families.of_tag[tag]) > longest)
  u8(size else panic("the main family is in the prefix"))
}

// Returns the first round's visits, in order.
internal fn main_visits(catalog: Catalog, jobs: Jobs, batches: [Batch]) -> List<Visit> {
  spec round = Round.first(Pairs { catalog, jobs })

  proved require are_batches(batches, round.pairs)
  claim round.is_planned(result, batches)

  lists = each_batch(batches, jobs, batch => main_visits_of(catalog, jobs, batch))
  spec all = flattened(lists)
  proof joining_plans(round, lists, batches)
  visits = in_order(catalog, lists)
  proof ordering_keeps_the_plan(round, all, visits, batches)
  visits
}

fn main_visits_of(catalog: Catalog, jobs: Jobs, batch: Batch) -> List<Visit> {
  spec round = Round.first(Pairs { catalog, jobs })

  claim if batch.is_right(round.pairs) { round.plans(result, batch, batch.routes.size) }

  size = batch.span.size
  numbers = jobs.sets.shelf(size).numbers
  var visits = List<Visit>()
  visits.reserve_exact(batch.routes.size)
  for n, route in batch.routes {
    spec before = visits
    if route is :in_stripes(Main { family, .. }) {
      visits.push(Visit {
        job: numbers[batch.span.start + n],
        place: u32(batch.span.start + n),
        family,
        main_family: family,
        job_size: u8(size),
        most_shared: u8(size),
      })
    }

    proof if batch.is_right(round.pairs) { planning_one_more(round, before, visits, batch, n) }
  }

  visits
}

// Returns the second round's visits, in order, leaving out any that couldn't beat the job's cutoff.
internal fn other_visits(
  catalog: Catalog,
  jobs: Jobs,
  batches: [Batch],
  cutoffs: [Grade],
) -> List<Visit> {
  spec round = Round.second(Pairs { catalog, jobs }, cutoffs)

  proved require are_batches(batches, round.pairs)
  claim round.is_planned(result, batches)

  lists = each_batch(batches, jobs, batch => other_visits_of(catalog, jobs, batch, cutoffs))
  spec all = flattened(lists)
  proof joining_plans(round, lists, batches)
  visits = in_order(catalog, lists)
  proof ordering_keeps_the_plan(round, all, visits, batches)
  visits
}

fn other_visits_of(catalog: Catalog, jobs: Jobs, batch: Batch, cutoffs: [Grade]) -> List<Visit> {
  spec round = Round.second(Pairs { catalog, jobs }, cutoffs)

  claim if batch.is_right(round.pairs) { round.plans(result, batch, batch.routes.size) }

  shelf = jobs.sets.shelf(batch.span.size)
  var visits = List<Visit>(), job = Job()
  for n, route in batch.routes {
    invariant if batch.is_right(round.pairs) { round.plans(visits, batch, n) }

    if n + lookahead < batch.routes.size {
      cutoffs.prefetch(shelf.numbers[batch.span.start + n + lookahead])
    }

    spec before = visits
    if route is :in_stripes(Main { family, most_elsewhere, .. }) {
      place = u32(batch.span.start + n)
      number = shelf.numbers[place]
      if could_share_enough(cutoffs[number], u8(shelf.size), most_elsewhere) {
        job.load(jobs, shelf, place, catalog)
        add_other_visits(
          catalog,
          job,
          number,
          place,
          family,
          cutoffs[number],
          edit visits,
          proof_only(round),
        )
      } else {
        proof if batch.is_right(round.pairs) { nothing_is_wanted_from(round, number, family, 0) }
      }
    }

    proof if batch.is_right(round.pairs) { planning_one_more(round, before, visits, batch, n) }
  }

  visits
}

fn add_other_visits(
  catalog: Catalog,
  job: Job,
  number: u32,
  place: u32,
  main_family: u32,
  cutoff: Grade,
  edit visits: List<Visit>,
  round: ProofOnly<Round>,
) {
  spec start = old visits.size
  spec is_loaded = job.size <= largest_short_size
    and round.pairs.is_at(number, job.size, place)
    and job.known == round.pairs.known(number)

  proved require identical(round.pairs.catalog, catalog) and not round.is_first
  proved require round.cutoffs.get(number) == cutoff

  claim (old visits).is_prefix_of(visits)
  claim if is_loaded { round.plans_job(visits[start..], number, main_family) }

  family_of = catalog.families.of_tag[..]
  least_shared = threshold_of(cutoff).smallest_partner(job.size)
  most_unlisted = catalog.lists.most_unlisted(main_family)
  var main_tags_left = catalog.families.count_of(job.known, main_family)
  for position, tag in job.known {
    invariant main_tags_left == catalog.families.count_in(job.known[position..], main_family)
    invariant if is_loaded {
      round.plans_up_to(visits[start..], number, main_family, position)
    }

    // A pair whose first shared tag is this one has few of the main family's, or it belongs there.
    most_shared = job.known.size - position - max(0, main_tags_left - most_unlisted)
    if most_shared < least_shared {
      proof if is_loaded {
        stopping_loses_nothing(round, visits[start..], number, main_family, position)
      }

      return
    }

    spec before = visits[start..]
    family = family_of[tag]
    if family == main_family {
      main_tags_left -= 1
    } else if not job.known[..position].any(earlier => family_of[earlier] == family) {
      visits.push(Visit {
        job: number,
        place,
        family,
        main_family,
        job_size: u8(job.size),
        most_shared: u8(most_shared),
      })
    }

    proof if is_loaded {
      planning_a_tag(round, before, visits[start..], number, main_family, position)
    }
  }
}

// A few jobs aren't worth waking other threads for, however many sizes they have.
fn each_batch<T, U>(batches: [T], jobs: Jobs, work: pure fn(T) -> U) -> List<U> {
  if jobs.sets.total_size() <= least_batch_tags {
    batches.map(work)
  } else {
    parallel.map(batches, work)
  }
}

// Puts the visits to each list together, still in order of the job's size. Their candidates are
// counted after that, when each list is only read once, and any with none are dropped.
fn in_order(catalog: Catalog, take batches: List<List<Visit>>) -> List<Visit> {
  claim is_ordering_of(result, flattened(old batches), catalog)

  var visits = grouped(batches, catalog.families.count, visit => visit.family)
  spec (all, sorted) = (flattened(batches), visits)
  proof grouping_keeps(sorted, all, visit => visit.family, (a, b) => may_precede(a, b))
  visits.parallel_chunks(counted_together, (start, edit chunk) => {
    invariant every at, visit in visits {
      visit.is_like(sorted[at]) and (at >= start or visit.is_counted(catalog))
    }

    count_candidates(catalog, edit chunk)
  })

  visits.retain(visit => visit.candidate_count > 0)
  visits
}

fn count_candidates(catalog: Catalog, edit visits: [Visit]) {
  claim every at, visit in visits {
    visit.is_like((old visits)[at]) and visit.is_counted(catalog)
  }

  var last_question = (u32(0), u8(0), u8(0)), count: u32 = 0
  for at, edit visit in visits {
    invariant count > 0
      or not has_candidates(catalog, last_question.0, last_question.1, last_question.2)
    invariant every n, other in visits {
      other.is_like((old visits)[n]) and (n >= at or other.is_counted(catalog))
    }

    (family, size, most_shared) = (visit.family, visit.job_size, visit.most_shared)
    if (family, size, most_shared) != last_question {
      count =
        u32(catalog.candidates(family, catalog.threshold, size, most_shared, short_sizes).count())
      last_question = (family, size, most_shared)
    }

    visit.candidate_count = count
  }
}
