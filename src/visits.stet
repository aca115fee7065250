// Plans the short jobs' *visits*. A visit is one job going through one list.
//
// A job first visits its *main* family, which is the one in its prefix that it has the most tags
// of. Nearly all of its matches are usually there, and they set a cutoff that spares it most of the
// rest of its prefix, which it visits in a second round.
//
// A pair may collide in several lists, and *belongs* to just one of them. That's the main family's
// if it shares more of that family's tags than an unlisted profile can have, and otherwise the one
// of the first tag that it shares. Either way the profile is listed there, and the job visits it.

import parallel
import ./catalog { Catalog, Job, Jobs, Sizes }
import ./grade { Grade, could_share_enough, largest_short_size, threshold_of }
import ./grouping { grouped }
import ./sets { Span }

// The jobs are read in about this many batches, if each has enough tags for a thread.
const batch_count = 64
const least_batch_tags = 5000

// A thread counts the candidates of this many visits at a time.
const counted_together = 4096

// How many jobs ahead to load.
const lookahead = 16

internal const short_sizes = Sizes { smallest: 1, largest: largest_short_size }

// The job is at `place` on the shelf for its size. `most_shared` is a limit on the pairs that
// belong to this list.
internal data Visit {
  job: u32,
  place: u32,
  family: u32,
  main_family: u32,
  candidate_count: u32 = 0,
  job_size: u8,
  most_shared: u8,
}

// A job's main family, and how many of its tags a pair that doesn't belong there could share.
internal data Main { family: u32, most_elsewhere: u8 }

// Some jobs of one size, and each one's main family, or none if it's to be matched pairwise.
internal data Batch { span: Span, mains: List<Main?> }

// A job is left to be matched pairwise if its lists have no more than `few_candidates` on average.
internal fn batches_of(catalog: Catalog, jobs: Jobs, few_candidates: Int) -> List<Batch> {
  spans = jobs.sets.spans(max(least_batch_tags, jobs.sets.total_size() / batch_count))
  each_batch(spans, jobs, span => {
    shelf = jobs.sets.shelf(span.size)
    var job = Job()
    mains = List<Main?>.filled_by(span.end - span.start, n => {
      if span.size > largest_short_size { return none }
      job.load(jobs, shelf, u32(span.start + n), catalog)
      if has_more_candidates(catalog, job, few_candidates) { main_of(catalog, job) } else { none }
    })

    Batch { span, mains }
  })
}

fn has_more_candidates(catalog: Catalog, job: Job, per_tag: Int) -> Bool {
  prefix = job.known[..job.prefix_size(catalog.threshold)]
  var count = 0
  for tag in reverse prefix {
    count += catalog.lists.size_of(catalog.families.of_tag[tag])
    if count > per_tag * prefix.size { return true }
  }

  false
}

fn main_of(catalog: Catalog, job: Job) -> Main? {
  family_of = catalog.families.of_tag[..]
  var main: u32? = none, most = 0
  for tag in reverse job.known[..job.prefix_size(catalog.threshold)] {
    family = family_of[tag]
    count = job.known.count(other => family_of[other] == family)
    if count > most { (main, most) = (family, count) }
    if 2 * most >= job.known.size { break }
  }

  family = try main
  Main { family, most_elsewhere: u8(job.known.size - most + catalog.lists.most_unlisted(family)) }
}

// Returns the first round's visits, in order.
internal fn main_visits(catalog: Catalog, jobs: Jobs, batches: [Batch]) -> List<Visit> {
  in_order(catalog, each_batch(batches, jobs, batch => {
    size = batch.span.size
    numbers = jobs.sets.shelf(size).numbers
    var visits = List<Visit>()
    visits.reserve_exact(batch.mains.size)
    for n, main in batch.mains {
      family = main?.family else continue
      visits.push(Visit {
        job: numbers[batch.span.start + n],
        place: u32(batch.span.start + n),
        family,
        main_family: family,
        job_size: u8(size),
        most_shared: u8(size),
      })
    }

    visits
  }))
}

// Returns the second round's visits, in order, leaving out any that couldn't beat the job's cutoff.
internal fn other_visits(
  catalog: Catalog,
  jobs: Jobs,
  batches: [Batch],
  cutoffs: [Grade],
) -> List<Visit> {
  in_order(catalog, each_batch(batches, jobs, batch => {
    shelf = jobs.sets.shelf(batch.span.size)
    var visits = List<Visit>(), job = Job()
    for n, main in batch.mains {
      if n + lookahead < batch.mains.size {
        cutoffs.prefetch(shelf.numbers[batch.span.start + n + lookahead])
      }

      Main { family, most_elsewhere } = main else continue
      place = u32(batch.span.start + n)
      number = shelf.numbers[place]
      if not could_share_enough(cutoffs[number], u8(shelf.size), most_elsewhere) { continue }

      job.load(jobs, shelf, place, catalog)
      add_other_visits(catalog, job, number, place, family, cutoffs[number], edit visits)
    }

    visits
  }))
}

fn add_other_visits(
  catalog: Catalog,
  job: Job,
  number: u32,
  place: u32,
  main_family: u32,
  cutoff: Grade,
  edit visits: List<Visit>,
) {
  family_of = catalog.families.of_tag[..]
  threshold = threshold_of(cutoff)
  least_shared = threshold.smallest_partner(job.size)
  most_unlisted = catalog.lists.most_unlisted(main_family)
  var main_tags_left = job.known.count(tag => family_of[tag] == main_family)
  for position, tag in job.known {
    // A pair whose first shared tag is this one has few of the main family's, or it belongs there.
    most_shared = job.known.size - position - max(0, main_tags_left - most_unlisted)
    if most_shared < least_shared { return }

    family = family_of[tag]
    if family == main_family {
      main_tags_left -= 1
    } else if not job.known[..position].any(earlier => family_of[earlier] == family) {
      visits.push(Visit {
        job: number,
        place,
        family,
        main_family,
        job_size: u8(job.size),
        most_shared: u8(most_shared),
      })
    }
  }
}

// A few jobs aren't worth waking other threads for, however many sizes they have.
fn each_batch<T, U>(batches: [T], jobs: Jobs, work: pure fn(T) -> U) -> List<U> {
  if jobs.sets.total_size() <= least_batch_tags {
    batches.map(work)
  } else {
    parallel.map(batches, work)
  }
}

// Puts the visits to each list together, still in order of the job's size. Their candidates are
// counted after that, when each list is only read once, and any with none are dropped.
fn in_order(catalog: Catalog, take batches: List<List<Visit>>) -> List<Visit> {
  var visits = grouped(batches, catalog.families.count, visit => visit.family)
  visits.parallel_chunks(counted_together, (_, edit chunk) => {
    var last_question = (u32(0), u8(0), u8(0)), count: u32 = 0
    for edit visit in chunk {
      (family, size, most_shared) = (visit.family, visit.job_size, visit.most_shared)
      if (family, size, most_shared) != last_question {
        count =
          u32(catalog.candidates(family, catalog.threshold, size, most_shared, short_sizes).count())
        last_question = (family, size, most_shared)
      }

      visit.candidate_count = count
    }
  })

  visits.retain(visit => visit.candidate_count > 0)
  visits
}
