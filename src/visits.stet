// Decides which lists each short job has to go through. One job going through one list is
// a *visit*.
//
// A job first visits its *main* family, which is the one in its prefix that it has the most tags
// of. Nearly all of its matches are usually there, and they set a cutoff that spares it most of the
// rest of its prefix, which it visits in a second round.
//
// A pair may collide in several lists, and *belongs* to just one of them. That's the main family's
// if it shares two or more of that family's tags, and otherwise the one of the first tag that it
// shares. Either way the profile is listed there, and the job visits it.

import parallel
import ./catalog { Catalog, Job, Jobs, Sizes }
import ./grade { Grade, largest_short_size, threshold_of }

// The jobs are read in up to this many batches, if each has enough for a thread.
const most_batches = 64
const least_batch_size = 500

// A job whose lists have no more than this many candidates each is quicker to match pairwise.
const few_candidates = 4

internal const short_sizes = Sizes { smallest: 1, largest: largest_short_size }

// `most_shared` is a limit on the pairs that belong to this list.
internal data Visit {
  job: u32,
  family: u32,
  main_family: u32,
  candidate_count: u32,
  job_size: u8,
  most_shared: u8,
}

// Returns each job's main family, or none if it's to be matched pairwise.
internal fn main_families(catalog: Catalog, jobs: Jobs) -> List<u32?> {
  in_batches<u32?>(jobs, (number, edit job, edit families) => {
    if jobs.sets.size_of(number) > largest_short_size {
      families.push(none)
    } else {
      job.load(jobs, number, catalog)
      families.push(
        if has_many_candidates(catalog, job) { main_family(catalog, job) } else { none }
      )
    }
  })
}

fn has_many_candidates(catalog: Catalog, job: Job) -> Bool {
  prefix = job.known[..job.prefix_size(catalog.threshold)]
  var count = 0
  for tag in reverse prefix {
    count += catalog.lists.size_of(catalog.families.of_tag[tag])
    if count > few_candidates * prefix.size { return true }
  }

  false
}

fn main_family(catalog: Catalog, job: Job) -> u32? {
  family_of = catalog.families.of_tag[..]
  var main: u32? = none, most = 0
  for tag in reverse job.known[..job.prefix_size(catalog.threshold)] {
    family = family_of[tag]
    count = job.known.count(other => family_of[other] == family)
    if count > most { (main, most) = (family, count) }
    if 2 * most >= job.known.size { break }
  }

  main
}

// Returns the first round's visits, in order.
internal fn main_visits(catalog: Catalog, jobs: Jobs, mains: [u32?]) -> List<Visit> {
  in_order(in_batches<Visit>(jobs, (number, edit _, edit visits) => {
    if mains[number] is some(family) {
      size = jobs.sets.size_of(number)
      count = catalog.candidates(family, catalog.threshold, size, size, short_sizes).count()
      if count > 0 {
        visits.push(Visit {
          job: u32(number),
          family,
          main_family: family,
          candidate_count: u32(count),
          job_size: u8(size),
          most_shared: u8(size),
        })
      }
    }
  }))
}

// Returns the second round's visits, in order, leaving out any that couldn't beat the job's cutoff.
internal fn other_visits(
  catalog: Catalog,
  jobs: Jobs,
  mains: [u32?],
  cutoffs: [Grade],
) -> List<Visit> {
  in_order(in_batches<Visit>(jobs, (number, edit job, edit visits) => {
    if mains[number] is some(main) {
      job.load(jobs, number, catalog)
      add_other_visits(catalog, job, u32(number), main, cutoffs[number], edit visits)
    }
  }))
}

fn add_other_visits(
  catalog: Catalog,
  job: Job,
  number: u32,
  main_family: u32,
  cutoff: Grade,
  edit visits: List<Visit>,
) {
  family_of = catalog.families.of_tag[..]
  threshold = threshold_of(cutoff)
  least_shared = threshold.smallest_partner(job.size)
  var main_tags_left = job.known.count(tag => family_of[tag] == main_family)
  for position, tag in job.known {
    // A pair whose first shared tag is this one has at most one of the main family's.
    most_shared = job.known.size - position - max(0, main_tags_left - 1)
    if most_shared < least_shared { return }

    family = family_of[tag]
    if family == main_family {
      main_tags_left -= 1
    } else if not job.known[..position].any(earlier => family_of[earlier] == family) {
      count = catalog.candidates(family, threshold, job.size, most_shared, short_sizes).count()
      if count == 0 { continue }
      visits.push(Visit {
        job: number,
        family,
        main_family,
        candidate_count: u32(count),
        job_size: u8(job.size),
        most_shared: u8(most_shared),
      })
    }
  }
}

// Calls `add` for each job's number, with a job to load it into, and joins all that it adds.
fn in_batches<T: Plain>(jobs: Jobs, add: pure fn(Int, edit Job, edit List<T>)) -> List<T> {
  count = jobs.sets.count()
  batch_count = (count / least_batch_size).clamp(1, most_batches)
  parallel
    .filled_by(batch_count, batch => {
      var job = Job(), items = List<T>()
      for number in count * batch / batch_count..count * (batch + 1) / batch_count {
        add(number, edit job, edit items)
      }

      items
    })
    .flatten()
}

// Visits to one list are together, and among those, jobs of one size, which have the same
// candidates.
fn in_order(take visits: List<Visit>) -> List<Visit> {
  parallel.sort_by_int(edit visits, visit => (Int(visit.family) << 7) | Int(visit.job_size))
  visits
}
