# Notes

## Open questions
- README.md allows about 48 bytes a match, and the owner lets a batch's working memory go beyond
  that. I counted as working memory what threads hold when they share one crowded list for a few
  jobs, which at a limit of 10,000 came to 130 bytes a match. Is that acceptable? Avoiding it would
  slow small batches that have a large limit and few matches.

## What must always hold
A profile *suits* a job when it isn't paused, isn't barred by the job, has none of its unwanted
tags, and has a tag of each of its needs. A job's *threshold* is its own if it has one, whether
that's above or below the index's, and otherwise the index's.

1. A pair qualifies exactly when its shared tags divided by its combined tags reach its job's
   threshold. Nothing is rounded, and conditions and thresholds change neither count.
2. No job is ever given a profile that doesn't suit it.
3. No suitable pair that qualifies is missed, unless its job already has its full number of suitable
   matches, all ahead of it.
4. No pair is found twice, and none is returned that doesn't qualify.
5. One job's conditions and threshold never affect another's matches.
6. The same input gives the same matches in the same order, at any thread count.
7. The memory for the best few doesn't grow with the number of pairs that are ruled out.
8. Pausing or resuming a profile doesn't rebuild the index or copy the profiles, and affects no
   other index.
9. A job that's refused changes nothing, and neither does a number that the index doesn't have.
10. Neither one job's threshold nor a paused profile makes the other jobs much slower.

## Other rules
- A collection that's matched with itself gives each set that isn't empty with itself, and each
  other pair both ways round, unless they're ruled out.
- Tags are compared exactly, in conditions too, so "SQL" and "sql" are different tags.
- A job's tag that no profile has still counts toward the combined tags.
- `best_matches` returns only pairs that qualify, so a job may get fewer than were asked for. A
  limit of 0 gives none.
- A profile with no tags has a number, so it can be paused like any other.
- A copy of an index starts with the same profiles paused, and is separate from then on.
