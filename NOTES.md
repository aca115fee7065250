# Notes

## Open questions
- **Should a threshold of 0 be allowed?** Every pair would qualify, even with no tag in common, and
  prefix filtering can't find those. It's refused with an error, as is one above 1. A tiny
  threshold finds every pair that shares a tag.
- **Do two empty sets match?** Their similarity is 0/0, which reaches no threshold. So an empty set
  is accepted and numbered, and matches nothing.

## What must always hold
1. A pair qualifies exactly when its shared tags divided by its combined tags reach the threshold.
   Nothing is rounded.
2. No qualifying pair is missed.
3. No pair is found twice, and none is returned that doesn't qualify.
4. A job's best few really are its best: no profile that's left out is more similar than one that's
   kept.
5. The same input gives the same matches in the same order, at any thread count.

## Other rules
- A collection that's matched with itself gives each set that isn't empty with itself, and each other
  pair both ways round.
- Tags are compared exactly, so "SQL" and "sql" are different tags.
- A job's tag that no profile has still counts toward the combined tags.
- `best_matches` returns only pairs that qualify, so a job may get fewer than were asked for. A
  limit of 0 gives none.
