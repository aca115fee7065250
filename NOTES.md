# Notes

## What must always hold
A pair *qualifies* when its shared tags divided by its combined tags reach its job's threshold, with
nothing rounded. That's the job's own threshold if it has one, whether it's above or below the
index's, and otherwise the index's. A profile *suits* a job when it isn't paused, isn't barred by
the job, has none of its unwanted tags, and has a tag of each of its needs.

1. A job's matches are exactly the pairs that qualify and whose profiles suit it, each given once,
   with its true counts. One is left out only if the job already has its full number of matches, all
   ahead of it.
2. One job's conditions and threshold never affect another's matches.
3. The same input gives the same matches in the same order, at any thread count.
4. A job that's refused changes nothing, and neither does a number that the index doesn't have.
5. Pausing or resuming a profile doesn't rebuild the index or copy the profiles, and affects no
   other index.
6. The memory for the best few doesn't grow with the number of pairs that are ruled out.
7. Neither one job's threshold nor a paused profile makes the other jobs much slower.

## Other rules
- A collection that's matched with itself gives each set that isn't empty with itself, and each
  other pair both ways round, unless they're ruled out.
- Tags are compared exactly, in conditions too. So "SQL", "sql" and "sql " are different tags, and
  empty text is one as well.
- A limit of 0 gives no matches.
- A profile with no tags has a number, so it can be paused like any other.
- A copy of an index starts with the same profiles paused.
