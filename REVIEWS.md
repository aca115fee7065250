# Reviews

Bugs 1 to 5 below have been fixed, and README.md has the limits that the owner chose to keep.

## 2027-01-08, at d273b29
I found no wrong match, and no panic on a valid call. There are three bugs, all in time or memory.
The times are for the search alone, on four cores of a noisy Xeon. "Drawn" tags are `Int`s, each
picked evenly and separately from its range.

### Bugs, worst first
**1. One job with a lower threshold can make its whole batch take minutes.**
- Input: 100,000 profiles, each with 150 tags drawn from 0..3,000 and 150 from 3,000..53,000,
  indexed at 70%. 20,000 jobs, each with 300 drawn from 0..3,000. So the jobs use only common words,
  and the profiles have rare ones too. Job 0 alone has its own threshold, of 40%. Call
  `all_matches`.
- Right: about half a second. The batch takes 0.07 s without that threshold, and job 0 takes 0.4 s
  by itself with it. The ticket's aim is that callers needn't sort jobs into batches by threshold,
  and README.md's example of this cost is "about 1.5 times as long".
- Seen: 161 s, to find no matches. README.md's advice to index at the lowest threshold is no way
  out: an index at 40%, with every job at its own 70%, takes 158 s.
- Short sets show it too. Take 4 million profiles with 4 tags drawn from 0..30 and 4 from
  30..50,030, indexed at 70%, and 1 million jobs with 8 from 0..30. That takes 0.13 s, and 4.7 s
  once job 0 has 30%. Job 0 takes 0.25 s by itself.

**2. Short sets from a few thousand tags take a minute or more at high thresholds.**
- Input: 1 million jobs and 2 million profiles, each with 50 tags drawn from 0..5,000. Index at 100%
  and call `all_matches`, with no conditions or own thresholds.
- Right: about a second, since SPEC.md indexes "just enough of each set", which at 100% is one tag.
  With the tags drawn from 0..7,000 it takes 0.95 s. README.md only warns of such slowness for sets
  of over 127 tags.
- Seen: 64 s, and 93 s at 90%, to find no matches. With 20 tags from 0..1,000, 4 million profiles
  and 95%, it's 51 s, against 1.4 s from 0..2,000. The inputs aren't hard in themselves: a scratch
  copy with a list for each tag took 1.0 s, 8.0 s and 1.8 s on those three.

**3. `best_matches` can need over twice the memory that README.md allows for.**
- Input: 400,000 jobs and 1 million profiles, each with 20 tags drawn from 0..5,000. Index at 5% and
  call `best_matches(jobs, 100)`, which returns 40 million matches.
- Right: about 1.9 GB at most for the matches. README.md says "16 bytes each, and up to about three
  times that", and a caller sizes batches by it.
- Seen: a peak of 6.1 GB, against 0.6 GB with a limit of 1. That's about 140 bytes for each match.
  bench's "scattered" (200,000 against 2 million, best 100) takes about 80 at 5%, and 32 at 20%.

### For the owner to decide
README.md, NOTES.md or a signature names each of these, so I don't count them as bugs, but they
could hurt.
- Is the step at 128 tags acceptable? The best 10 for 5,000 jobs against 100,000 profiles, all with
  the same tags, takes 0.08 s with 127 tags and 33 s with 128.
- Should a need that nobody meets be quick? On "crowded" (1 million against 2 million, 50%, best
  10), giving each job a need for a tag that no profile has takes the search from 0.7 s to 29 s.
- Will single jobs below the index's threshold be common? Each call took 0.25 to 0.55 s against 4
  million profiles.
- Should `of_jobs(lists, [], thresholds)` work? It panics, though `[]` is accepted for `thresholds`,
  and `add_job` lets the conditions be left out.
- Should the largest `Int` work as a limit, to mean none? It panics, since a limit is a `Size`,
  which ends at 2^56. README.md doesn't say so.

### What I tried, and found right
- From a separate project that adds the package: README.md's three examples, jobs from each of the
  ticket's six cases, odd text as tags (empty, NUL, two spellings of "é", a megabyte), pausing after
  copying an index, and 64 searches of one index in parallel.
- 6,000 drawn markets, at 1, 2, 3 or 8 threads, with every job compared with every profile by a
  plain version of my own. They had empty sets, crowds of ties, sizes around 16, 32, 64, 127 and
  255, and limits from 0 to 2^56. Thresholds were above and below the index's, from 1/(2^63 - 1) to
  1, and just on each side of small fractions. Those were mixed with conditions, barred numbers far
  out of range, pauses, refused jobs, both ways of collecting, and profiles added after indexing.
- For panics only: sets of a million tags, 30 million profiles for one job, and 30 million jobs for
  one profile. I didn't run the limit of 2^31 - 1 sets or tags.
- 5 million market jobs with their own 60%, against 10 million profiles indexed at 70%, give the
  same digest as plain jobs do against an index at 60%.

## 2027-01-08, second review, at fa3df72
The code is as it was for the review above, whose bugs are still open. I looked where that one
didn't, and saw no wrong match or panic. There are two more bugs, both in time. Times and "drawn"
mean what they do above. Both bugs have 1 million jobs and 4 million profiles, with no conditions or
own thresholds, and call `best_matches(jobs, 10)`.

### Bugs, worst first
**4. Pausing the few profiles that have too many tags makes the search slower, and it takes
minutes.**
- Input: the sets of bench/full_run.stet, as `Int`s, except that every 100th profile has 128 skills,
  at most 90 of them from its trade. Index at 5%, as a caller might to give every job ten matches.
  Pause those 40,000 profiles, as a marketplace might for listing every skill.
- Right: about 2 s, since a paused profile matches no job. If they have 127 skills each, the call
  takes 2.1 s and gives 10 million matches with the same digest.
- Seen: 91 s, where it's 46 s if they aren't paused. At 1% it's 309 s, against 81 s unpaused and
  2.7 s with 127 skills. At the full run's own 30% it's 6.7 s, against 1.8 s with 127. README.md
  says that long sets are slow to verify, but not that paused ones are, or that pausing costs time.

**5. Short sets with a few very common tags and a few rare ones take over a minute.**
- Input: each job and each profile has 3 to 6 tags drawn from 0..12, as in bench's "crowded", and 4
  drawn from 100..2,000,100. Think of a few categories and some free keywords. Index at 20%.
- Right: under 10 s, since each half of the work is quick. The call takes 3.9 s if the jobs' rare
  tags are ones that no profile has. With the rare tags alone, `all_matches` at 1% lists all 32
  million pairs that share one in 3.4 s.
- Seen: 78 s, and 69 s at 30%. No set has over 10 tags, so none of README.md's warnings applies. The
  full run's sets, with 4 such tags added to each, take only 5.6 s.

### For the owner to decide
- Will jobs have many different unwanted tags, such as the names of employers? README.md says that
  time grows with the tags named, but not how much. Take "crowded" (1 million against 4 million,
  50%, best 10), give each profile one tag of its own, and give each job 10 of those, drawn, as
  unwanted. That takes 62 s. Barring the same profiles by number gives the same digest in 3.3 s.
  On the full run, with each profile given one of a million such tags, 20 for each job take the best
  10 from 2 s to between 11 and 18 s.
- May a few long profiles slow every job? README.md says that they show most when nearly all tags
  are in one family, but bug 4's market has 200 trades. With nobody paused, its best 10 at 5% takes
  3.1 s if that 1% of the profiles have 127 skills, and 46 to 54 s if they have 128.
- Should a batch's working memory be limited, or at least described? Unlike bug 3, this needs no
  matches and no limit. With 1 million jobs and 100,000 profiles, each with 100 tags drawn
  from 0..1,000,000, `all_matches` at 30% adds 3.3 GB to return none. With 130 tags it adds 0.08 GB.

### What I tried, and found right
All of it was from separate projects that add the package. I compared the package's answers with
each other, and not again with a plain version.
- 14 types of tag, among them `Str`, `[u8]`, `Int?`, `Bool`, `i128`, tuples, records, variants,
  `Box` and `Frozen`. On 100,000 sets with repeated tags and a need each, collecting all at once
  agreed with one at a time, and a job's own threshold with the index's.
- `stet release`, of the package and of a caller with a record for its tags.
- A server with an index of 4 million profiles. 48 requests, 8 at a time, with thresholds on both
  sides of the index's, each got the answer that `main` did.
- Searches under a limit on CPU time or memory, or a deadline. Each was stopped or gave the whole
  answer, and the index gave the same answer afterward.
- Two things that README.md says are only measured by hand. 40 million pauses and resumes take
  0.1 s. With every pair ruled out, 8 times as many profiles added at most 3 MB to the search.
- Pausing numbers such as -1 and 2^32, which fails as it should, and a mixed batch with long sets,
  pauses and unwanted tags, which has one digest with `STET_CORES` at 1, 4 and 64.
- For time and panics only: 20 million calls that alternate `add` and `add_job`, 10 million
  different tags, tags that are all multiples of 2^32, 100,000 barred profiles for each job, 99.9%
  or all of the profiles paused, and limits of 32 and 33.
