# similar

This Stet package matches a marketplace's jobs with the profiles that share most of their skills.
You give it two collections of tag sets, and it finds every pair that's similar enough, or just the
best few for each job. It handles millions of sets, on all cores.

A pair *qualifies* when the tags that both sets have, divided by the tags that either has, reach
your threshold. That's the Jaccard index, and it's compared as an exact fraction. A job can also
have conditions and a threshold of its own, and profiles can be paused.

## Getting started
Make a project and add this package to it, with this folder's path in place of DIR:

    stet new matcher tool empty
    cd matcher
    stet add DIR market/similar

Put this program in src/main.stet, and run it with `stet run`.

```stet
import market/similar { Index, Match, TagSets, Threshold }

fn show(matches: [Match]) {
  for found in matches {
    Console.print("job {found.job}, profile {found.profile}: {found.shared}/{found.combined}")
  }
}

fn main() {
  jobs = TagSets<Text>.of([["go", "sql", "docker"], ["figma", "css"]])
  profiles = TagSets<Text>.of([
    ["figma"],
    ["sql", "go"],
    ["docker", "go", "sql", "rust"],
    ["go", "docker", "aws"],
  ])

  index = Index(profiles, Threshold.percent(50))
  Console.print("Each job's best 2:")
  show(index.best_matches(jobs, 2))
  Console.print("All matches:")
  show(index.all_matches(jobs))
}
```

It prints these lines. Jobs and profiles are numbered from 0, and 3/4 means that the pair shares 3
of its 4 combined tags.

```text
Each job's best 2:
job 0, profile 2: 3/4
job 0, profile 1: 2/3
job 1, profile 0: 1/2
All matches:
job 0, profile 2: 3/4
job 0, profile 1: 2/3
job 0, profile 3: 2/4
job 1, profile 0: 1/2
```

For large collections, use `stet build`, since `stet run` doesn't optimize.

[demo/main.stet](demo/main.stet) leads from matches back to names, with and without conditions. You
can run it from this folder:

    stet build demo/main.stet -o tmp/demo && tmp/demo

## What's proved, and what's tested
Stet proves the code that runs, from the tags, conditions and thresholds that you give to the
matches that you get. The proofs hold for every threshold, limit and size of set.

Below, a job's threshold is its own if it has one, higher or lower, and otherwise the index's. A
pair is *suitable* when its profile isn't paused, and passes the job's conditions.

**Proved,** whenever `all_matches` or `best_matches` returns:
- Each match is of a real job and profile. Its `shared` and `combined` are their true counts, with a
  repeated tag counted once, and they reach the job's threshold with nothing rounded.
- No job is given a profile that's paused or barred, has an unwanted tag or fails a need.
- No pair comes twice. The matches are in order of job, then most similar first, and then by
  profile.
- `all_matches` misses no suitable pair that qualifies.
- `best_matches` gives a job at most `limit` matches. It leaves out a suitable pair that qualifies
  only if the job has `limit` others, and that pair would come after all of them.

Those leave just one answer for a job, whatever conditions and thresholds the other jobs have.

Also proved:
- A threshold is accepted exactly when it's above 0 and at most 1, and it keeps its exact value.
- A collection holds just the sets that it accepted, in order, and `count()` is their number. Each
  job keeps just the conditions and the threshold that it was given.
- `of_jobs` and `add_job` fail with `EmptyNeed` exactly when a need has no tags. When `add` or
  `add_job` fails, the collection is as it was.
- A new index has nobody paused. `pause` and `resume` change whether that one profile is paused, and
  no other's, and `is_paused` gives what the search goes by. All three fail exactly when the index
  doesn't have the number, and then change nothing.
- The index never groups a tag with one that was counted in over 512 times as many profiles, which
  would slow the search. The counting is only tested.

**Where the proofs stop:**
- They say nothing about time or memory. The slow cases that are known are under [Limits](#limits).
- They don't show that a call returns. Some array indexes, arithmetic and counts are only checked at
  run time, where a slip would be a panic, and never a wrong answer. A few loops aren't proved to
  end.
- They assume that work on several threads gives the same result as on one. They also rely on the
  claims of Stet's own libraries, which are proved separately.
- They've been checked with `Int` and `Text` tags. For another type of tag, they're checked only
  when a proof of yours relies on them.

**Only tested:**
- A search finishes without a panic. It's compared with a plain version that tries every pair, on
  many small collections and on samples of large ones, with and without conditions, pauses and jobs'
  own thresholds.
- The number of threads changes neither the matches nor their order.
- A collection refuses a set only when it's full, and `similarity()` gives the right float.
- The choices that affect only speed work as meant, such as taking rare tags first and giving the
  threads even shares of the work.
- Several kinds of hard input take at most about three times the processor time of easier ones, and
  the best few need at most 48 bytes a match. The exceptions are under Limits.

**Only measured by hand:**
- Pausing is quick, and copies nothing.
- The memory for the best few doesn't grow with the pairs that are ruled out.
- The times and the other memory figures on this page come from runs on made-up sets.

## Using it
| Call | What it does |
|-|-|
| `TagSets<Tag>.of(lists)` | Collects sets, which are numbered from 0, using all cores. A tag is anything that can be a Map's key. One that's repeated in a set counts once. |
| `TagSets<Tag>.new()`, `.add(tags)` | Collect the same sets one at a time, on one core. |
| `Threshold(2, 3)`, `Threshold.percent(60)` | Make a threshold. They fail unless it's above 0 and at most 1. |
| `Index(profiles, threshold)` | Indexes the profiles. Keep it to match more jobs later. |
| `index.all_matches(jobs)` | Returns every suitable pair that qualifies, by job, then most similar first, and then by profile. |
| `index.best_matches(jobs, 10)` | Returns the first 10 of each job's matches, in that same order, or as many as it has. |

A `Match` has `job`, `profile`, `shared` and `combined`, and `similarity()` gives a float for
display. A job's tag that no profile has still counts toward `combined`. Empty sets match nothing.

An index shares its profiles' memory. Profiles that are added later don't reach it, and the first of
them makes a copy of the collection, if the index is still in use.

### Conditions and pausing
A profile *suits* a job when it isn't paused and passes all of that job's conditions. Only those are
returned, so one that doesn't suit never takes up a place among the best few.

```stet
import market/similar { Conditions, Index, TagSets, Threshold }

fn main() {
  profiles = TagSets<Text>.of([
    ["go", "sql", "mysql"],
    ["go", "sql", "postgres"],
    ["go", "sql", "postgres", "agency"],
    ["go", "sql"],
    ["go", "mysql"],
  ])

  var jobs = TagSets<Text>.new()
  jobs.add_job(["go", "sql"], Conditions {
    needs: [["go"], ["postgres", "mysql"]],
    unwanted: ["agency"],
    barred: [0],
  })

  var index = Index(profiles, Threshold.percent(30))
  index.pause(1)
  Console.print("{index.best_matches(jobs, 2).map(found => found.profile)}")
  index.resume(1)
  Console.print("{index.best_matches(jobs, 2).map(found => found.profile)}")
}
```
```text
[4]
[1, 4]
```

Any part of a `Conditions` may be left out. They may name tags that the job doesn't have, or that no
profile has. They never change a pair's `shared` or `combined`, and it still has to qualify.

| Part | A profile is ruled out if |
|-|-|
| `needs` | It has no tag of one of these lists. |
| `unwanted` | It has any of these tags. |
| `barred` | Its number is one of these. A number that the index doesn't have bars nobody. |

| Call | What it does |
|-|-|
| `jobs.add_job(tags, conditions)` | Adds a job that has conditions. It can be mixed with `add`. |
| `TagSets<Tag>.of_jobs(lists, conditions)` | Collects jobs all at once. It needs one `Conditions` for each list, and panics if the two sizes differ. |
| `index.pause(profile)`, `.resume(profile)` | Keep a profile from matching any job, and let it again. Nothing is rebuilt or copied, and twice is the same as once. |
| `index.is_paused(profile)` | Says whether it's paused. Each index has its own pauses, and starts with none. |

The first two fail with `EmptyNeed` if a need has no tags, and the others with `NoSuchProfile` for a
number that the index doesn't have. Then nothing changes.

### A job's own threshold
A job that has its own threshold goes by that one, in place of the index's.

```stet
import market/similar { Index, TagSets, Threshold }

fn main() {
  profiles = TagSets<Text>.of([["go", "sql", "docker"], ["go", "sql"], ["go"]])

  var jobs = TagSets<Text>.new()
  jobs.add(["go", "sql", "docker"])
  jobs.add_job(["go", "sql", "docker"], threshold: Threshold.percent(90))
  jobs.add_job(["go", "sql", "docker"], threshold: Threshold(1, 3))

  for found in Index(profiles, Threshold.percent(50)).all_matches(jobs) {
    Console.print("job {found.job}, profile {found.profile}: {found.shared}/{found.combined}")
  }
}
```
```text
job 0, profile 0: 3/3
job 0, profile 1: 2/3
job 1, profile 0: 3/3
job 2, profile 0: 3/3
job 2, profile 1: 2/3
job 2, profile 2: 1/3
```

| Call | What it does |
|-|-|
| `jobs.add_job(tags, conditions, threshold)` | Adds a job with its own threshold. Either of the last two may be left out. |
| `TagSets<Tag>.of_jobs(lists, conditions, thresholds)` | Collects such jobs all at once. `thresholds` is either empty, or has a `Threshold` or `none` for each list. Any other size panics. |

Conditions and thresholds are both ignored when a collection is used as the profiles.

You needn't sort jobs into batches by threshold. A mixed batch takes about as long as an index and a
batch for each threshold would, or less. But a threshold below the index's costs time on each call,
as [Limits](#limits) says.

## Speed and memory
The times on this page are from four cores of a Xeon with AVX-512.
[bench/README.md](bench/README.md) has more, and says how to measure them.

Take a marketplace with 1 million jobs, 4 million profiles and 25,000 skills as text. Collecting the
sets, finding all matches at 50% and finding each job's best 10 at 30% takes about 2.4 s in all, and
0.7 GB beyond your own lists of names. With a need and five barred profiles for each job, and a
third of the profiles paused, it takes 4.0 s.

Matches take 16 bytes each, and up to about three times that while they're put in order. If all of
them wouldn't fit in memory, use `best_matches`, or give the index a batch of jobs at a time. Large
batches are much quicker for each job than small ones.

`STET_CORES` in the environment limits the threads. Inside a server's request, a search uses only
one.

## Limits
- **A collection can have up to 2^31 - 1 sets,** and as many different tags.
- **The largest limit is 2^56,** and a larger one panics. For no limit, use `all_matches`.
- **`of_jobs` needs a `Conditions` for each job,** even if you only want to give thresholds. Use
  `Conditions {}` for a job that has none. Passing `[]` for them all panics.

Some inputs take much more time or memory than others. The times are for each job's best 10.

- **A threshold that's below the index's costs time.** A call with any such job indexes the profiles
  again, and drops that when it returns. For just one job, against 2 million profiles of 4 to 20
  tags, that's about 50 ms in place of 0.3 ms. If you'll make many small calls, give the index the
  lowest threshold that you offer, and give each job its own. One job at 1% makes a large batch at
  60% take about 1.3 times as long.
- **Sets of over 127 tags are slow, even a few,** unless they're paused profiles. If 1% of the
  profiles in the marketplace above have 128 skills, a search at 5% takes 35 s, against about 3 s
  with 127. It's worst when the same tags nearly always come together: 5,000 jobs and 100,000
  profiles that all have the same tags take 20 s with 128 of them, and 0.06 s with 127.
- **A need that few profiles meet is slow,** since such a job goes through every profile that might
  qualify. Take 1 million jobs and 2 million profiles that each have 3 to 6 of the same 12 tags, at
  50%. Giving every job a need that nobody meets takes that search from 0.5 s to 20 s.
- **Many different unwanted tags are slow too.** If 4 million profiles each have 3 to 6 of those 12
  tags and one of their own, and a million jobs each list 10 of the latter as unwanted, that takes
  60 to 70 s. Barring the same profiles by number takes 3.4 s.
- **Keywords beside a few common categories cost more the less rare they are.** Take 1 million jobs
  and 4 million profiles that each have 3 to 6 of 12 categories and 4 keywords, at 20%. They take 9
  to 10 s if there are 2 million different keywords, and 23 s if there are only 100,000.
- **A batch needs working memory beyond its matches, and nothing caps it.** It can be about 50 bytes
  for each tag of each job. A million jobs with 100 of a million tags each, against 100,000 such
  profiles at 30%, add 3.3 GB and take 87 s to find nothing. Smaller batches need less. A call may
  also index the profiles again, for jobs' own thresholds or to leave out paused profiles, and then
  holds both indexes while it runs.
- **A very large limit for a small batch needs working memory too,** since each thread keeps its own
  best for the same jobs. The best 10,000 for 1,000 jobs, where every set has 3 to 6 of 12 tags, add
  1.3 GB, or 130 bytes a match.
- **Without AVX-512, matching takes about 1.6 times as long.**

## Changing the package
[DESIGN.md](DESIGN.md) says how the search works and where its checks are, and [NOTES.md](NOTES.md)
has the rules that must always hold.
