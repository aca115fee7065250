# similar

Finds every sufficiently similar pair between two collections of tag sets, such as a marketplace's
jobs and profiles, or just the best few for each job. It handles millions of sets, on all cores.
Each job can have conditions and a threshold of its own, and profiles can be paused.

A pair qualifies when the tags that both sets have, divided by the tags that either has, reach your
threshold. That's the Jaccard index, and it's compared as an exact fraction.

## Using it
Add this folder to your project with `stet add DIR market/similar`, and then:

```stet
import market/similar { Index, TagSets, Threshold }

fn main() {
  jobs = TagSets<Text>.of([["go", "sql", "docker"], ["figma", "css"]])

  var profiles = TagSets<Text>.new()
  profiles.add(["figma"])
  profiles.add(["sql", "go"])
  profiles.add(["docker", "go", "sql", "rust"])

  index = Index(profiles, Threshold.percent(60))
  for found in index.all_matches(jobs) {
    Console.print("job {found.job}, profile {found.profile}: {found.shared}/{found.combined}")
  }
}
```
```text
job 0, profile 2: 3/4
job 0, profile 1: 2/3
```

| Call | What it does |
|-|-|
| `TagSets<Tag>.of(lists)` | Collects sets, which are numbered from 0, using all cores. A tag is anything that can be a Map's key. One that's repeated in a set counts once. |
| `TagSets<Tag>.new()`, `.add(tags)` | Collect the same sets one at a time, on one core. |
| `Threshold(2, 3)`, `Threshold.percent(60)` | Make a threshold. They fail unless it's above 0 and at most 1. |
| `Index(profiles, threshold)` | Indexes the profiles. Keep it to match more jobs later. |
| `index.all_matches(jobs)` | Returns every qualifying pair that suits, by job, then most similar first, and then by profile. |
| `index.best_matches(jobs, 10)` | Returns the first 10 of each job's matches, in that same order. |

A `Match` has `job`, `profile`, `shared` and `combined`, and `similarity()` gives a float for
display. Empty sets match nothing. A collection can have up to 2^31 - 1 sets, and as many different
tags.

Matches take 16 bytes each, and up to about three times that while they're put in order. If all of
them wouldn't fit in memory, use `best_matches`, or give the index a batch of jobs at a time. Large
batches are much quicker for each job than small ones. A search also needs working memory, which is
under [Limits](#limits).

An index shares its profiles' memory. Profiles that are added later don't reach it, and the first of
them makes a copy of the collection, if the index is still in use.

### Conditions and pausing
A profile *suits* a job when it isn't paused and passes all of that job's conditions. Only those are
returned, so one that doesn't suit never takes up a place among the best few.

```stet
import market/similar { Conditions, Index, TagSets, Threshold }

fn main() {
  profiles = TagSets<Text>.of([
    ["go", "sql", "mysql"],
    ["go", "sql", "postgres"],
    ["go", "sql", "postgres", "agency"],
    ["go", "sql"],
    ["go", "mysql"],
  ])

  var jobs = TagSets<Text>.new()
  jobs.add_job(["go", "sql"], Conditions {
    needs: [["go"], ["postgres", "mysql"]],
    unwanted: ["agency"],
    barred: [0],
  })

  var index = Index(profiles, Threshold.percent(30))
  index.pause(1)
  Console.print("{index.best_matches(jobs, 2).map(found => found.profile)}")
  index.resume(1)
  Console.print("{index.best_matches(jobs, 2).map(found => found.profile)}")
}
```
```text
[4]
[1, 4]
```

Any part of a `Conditions` may be left out. They may name tags that the job doesn't have, or that no
profile has. They never change a pair's `shared` or `combined`, and it still has to qualify.

| Part | A profile is ruled out if |
|-|-|
| `needs` | It has no tag of one of these lists. |
| `unwanted` | It has any of these tags. |
| `barred` | Its number is one of these. A number that the index doesn't have bars nobody. |

| Call | What it does |
|-|-|
| `jobs.add_job(tags, conditions)` | Adds a job that has conditions. It can be mixed with `add`. |
| `TagSets<Tag>.of_jobs(lists, conditions)` | Collects jobs all at once. It needs one `Conditions` for each list, and panics if the two sizes differ. |
| `index.pause(profile)`, `.resume(profile)` | Keep a profile from matching any job, and let it again. Nothing is rebuilt or copied, and twice is the same as once. |
| `index.is_paused(profile)` | Says whether it's paused. Each index has its own pauses, and starts with none. |

The first two fail with `EmptyNeed` if a need has no tags, and the others with `NoSuchProfile` for a
number that the index doesn't have. Then nothing changes.

[demo/main.stet](demo/main.stet) leads from matches back to names, with and without conditions. To
run it:

    stet build demo/main.stet -o tmp/demo && tmp/demo

### A job's own threshold
A job that has its own threshold goes by that one, in place of the index's.

```stet
import market/similar { Index, TagSets, Threshold }

fn main() {
  profiles = TagSets<Text>.of([["go", "sql", "docker"], ["go", "sql"], ["go"]])

  var jobs = TagSets<Text>.new()
  jobs.add(["go", "sql", "docker"])
  jobs.add_job(["go", "sql", "docker"], threshold: Threshold.percent(90))
  jobs.add_job(["go", "sql", "docker"], threshold: Threshold(1, 3))

  for found in Index(profiles, Threshold.percent(50)).all_matches(jobs) {
    Console.print("job {found.job}, profile {found.profile}: {found.shared}/{found.combined}")
  }
}
```
```text
job 0, profile 0: 3/3
job 0, profile 1: 2/3
job 1, profile 0: 3/3
job 2, profile 0: 3/3
job 2, profile 1: 2/3
job 2, profile 2: 1/3
```

| Call | What it does |
|-|-|
| `jobs.add_job(tags, conditions, threshold)` | Adds a job with its own threshold. Either of the last two may be left out. |
| `TagSets<Tag>.of_jobs(lists, conditions, thresholds)` | Collects such jobs all at once. `thresholds` is either empty, or has a `Threshold` or `none` for each list. Any other size panics. |

Like conditions, thresholds are ignored when a collection is used as the profiles.

**A threshold that's below the index's costs time.** An index only lists enough of each profile for
its own threshold. So a call with any such job indexes the profiles again, and drops that when it
returns. For a call with just one job, against 2 million market profiles, that's about 50 ms in
place of 0.3 ms. If you'll make many small calls, give the index the lowest threshold that you
offer, and give each job its own.

You needn't sort jobs into batches by threshold. A call also indexes again for its higher thresholds
where that saves time, so it takes about as long as an index and a batch for each would, or less.

## How it works
1. **Rank** the tags from rarest to commonest among the profiles (src/rarity.stet). A sample shows
   which tags go together, such as the skills of one trade, and each such *family* shares one list
   (src/families.stet). A large family is broken up at thresholds where a list for each tag is much
   quicker (src/kinship.stet).
2. **Index** each profile under its prefix: just enough of its rarest tags that any qualifying job
   has one of them in its own prefix. It's also listed under a family that it has two tags of
   (src/threshold.stet, src/lister.stet, src/lists.stet).
3. **Plan** each job's visits to the lists of its prefix. Its main family comes first, and what it
   finds there often rules out the rest. A pair belongs to just one list, so it's never found twice
   (src/visits.stet).
4. **Cut** the visits into blocks of similar cost. A crowded list is cut by its jobs and by its
   profiles, so even one job can use many cores (src/tiles.stet).
5. **Verify** the blocks on threads. A list's profiles become a matrix of bits, in which a job
   counts the tags that it shares with up to 2,048 of them at once (src/sweep.stet,
   src/stripe.stet, src/visitor.stet).
6. **Join** the blocks' matches in a fixed order (src/findings.stet).

Sets of over 127 tags, and jobs with few candidates, skip steps 3 to 6. Their candidates are cut
into blocks too, and verified a pair at a time (src/pairwise.stet, src/shares.stet,
src/verifier.stet). So are the few profiles that share a job's *head*, which is any tags that are
thousands of times rarer than its main family. The matrix then leaves those tags out
(src/heads.stet).

For the best few, a round that could find a great many matches runs in waves, and each job keeps
just its best between them (src/waves.stet).

Paused profiles are left out of the matrix. The tags that conditions name get columns in it, so a
job's needs and unwanted tags are also tried on up to 2,048 profiles at once. A barred profile is
skipped when it would otherwise be kept (src/filter.stet). No pair that's ruled out is kept as a
match, even for a while.

A job's threshold sets its own prefix, and the least that a pair has to share to be kept. A batch
is searched in *bands* of thresholds, and usually in just one. Step 2 is done again for a band that
starts below the index's threshold, or when a sample shows that jobs would waste more time than that
takes, on entries that are for lower thresholds or are paused (src/bands.stet, src/waste.stet).

## Speed
These are from four cores of an EPYC with AVX-512, without which matching takes about 1.6 times as
long. The sets are made up, and the times leave out making them.

A marketplace's full run has 1 million jobs and 4 million profiles, with 25,000 skills as text. It
takes 1.9 s, and 0.7 GB beyond the caller's own lists of names:

| Step | Matches | Time |
|-|-:|-:|
| Collect both sides with `TagSets.of` (or with `add`, 1.8 s) | | 0.5 s |
| Index, and find all matches at 50% | 5.5M | 0.5 s |
| Index, and find each job's best 10 at 30% | 8.2M | 0.9 s |

    stet build bench/full_run.stet -o tmp/full && tmp/full all_at_once 1000000 4000000

With one must-have skill and five barred profiles for each job, and a third of the profiles paused,
the full run takes 4.0 s, and 0.75 GB beyond the caller's names and conditions. That's from another
machine, four cores of a Xeon with AVX-512, where it takes 2.4 s without them:

| Step | Matches | Time |
|-|-:|-:|
| Collect both sides with `TagSets.of_jobs` and `TagSets.of` | | 0.7 s |
| Index, pause, and find all matches at 50% | 2.8M | 1.1 s |
| Index, pause, and find each job's best 10 at 30% | 6.5M | 2.2 s |

    tmp/full all_at_once 1000000 4000000 conditions

If two jobs in three have their own threshold, from 40% to 100%, the full run takes 2.4 to 3.0 s on
the Xeon. One job at 1% makes a large batch of market jobs at 60% take about 1.3 times as long.

    tmp/full all_at_once 1000000 4000000 thresholds

bench/shapes.stet describes some other kinds of sets:

| Sets | Jobs | Profiles | Threshold | Wanted | Matches | Index | Match | Peak memory |
|-|-:|-:|-:|-|-:|-:|-:|-:|
| market (4 to 20 tags) | 1M | 2M | 60% | all | 0.5M | 0.05 s | 0.5 s | 0.2 GB |
| market | 1M | 2M | 40% | best 10 | 2.9M | 0.05 s | 0.9 s | 0.3 GB |
| market | 5M | 10M | 70% | all | 1.4M | 0.14 s | 2.7 s | 0.8 GB |
| crowded (12 tags in all) | 1M | 2M | 50% | best 10 | 10M | 0.01 s | 0.3 s | 0.3 GB |
| long (30 to 90 tags) | 0.1M | 1M | 50% | all | 22 | 0.05 s | 0.15 s | 0.2 GB |
| scattered (a million tags, and no trades) | 1M | 2M | 60% | all | 2.1M | 0.3 s | 2.4 s | 0.6 GB |
| documents (100 to 500 tags) | 50,000 | 0.2M | 70% | all | 1,000 | 0.9 s | 2.5 s | 0.8 GB |

    stet build bench/main.stet -o tmp/bench && tmp/bench market 1000000 2000000 60 all

The search is quickest when many jobs go through the same lists. A call with just one job takes
about 0.35 ms against 2 million market profiles.

`STET_CORES` in the environment limits the threads. Inside a server's request, it uses only one.

slow/costs.sh times the search on some harder sets. These are from the Xeon:

| Sets | Jobs | Profiles | Threshold | Wanted | Match |
|-|-:|-:|-|-|-:|
| 300 tags, with only common ones in the jobs | 20,000 | 0.1M | 70%, and one job at 40% | all | 0.3 s |
| 3 to 6 of 12 categories, and 4 of 2M keywords | 1M | 4M | 20% | best 10 | 9 to 10 s |
| the full run's, with 1% at 128 skills and paused | 1M | 4M | 5% | best 10 | 2.4 s |
| 20 of 5,000 tags (0.9 GB more than the best 1) | 0.4M | 1M | 5% | best 100 | 9 s |
| 50 of 5,000 tags | 1M | 2M | 100% | all | 0.8 s |

## Limits
The times here are from the Xeon, for each job's best 10.

- **Sets of over 127 tags are slow, even a few,** unless they're paused profiles. If 1% of the full
  run's profiles have 128 skills, a search at 5% takes 35 s, against about 3 s with 127. It's worst
  when nearly all the tags are in one family: 5,000 jobs and 100,000 profiles that all have the same
  tags take 20 s with 128 of them, and 0.06 s with 127.
- **A need that few profiles meet is slow.** Conditions don't narrow the lists, so such a job goes
  through all of its candidates. Giving every job a need that nobody meets takes "crowded" from
  0.5 s to 20 s.
- **So are many different unwanted tags,** since each tag that's named takes a column. If 4 million
  "crowded" profiles each have a tag of their own, and a million jobs each list 10 of those as
  unwanted, that takes 60 to 70 s. Barring the same profiles by number takes 3.4 s.
- **Keywords beside crowded categories cost more the less rare they are.** The categories and
  keywords above take 23 s if there are only 100,000 different keywords.
- **A batch needs working memory beyond its matches, and nothing caps it.** It's about 50 bytes for
  each list that a job visits, which can be one for each tag. A million jobs with 100 of a million
  tags each, against 100,000 such profiles at 30%, add 3.3 GB and take 87 s to find nothing. Smaller
  batches need less. A call that indexes again also holds a second set of lists while it runs.
- **A large limit for a small batch needs working memory too,** since each thread keeps its own best
  for the same jobs. The best 10,000 for 1,000 "crowded" jobs add 1.3 GB, or 130 bytes a match.
- **The largest limit is 2^56,** and a larger one panics. For no limit, use `all_matches`.
- **`of_jobs` needs a `Conditions` for each job,** even if you only want to give thresholds. Use
  `Conditions {}` for a job that has none. Passing `[]` for them all panics.

## What's proved, and what's tested
The proofs are of the code that runs, from the tags, conditions and thresholds that you give to the
matches that you get. They hold for every threshold, limit and size of set. The main claims are in
src/index.stet, src/tag_sets.stet and src/threshold.stet.

Below, a job's threshold is its own if it has one, higher or lower, and otherwise the index's.

**Proved,** whenever `all_matches` or `best_matches` returns:
- Each match is of a real job and profile. Its `shared` and `combined` are their true counts, with a
  repeated tag counted once, and they reach the job's threshold with nothing rounded.
- No job is given a profile that's paused or barred, has an unwanted tag or fails a need.
- No pair comes twice. The matches are in order of job, then most similar first, and then by
  profile.
- `all_matches` misses no suitable pair that qualifies.
- `best_matches` gives a job at most `limit` matches. It leaves out a suitable pair that qualifies
  only if the job has `limit` others, and that pair would come after all of them.

Those leave just one answer for a job, whatever conditions and thresholds the other jobs have.

Also proved:
- A threshold is accepted exactly when it's above 0 and at most 1, and it keeps its exact value.
- A collection holds just the sets that it accepted, in order, and `count()` is their number. Each
  job keeps just the conditions and the threshold that it was given.
- `of_jobs` and `add_job` fail with `EmptyNeed` exactly when a need has no tags. When `add` or
  `add_job` fails, the collection is as it was.
- A new index has nobody paused. `pause` and `resume` change whether that one profile is paused, and
  no other's, and `is_paused` gives what the search goes by. All three fail exactly when the index
  doesn't have the number, and then change nothing.
- No tag shares a list in the index with one that was counted in over 512 times as many profiles.
  The counting is only tested.

**Where the proofs stop:**
- They say nothing about time or memory. The slow cases that are known are under Limits.
- They don't show that a call returns. Some array indexes, arithmetic and counts are only checked at
  run time, where a slip would be a panic, and never a wrong answer. A few loops aren't proved to
  end.
- They assume that work on several threads gives the same result as on one. They also rely on the
  claims of Stet's own libraries, which are proved separately.
- They've been checked with `Int` and `Text` tags. For another type of tag, they're checked only
  when a proof of yours relies on them.

**Only tested:**
- That the search finishes without a panic. It's compared with a plain version that tries every
  pair, on all subsets of 6 tags, generated sets and families, crowds of ties, sets on both sides of
  127 tags, and blocks that are cut between any two candidates. test/odd_shapes.sh runs the built
  search on 200 larger collections of odd shapes. All of those run with and without conditions,
  pauses and jobs' own thresholds.
- That real threads don't change the matches or their order. test/threads.sh tests that, and checks
  a sample of a million jobs against each of two million profiles. test/full_run.sh checks that the
  full run gives the same matches as an earlier and quite different search did.
  test/conditions_run.sh checks a sample of the full run with conditions against every profile, and
  test/thresholds_run.sh does the same with thresholds.
- That a collection refuses a set only when it's full, and the float that `similarity()` gives.
- The choices that affect only speed: that rare tags come first, which tags make a family, that a
  cutoff does spare a job some visits, and that blocks cost about the same. For pairwise blocks
  that's tested by counting the candidates that each verifies, and for stripes only by their
  estimated costs.
- That hard inputs cost about what easier ones do. test/costs.sh draws mixed thresholds, categories
  with keywords, long paused profiles and high thresholds, and allows each three times the processor
  time of an easier twin. It also checks the best few against 48 bytes a match. slow/costs.sh does
  the same at full size, and is run by hand.

**Only measured by hand:** that pausing is quick and copies nothing, and that the memory for the
best few doesn't grow with the pairs that are ruled out.
