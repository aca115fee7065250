# similar

Finds every sufficiently similar pair between two collections of tag sets, such as a marketplace's
jobs and profiles, or just the best few for each job. It handles millions of sets, on all cores.

A pair qualifies when the tags that both sets have, divided by the tags that either has, reach your
threshold. That's the Jaccard index, and it's compared as an exact fraction.

## Using it
Add this folder to your project with `stet add DIR market/similar`, and then:

```stet
import market/similar { Index, TagSets, Threshold }

fn main() {
  jobs = TagSets<Text>.of([["go", "sql", "docker"], ["figma", "css"]])

  var profiles = TagSets<Text>.new()
  profiles.add(["figma"])
  profiles.add(["sql", "go"])
  profiles.add(["docker", "go", "sql", "rust"])

  index = Index(profiles, Threshold.percent(60))
  for found in index.all_matches(jobs) {
    Console.print("job {found.job}, profile {found.profile}: {found.shared}/{found.combined}")
  }
}
```
```text
job 0, profile 2: 3/4
job 0, profile 1: 2/3
```

| Call | What it does |
|-|-|
| `TagSets<Tag>.new()`, `.add(tags)`, `.of(lists)` | Collect sets, which are numbered from 0. A tag is anything that can be a Map's key. One that's repeated in a set counts once. |
| `Threshold(2, 3)`, `Threshold.percent(60)` | Make a threshold. They fail unless it's above 0 and at most 1. |
| `Index(profiles, threshold)` | Indexes the profiles. Keep it to match more jobs later. |
| `index.all_matches(jobs)` | Returns every qualifying pair, by job, then most similar first, and then by profile. |
| `index.best_matches(jobs, 10)` | Returns the first 10 of each job's matches, in that same order. |

A `Match` has `job`, `profile`, `shared` and `combined`, and `similarity()` gives a float for
display. Empty sets match nothing. A collection can have up to 2^31 - 1 sets, and as many different
tags.

Matches take 16 bytes each, and two or three times that while they're put in order. If all of them
wouldn't fit in memory, use `best_matches`, or give the index a batch of jobs at a time.

[demo/main.stet](demo/main.stet) leads from matches back to names. To run it:

    stet build demo/main.stet -o tmp/demo && tmp/demo

## How it works
1. **Rank** the tags from rarest to commonest among the profiles, and sort each set that way
   (src/ranking.stet).
2. **Index** each profile under its prefix: just enough of its first tags that any qualifying job
   has one of them in its own prefix (src/threshold.stet, src/postings.stet).
3. **Cut** the jobs' candidates into blocks of similar cost. A crowded list is spread over many
   blocks, so even one job can use every core (src/blocks.stet).
4. **Verify** the blocks on threads. A one-word sketch rules out most candidates, and the rest are
   compared tag by tag. A pair only counts under the first tag that it shares, so it's never found
   twice (src/sketch.stet, src/search.stet).
5. **Join** the blocks' matches in a fixed order (src/shortlist.stet).

## Speed
These are from four cores of a Xeon with AVX-512, without which matching takes about 1.4 times as
long. bench/shapes.stet describes the made-up sets, and the times leave out making them.

| Sets | Jobs | Profiles | Threshold | Wanted | Matches | Index | Match | Peak memory |
|-|-:|-:|-:|-|-:|-:|-:|-:|
| market (4 to 20 tags) | 1M | 2M | 60% | all | 0.5M | 0.4 s | 1.7 s | 0.7 GB |
| market | 1M | 2M | 40% | best 10 | 2.9M | 0.5 s | 5.6 s | 0.9 GB |
| market | 5M | 10M | 70% | all | 1.4M | 2.1 s | 9.8 s | 2.9 GB |
| crowded (12 tags in all) | 1M | 2M | 50% | best 10 | 10M | 0.3 s | 2.3 s | 0.5 GB |
| long (30 to 90 tags) | 0.1M | 1M | 50% | all | 22 | 0.8 s | 7.5 s | 1.3 GB |

A low threshold or long sets leave more candidates to check. For the first row:

    stet build bench/main.stet -o tmp/bench && tmp/bench market 1000000 2000000 60 all

`STET_CORES` in the environment limits the threads. Inside a server's request, it uses only one.

## What's proved, and what's tested
Proved, for every threshold and size of set:
- The number of shared tags that's asked of a pair is exactly the number that reaches the threshold.
- The limits on a partner's size rule out no pair that qualifies, and the tags after a set's prefix
  are too few to qualify by themselves.
- Two matches of one job always have a definite order.

The search that uses those rules is only tested:
- That no pair is missed, wrong or found twice, and that the best few are the best, is tested against
  a plain version that compares every pair. That covers all subsets of 6 tags, generated sets,
  crowds of ties, and blocks that are cut between any two candidates.
- That threads don't change the matches or their order is tested by test/threads.sh, which also
  checks a sample of a million jobs against each of two million profiles.

Array indexes and arithmetic that aren't proved safe are checked at run time.
