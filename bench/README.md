# Benchmarks
Run the commands here from the project's top. Unless they say otherwise, the times are from four
cores of an EPYC with AVX-512, without which matching takes about 1.6 times as long. The sets are
made up, and the times leave out making them.

A marketplace's full run has 1 million jobs and 4 million profiles, with 25,000 skills as text. It
takes 1.9 s, and 0.7 GB beyond the caller's own lists of names:

| Step | Matches | Time |
|-|-:|-:|
| Collect both sides with `TagSets.of` (or with `add`, 1.8 s) | | 0.5 s |
| Index, and find all matches at 50% | 5.5M | 0.5 s |
| Index, and find each job's best 10 at 30% | 8.2M | 0.9 s |

    stet build bench/full_run.stet -o tmp/full && tmp/full all_at_once 1000000 4000000

With one must-have skill and five barred profiles for each job, and a third of the profiles paused,
the full run takes 4.0 s, and 0.75 GB beyond the caller's names and conditions. That's from another
machine, four cores of a Xeon with AVX-512, where it takes 2.4 s without them:

| Step | Matches | Time |
|-|-:|-:|
| Collect both sides with `TagSets.of_jobs` and `TagSets.of` | | 0.7 s |
| Index, pause, and find all matches at 50% | 2.8M | 1.1 s |
| Index, pause, and find each job's best 10 at 30% | 6.5M | 2.2 s |

    tmp/full all_at_once 1000000 4000000 conditions

If two jobs in three have their own threshold, from 40% to 100%, the full run takes 2.4 to 3.0 s on
the Xeon. One job at 1% makes a large batch of market jobs at 60% take about 1.3 times as long.

    tmp/full all_at_once 1000000 4000000 thresholds

bench/shapes.stet describes some other kinds of sets:

| Sets | Jobs | Profiles | Threshold | Wanted | Matches | Index | Match | Peak memory |
|-|-:|-:|-:|-|-:|-:|-:|-:|
| market (4 to 20 tags) | 1M | 2M | 60% | all | 0.5M | 0.05 s | 0.5 s | 0.2 GB |
| market | 1M | 2M | 40% | best 10 | 2.9M | 0.05 s | 0.9 s | 0.3 GB |
| market | 5M | 10M | 70% | all | 1.4M | 0.14 s | 2.7 s | 0.8 GB |
| crowded (12 tags in all) | 1M | 2M | 50% | best 10 | 10M | 0.01 s | 0.3 s | 0.3 GB |
| long (30 to 90 tags) | 0.1M | 1M | 50% | all | 22 | 0.05 s | 0.15 s | 0.2 GB |
| scattered (a million tags, and no trades) | 1M | 2M | 60% | all | 2.1M | 0.3 s | 2.4 s | 0.6 GB |
| documents (100 to 500 tags) | 50,000 | 0.2M | 70% | all | 1,000 | 0.9 s | 2.5 s | 0.8 GB |

    stet build bench/main.stet -o tmp/bench && tmp/bench market 1000000 2000000 60 all

The search is quickest when many jobs go through the same lists. A call with just one job takes
about 0.35 ms against 2 million market profiles.

slow/costs.sh times the search on some harder sets. These are from the Xeon:

| Sets | Jobs | Profiles | Threshold | Wanted | Match |
|-|-:|-:|-|-|-:|
| 300 tags, with only common ones in the jobs | 20,000 | 0.1M | 70%, and one job at 40% | all | 0.3 s |
| 3 to 6 of 12 categories, and 4 of 2M keywords | 1M | 4M | 20% | best 10 | 9 to 10 s |
| the full run's, with 1% at 128 skills and paused | 1M | 4M | 5% | best 10 | 2.4 s |
| 20 of 5,000 tags (0.9 GB more than the best 1) | 0.4M | 1M | 5% | best 100 | 9 s |
| 50 of 5,000 tags | 1M | 2M | 100% | all | 0.8 s |
