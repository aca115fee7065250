# Design
This page is for someone who changes the package. [README.md](README.md) says how to use it, and
what's proved and tested.

## How a search works
1. **Rank** the tags from rarest to commonest among the profiles (src/rarity.stet). A sample shows
   which tags go together, such as the skills of one trade, and each such *family* shares one list
   (src/families.stet). A large family is broken up at thresholds where a list for each tag is much
   quicker (src/kinship.stet).
2. **Index** each profile under its prefix: just enough of its rarest tags that any qualifying job
   has one of them in its own prefix. It's also listed under a family that it has two tags of
   (src/threshold.stet, src/lister.stet, src/lists.stet).
3. **Plan** each job's visits to the lists of its prefix. Its main family comes first, and what it
   finds there often rules out the rest. A pair belongs to just one list, so it's never found twice
   (src/visits.stet).
4. **Cut** the visits into blocks of similar cost. A crowded list is cut by its jobs and by its
   profiles, so even one job can use many cores (src/tiles.stet).
5. **Verify** the blocks on threads. A list's profiles become a matrix of bits, in which a job
   counts the tags that it shares with up to 2,048 of them at once (src/sweep.stet,
   src/stripe.stet, src/visitor.stet).
6. **Join** what the blocks found, a job at a time and in a fixed order (src/findings.stet).

Sets of over 127 tags, and jobs with few candidates, skip steps 3 to 6. Their candidates are cut
into blocks too, and verified a pair at a time (src/pairwise.stet, src/shares.stet,
src/verifier.stet). So are the few profiles that share a job's *head*, which is any tags that are
thousands of times rarer than its main family. The rest of the search then goes on with *headless*
jobs, which leave those tags out (src/heads.stet).

For the best few, a round that could find a great many matches runs in waves, and each job keeps
just its best between them (src/waves.stet).

Paused profiles are left out of the matrix. The tags that conditions name get columns in it, so a
job's needs and unwanted tags are also tried on up to 2,048 profiles at once. A barred profile is
skipped when it would otherwise be kept (src/filter.stet). No pair that's ruled out is kept as a
match, even for a while.

A job's threshold sets its own prefix, and the least that a pair has to share to be kept. A batch
is searched in *bands* of thresholds, and usually in just one. Step 2 is done again for a band that
starts below the index's threshold, or when a sample shows that jobs would waste more time than that
takes, on entries that are for lower thresholds or are paused (src/bands.stet, src/waste.stet).

## Where the checks are
The main claims are in src/index.stet, src/tag_sets.stet and src/threshold.stet. Each module states
its own too, and keeps most of its lemmas in src/proofs/.

| Where | What it does |
|-|-|
| src/plain.tests | Has the plain version, which tries every pair. |
| src/markets.tests | Has `Market`, which gives a test's input to the search and to the plain version, with and without conditions, pauses and jobs' own thresholds. |
| similar.tests, and the other tests in src/ | Compare the two on all subsets of 6 tags, generated sets and families, crowds of ties, sets on both sides of 127 tags, and blocks that are cut between any two candidates. They also test the choices that affect only speed. That blocks cost about the same is tested by counting the candidates of pairwise ones, and only by the estimates for the others. |
| tests/ | Has the cases for tags, conditions, pausing and jobs' own thresholds. |
| test/odd_shapes.sh | Looks for panics in the built search, on 200 larger collections of odd shapes. |
| test/threads.sh | Compares thread counts, and checks a sample of a million jobs against each of two million profiles. |
| test/full_run.sh | Checks a sample of the full run against every profile, and that an earlier and quite different search gave the same matches. |
| test/conditions_run.sh, test/thresholds_run.sh | Check such a sample with conditions, and with thresholds. |
| test/costs.sh | Draws mixed thresholds, categories with keywords, long paused profiles and high thresholds, and allows each three times the processor time of an easier twin. It also checks the best few against 48 bytes a match. |
| slow/costs.sh | Does the same at full size, and is run by hand. |

[bench/README.md](bench/README.md) describes the full run, and has the timings.
