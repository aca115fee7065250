import similar { Conditions, EmptyNeed, Index, Match, TagSets, Threshold }
import ./samples { Adding, counts_in, index_of_six, profiles_in, six, skills }

fn jobs_at(sets: [List<Text>], thresholds: [Threshold?]) -> TagSets<Text> {
  each(Adding.all).collect(sets, sets.map(_ => Conditions<Text> {}), thresholds)
}

fn job_at(threshold: Threshold?, conditions: Conditions<Text> = Conditions {}) -> TagSets<Text> {
  each(Adding.all).collect([skills], [conditions], [threshold])
}

fn pairs_in(matches: [Match]) -> List<(u32, u32)> {
  matches.map(found => (found.job, found.profile))
}

test "a job goes by its own threshold, and a pair that's exactly on it qualifies" {
  index = index_of_six()
  expect profiles_in(index.all_matches(job_at(Threshold(1, 2)))) == [0, 1, 3, 2]
  expect profiles_in(index.all_matches(job_at(Threshold.percent(51)))) == [0, 1, 3]
  expect profiles_in(index.all_matches(job_at(Threshold.percent(100)))) == [0]
  expect profiles_in(index.all_matches(job_at(Threshold.percent(20)))) == [0, 1, 3, 2, 4]
  expect profiles_in(index.all_matches(job_at(none))) == [0, 1, 3, 2, 4]
}

test "the best few go by it too" {
  job = job_at(Threshold(3, 4))
  expect profiles_in(index_of_six().best_matches(job, 2)) == [0, 1]
  expect profiles_in(index_of_six().best_matches(job, 10)) == [0, 1, 3]
}

test "a batch may mix jobs with different thresholds and jobs with none" {
  jobs = jobs_at([skills, skills, skills], [Threshold.percent(100), none, Threshold(3, 4)])
  expect pairs_in(index_of_six().best_matches(jobs, 4))
    == [(0, 0), (1, 0), (1, 1), (1, 3), (1, 2), (2, 0), (2, 1), (2, 3)]
}

test "it works together with conditions and pausing" {
  var index = index_of_six()
  needy = job_at(Threshold(1, 2), Conditions { needs: [["mysql", "postgres"]] })
  expect counts_in(index.all_matches(needy)) == ["2: 2/4"]

  picky = job_at(Threshold(3, 4), Conditions { unwanted: ["agency"], barred: [0] })
  expect profiles_in(index.all_matches(picky)) == [1]
  index.pause(1)
  expect index.all_matches(picky).is_empty()
}

test "it's ignored when the collection is used as the profiles" {
  sets = jobs_at(six, [Threshold.percent(100), none, none, none, none, none])
  expect pairs_in(Index(sets, Threshold(3, 4)).all_matches(sets))
    == [(0, 0), (1, 1), (1, 0), (2, 2), (3, 3), (3, 0), (4, 4), (5, 5)]
}

test "long sets have their own thresholds too, whether the index's is lower or higher" {
  tags = List.filled_by(200, n => n + 1)
  profiles = TagSets<Int>.of([tags, tags[..199].list() + [201]])
  index = Index(profiles, Threshold.percent(each(90, 100)))
  on_it = TagSets<Int>.of_jobs([tags], [Conditions {}], [Threshold(199, 201)])
  expect counts_in(index.all_matches(on_it)) == ["0: 200/200", "1: 199/201"]

  above_it = TagSets<Int>.of_jobs([tags], [Conditions {}], [Threshold(199, 200)])
  expect counts_in(index.all_matches(above_it)) == ["0: 200/200"]
}

test "a threshold below the index's misses nothing, and gives the other jobs no more" {
  var index = index_of_six(1, 1)
  jobs = jobs_at([skills, skills, skills], [none, Threshold(1, 5), Threshold(3, 4)])
  expect pairs_in(index.all_matches(jobs))
    == [(0, 0), (1, 0), (1, 1), (1, 3), (1, 2), (1, 4), (2, 0), (2, 1), (2, 3)]

  index.pause(1)
  expect pairs_in(index.best_matches(jobs, 3)) == [(0, 0), (1, 0), (1, 3), (1, 2), (2, 0), (2, 3)]
  expect profiles_in(index.all_matches(TagSets<Text>.of([skills]))) == [0]
}

test "a threshold is told apart from the index's when a float couldn't be" {
  (fifth, whole) = (1_000_000_000_000_000_000, 5_000_000_000_000_000_000)
  expect index_of_six(fifth + 1, whole).all_matches(job_at(Threshold(fifth, whole))).size == 5
  expect index_of_six(fifth, whole).all_matches(job_at(Threshold(fifth + 1, whole))).size == 4
}

test "the lowest threshold still asks for a shared tag" {
  lowest = Threshold(1, Int.max_value())
  jobs = jobs_at([[], ["cobol"], skills], [lowest, lowest, lowest])
  expect pairs_in(index_of_six().all_matches(jobs)) == [(2, 0), (2, 1), (2, 3), (2, 2), (2, 4)]
  expect Index(TagSets<Text>.new(), Threshold(1, 2)).all_matches(jobs).is_empty()
}

test "jobs with and without one can be added in any order, and one that's refused leaves none" {
  exact = Threshold(1, 1)
  var jobs = TagSets<Text>.of([skills])
  jobs.add_job(skills, threshold: exact)
  expect jobs.add_job(skills, Conditions { needs: [[]] }, exact) fails EmptyNeed { job: 2 }
  jobs.add(skills)
  jobs.add_job(skills, threshold: exact)
  jobs.add_job(skills, Conditions { barred: [0] })
  expect pairs_in(index_of_six().best_matches(jobs, 2))
    == [(0, 0), (0, 1), (1, 0), (2, 0), (2, 1), (3, 0), (4, 1), (4, 3)]
}
