import similar { Conditions, TagSets }
import ./samples { index_of_six, profiles_in, six, skills }

type Adding = one_by_one | all_at_once

fn Adding.collect(self, sets: [List<Text>], conditions: [Conditions<Text>]) -> TagSets<Text> {
  if self is :all_at_once { return TagSets<Text>.of_jobs(sets, conditions) }

  var jobs = TagSets<Text>.new()
  for job, tags in sets { jobs.add_job(tags, conditions[job]) }
  jobs
}

fn job_with(conditions: Conditions<Text>) -> TagSets<Text> {
  each(Adding.all).collect([skills], [conditions])
}

test "a barred profile takes up no place, and a number that's nobody's bars nobody" {
  job = job_with(Conditions { barred: [99, 3, -1, 0, (1 << 32) + 1, 0, Int.min_value()] })
  expect profiles_in(index_of_six().all_matches(job)) == [1, 2, 4]
  expect profiles_in(index_of_six().best_matches(job, 2)) == [1, 2]
}

test "profiles that are also the jobs can each bar their own number" {
  conditions = List.filled_by(6, own => Conditions<Text> { barred: [own] })
  jobs = each(Adding.all).collect(six, conditions)
  var index = index_of_six(3, 4)
  expect index.all_matches(jobs).map(found => (found.job, found.profile))
    == [(0, 1), (0, 3), (1, 0), (3, 0)]

  index.pause(0)
  expect index.all_matches(jobs).map(found => (found.job, found.profile)) == [(0, 1), (0, 3)]
}

test "jobs with and without conditions can be added in any order" {
  var jobs = TagSets<Text>.of([skills, []])
  jobs.add_job(skills, Conditions { barred: [0] })
  jobs.add(skills)
  jobs.add_job([], Conditions { barred: [0] })
  jobs.add_job(skills, Conditions { barred: [1, 0] })
  jobs.add(skills)
  expect index_of_six().best_matches(jobs, 1).map(found => (found.job, found.profile))
    == [(0, 0), (2, 1), (3, 0), (5, 3), (6, 0)]
}
