import similar { Conditions, EmptyNeed, Index, TagSets, Threshold }
import ./samples {
  Adding, counts_in, in_full, index_of_crowd, index_of_six, profiles_in, six, skills,
}

fn job_with(conditions: Conditions<Text>) -> TagSets<Text> {
  each(Adding.all).collect([skills], [conditions])
}

test "a barred profile takes up no place, and a number that's nobody's bars nobody" {
  job = job_with(Conditions { barred: [99, 3, -1, 0, (1 << 32) + 1, 0, Int.min_value()] })
  expect profiles_in(index_of_six().all_matches(job)) == [1, 2, 4]
  expect profiles_in(index_of_six().best_matches(job, 2)) == [1, 2]
}

test "profiles that are also the jobs can each bar their own number" {
  conditions = List.filled_by(6, own => Conditions<Text> { barred: [own] })
  jobs = each(Adding.all).collect(six, conditions)
  var index = index_of_six(3, 4)
  expect index.all_matches(jobs).map(found => (found.job, found.profile))
    == [(0, 1), (0, 3), (1, 0), (3, 0)]

  index.pause(0)
  expect index.all_matches(jobs).map(found => (found.job, found.profile)) == [(0, 1), (0, 3)]
}

test "jobs with and without conditions can be added in any order" {
  var jobs = TagSets<Text>.of([skills, []])
  jobs.add_job(skills, Conditions { barred: [0] })
  jobs.add(skills)
  jobs.add_job([], Conditions { barred: [0] })
  jobs.add_job(skills, Conditions { barred: [1, 0] })
  jobs.add(skills)
  expect index_of_six().best_matches(jobs, 1).map(found => (found.job, found.profile))
    == [(0, 0), (2, 1), (3, 0), (5, 3), (6, 0)]
}

test "a profile has to have one tag of each need" {
  job = job_with(Conditions { needs: [["mysql", "postgres"]] })
  expect counts_in(index_of_six().all_matches(job)) == ["2: 2/4", "4: 1/5"]
  expect profiles_in(index_of_six().best_matches(job, 1)) == [2]
}

test "a second need rules out more, and repeats make no difference" {
  job = job_with(Conditions { needs: [["mysql", "postgres", "mysql"], ["docker"], ["docker"]] })
  expect profiles_in(index_of_six().all_matches(job)) == [2]
}

test "a profile that meets the needs still has to reach the threshold" {
  job = job_with(Conditions { needs: [["german"]] })
  expect counts_in(index_of_six().all_matches(job)) == ["4: 1/5"]
  expect index_of_six(1, 4).all_matches(job).is_empty()
}

test "nobody meets a need whose tags no profile has" {
  job = job_with(Conditions { needs: [[each("cobol", "SQL")]] })
  expect index_of_six().all_matches(job).is_empty()
}

test "a need may have one tag that no profile has, and another that one does" {
  job = job_with(Conditions { needs: [["cobol", "aws"]] })
  expect counts_in(index_of_six().all_matches(job)) == ["1: 3/4"]
}

test "a need with no tags is refused, and nothing changes" {
  bad = Conditions<Text> { needs: [["go"], []], barred: [0] }
  expect TagSets<Text>.of_jobs([skills, skills], [Conditions {}, bad]) fails EmptyNeed { job: 1 }

  var jobs = TagSets<Text>.of([skills])
  expect jobs.add_job(["figma"], bad) fails EmptyNeed { job: 1 }
  expect jobs.count() == 1
  jobs.add(skills)
  expect profiles_in(index_of_six().best_matches(jobs, 1)) == [0, 0]
}

expect "{EmptyNeed { job: 1 }}" == "job 1 has a need with no tags, which no profile could meet"

test "of several jobs that have a need with no tags, the first is named" {
  bad = Conditions<Int> { needs: [[]] }
  var message = ""
  _ = TagSets<Int>.of_jobs([[1], [], [2]], [Conditions {}, bad, bad]) catch e { message = "{e}" }
  expect message == "job 1 has a need with no tags, which no profile could meet"
}

test "an unwanted tag rules a profile out" {
  job = job_with(Conditions { unwanted: ["agency", "cobol"], barred: [99, 0, 0] })
  expect profiles_in(index_of_six().all_matches(job)) == [1, 2, 4]
  expect profiles_in(index_of_six().best_matches(job, 2)) == [1, 2]
}

test "a tag that's both needed and unwanted rules out everybody" {
  job = job_with(Conditions { needs: [["agency"]], unwanted: ["agency"] })
  expect index_of_six().all_matches(job).is_empty()
}

test "one job's conditions don't affect another's matches" {
  conditions: List<Conditions<Text>> = [
    Conditions { barred: [0] },
    Conditions {},
    Conditions { needs: [["aws"]] },
  ]
  jobs = each(Adding.all).collect([skills, skills, skills], conditions)
  expect profiles_in(index_of_six().best_matches(jobs, 1)) == [1, 0, 1]
}

test "the one profile that meets a need is found behind a crowd of better ones" {
  job = TagSets<Text>.of_jobs([["go", "sql"]], [Conditions { needs: [["german"]] }])
  expect counts_in(index_of_crowd().best_matches(job, 1)) == ["100000: 2/4"]
}

test "long sets have conditions too" {
  tags = List.filled_by(200, n => n + 1)
  index = Index(TagSets<Int>.of([tags, tags[..199].list() + [201]]), Threshold.percent(90))
  conditions = each(Conditions<Int> { needs: [[201]] }, Conditions<Int> { unwanted: [200] })
  job = TagSets<Int>.of_jobs([tags], [conditions])
  expect counts_in(index.best_matches(job, 1)) == ["1: 199/201"]
}

test "conditions can name borrowed tags" {
  text = "go sql\ngo sql c"
  var sets = TagSets<Str>.new()
  for line in text.lines() {
    sets.add_job(line.words().list(), Conditions { unwanted: [text[text.size - 1..]] })
  }

  expect profiles_in(Index(sets, Threshold(2, 3)).all_matches(sets)) == [0, 0]
}

test "conditions are ignored when the collection is used as the profiles" {
  var profiles = TagSets<Int>.new()
  profiles.add_job([1, 2], Conditions { needs: [[9]], unwanted: [1], barred: [0] })
  index = Index(profiles, Threshold.percent(50))
  expect in_full(index.all_matches(TagSets<Int>.of([[1, 2]]))) == ["(0, 0) 2/2"]
}

test "jobs with rare tags beside a crowd's each go by their own conditions and threshold" {
  tags: List<Int> = [1, 2, 3, 7, 8]
  crowd = List<List<Int>>.filled(100_000, [1, 2, 3])
  profiles = TagSets<Int>.of(crowd + [tags, [1, 2, 3, 7], [1, 2, 3, 8, 9], [7, 8, 9]])
  var index = Index(profiles, Threshold.percent(50))
  index.pause(100_000)

  var jobs = TagSets<Int>.of([tags])
  jobs.add_job(tags, Conditions { unwanted: [9], barred: [0] })
  jobs.add_job(tags, Conditions { needs: [[9]] }, Threshold(1, 3))
  expect in_full(index.best_matches(jobs, 3)) == [
    "(0, 100001) 4/5",
    "(0, 100002) 4/6",
    "(0, 0) 3/5",
    "(1, 100001) 4/5",
    "(1, 1) 3/5",
    "(1, 2) 3/5",
    "(2, 100002) 4/6",
    "(2, 100003) 2/6",
  ]
}
