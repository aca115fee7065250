import similar { Conditions, Index, Match, NoSuchProfile, TagSets, Threshold }
import /src/plain { first_of_each_job, plain_matches, related_sets }
import ./samples { in_full, index_of_crowd, index_of_six, profiles_in, six, skills }

fn best_two(index: Index<Text>) -> List<Int> {
  profiles_in(index.best_matches(TagSets<Text>.of([skills]), 2))
}

test "a paused profile takes up no place, and pausing twice is the same as once" {
  var index = index_of_six()
  expect profiles_in(index.all_matches(TagSets<Text>.of([skills]))) == [0, 1, 3, 2, 4]
  for profile in [0, 1, 1] { index.pause(profile) }
  expect best_two(index) == [3, 2]

  index.resume(1)
  expect best_two(index) == [1, 3]
  expect index.is_paused(0) and not index.is_paused(1)
}

test "a number that the index doesn't have is an error, and changes nothing" {
  var index = index_of_six()
  index.pause(0)
  profile = each(6, -1, 1 << 32, Int.max_value(), Int.min_value())
  expect index.pause(profile) fails NoSuchProfile { profile }
  expect index.resume(profile) fails NoSuchProfile { profile }
  expect index.is_paused(profile) fails NoSuchProfile { profile }
  expect best_two(index) == [1, 3]
}

test "the error says which number it was" {
  expect "{NoSuchProfile { profile: 6 }}" == "the index has no profile with the number 6"
}

test "pausing in one index affects no other, made before or after" {
  profiles = TagSets<Text>.of(six)
  before = Index(profiles, Threshold(1, 5))
  var index = Index(profiles, Threshold(1, 5))
  index.pause(0)
  copied = copy index
  index.pause(1)
  after = Index(profiles, Threshold(1, 5))
  expect best_two(index) == [3, 2] and best_two(copied) == [1, 3]
  expect best_two(before) == [0, 1] and best_two(after) == [0, 1]
}

test "a profile that was never paused can be resumed, and pausing in a copy spares the original" {
  var index = Index(TagSets<Int>.of([[1, 2], [1]]), Threshold.percent(50))
  index.resume(1)
  var copied = copy index
  for profile in 0..2 { copied.pause(profile) }

  job = TagSets<Int>.of_jobs([[1, 2]], [Conditions {}], [each(none, some(Threshold.percent(1)))])
  expect copied.all_matches(job).is_empty()
  expect in_full(index.all_matches(job)) == ["(0, 0) 2/2", "(0, 1) 1/2"]
}

test "an empty profile can be paused, but not one that was added after the index was made" {
  var profiles = TagSets<Int>.of([[1], []])
  var index = Index(profiles, Threshold(1, 2))
  profiles.add([1])
  index.pause(1)
  expect index.is_paused(1)
  expect index.pause(2) fails NoSuchProfile { profile: 2 }
}

test "the best are found behind a crowd that's paused" {
  var index = index_of_crowd()
  for profile in 0..=99_997 { index.pause(profile) }
  found = index.best_matches(TagSets<Text>.of([["go", "sql"]]), 3)
  expect profiles_in(found) == [99_998, 99_999, 100_000]
}

test "long profiles are paused and resumed like any others" {
  sets = [100, 128, 50, 200].map(size => List.filled_by(size, tag => tag + 1))
  jobs = TagSets<Int>.of(sets[..1])
  first = Match { job: 0, profile: 0, shared: 100, combined: 128 }
  second = Match { job: 0, profile: 1, shared: 50, combined: 100 }
  third = Match { job: 0, profile: 2, shared: 100, combined: 200 }

  var index = Index(TagSets<Int>.of(sets[1..]), Threshold.percent(5))
  expect index.best_matches(jobs, 2) == [first, second]
  index.pause(0)
  expect index.best_matches(jobs, 2) == [second, third]
  index.pause(2)
  expect index.best_matches(jobs, 2) == [second]
  index.resume(0)
  index.resume(2)
  expect index.best_matches(jobs, 2) == [first, second]
}

type Step = pause(u8) | resume(u8)

test "it agrees with the plain version after any pauses and resumes" (
  seed: u32,
  steps: List<Step>,
  has_long_sets: Bool,
) {
  (jobs, profiles) = related_sets(seed, 6, if has_long_sets { 250 } else { 10 }, 300)
  var index = Index(TagSets<Int>.of(profiles), Threshold(1, 4)), paused = Set<Int>()
  for step in steps {
    match step {
      :pause(n) => {
        index.pause(n % profiles.size)
        paused.add(n % profiles.size)
      }
      :resume(n) => {
        index.resume(n % profiles.size)
        _ = paused.swap_remove(n % profiles.size)
      }
    }
  }

  for profile in 0..profiles.size { expect index.is_paused(profile) == paused.has(profile) }
  expected = plain_matches(jobs, profiles, 1, 4).filter(found => not paused.has(found.profile))
  expect index.all_matches(TagSets<Int>.of(jobs)) == expected
  expect index.best_matches(TagSets<Int>.of(jobs), 2) == first_of_each_job(expected, 2)
}
