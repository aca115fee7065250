import ./markets { Market }

test "tags that no profile has come first, and still count toward a job's size" {
  market = Market {
    jobs: [[1, 7, 2, 8], [], [7, 8, 9, 1]],
    profiles: [[1, 2], [1]],
    threshold: Threshold.percent(50),
  }

  (catalog, jobs) = market.prepare()
  var job = Job()
  job.load(jobs, jobs.sets.shelf(4), 0, catalog)
  expect job.size == 4 and job.known == [2, 1] and job.prefix_size(catalog.threshold) == 1

  job.load(jobs, jobs.sets.shelf(4), 1, catalog)
  expect job.size == 4 and job.known == [1] and job.prefix_size(catalog.threshold) == 0
}
