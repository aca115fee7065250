test "tags that no profile has come first, and still count toward a job's size" {
  (catalog, jobs) = prepare([[1, 7, 2, 8], [], [7, 8, 9, 1]], [[1, 2], [1]], 50, 10)
  var job = Job()
  job.load(jobs, jobs.sets.shelf(4), 0, catalog)
  expect job.size == 4 and job.known == [2, 1] and job.prefix_size(catalog.threshold) == 1

  job.load(jobs, jobs.sets.shelf(4), 1, catalog)
  expect job.size == 4 and job.known == [1] and job.prefix_size(catalog.threshold) == 0
}
