// The input of a search, as the tests give it, and the variants of it that they all try.

import random
import ./catalog { Catalog, Jobs, unknown_tag }
import ./conditions { Conditions }
import ./families { families_by_remainder }
import ./filter { Filter }
import ./matches { Match }
import ./numbering { Usage }
import ./plain { plain_matches, some_conditions, some_pauses, some_thresholds, suitable }
import ./sets { Sets }
import ./threshold { Band, Threshold }

pub type Percent = Int where 1 <= it <= 100

// `threshold` is the index's.
pub data Market {
  jobs: List<List<Int>>,
  profiles: List<List<Int>>,
  threshold: Threshold,
  conditions: List<Conditions<Int>> = [],
  paused: Set<Int> = Set(),
  own_thresholds: List<Threshold?> = [],
}

// Returns the market with some conditions, pauses and jobs' own thresholds.
pub fn Market.with_drawn_rules(self, seed: Int) -> Market {
  var rng = random.new(seed)
  conditions = some_conditions(edit rng, @jobs, @profiles)
  paused = some_pauses(edit rng, @profiles.size)
  Market { ..self, conditions, paused, own_thresholds: some_thresholds(edit rng, @jobs.size) }
}

// Returns all the matches that the plain version finds.
pub fn Market.expected(self) -> List<Match> { @suitable_among(@qualifying()) }

fn Market.qualifying(self) -> List<Match> {
  plain_matches(@jobs, @profiles, @threshold.numerator, @threshold.denominator, @own_thresholds)
}

fn Market.suitable_among(self, matches: [Match]) -> List<Match> {
  suitable(matches, @profiles, @conditions_of_each_job(), @paused)
}

pub fn Market.conditions_of_each_job(self) -> List<Conditions<Int>> {
  List.filled_by(@jobs.size, job => @conditions.get(job) else Conditions<Int> {})
}

// Gives `check` a market that has only tags, and its expected matches. Then it does the same with
// some conditions and pauses, and both of those again with the jobs' own thresholds.
pub fn Market.check_variants<E>(self, seed: Int, check: fn(Market, [Match]) fails E) {
  plain = @qualifying()
  drawn = @with_drawn_rules(plain.size + seed)
  check(self, plain)
  check(Market { ..drawn, own_thresholds: [] }, drawn.suitable_among(plain))

  by_own = drawn.qualifying()
  check(Market { ..self, own_thresholds: drawn.own_thresholds }, by_own)
  check(drawn, drawn.suitable_among(by_own))
}

// The same, for a part of the search that needs a catalog that serves every job.
pub fn Market.check_prepared<E>(
  self,
  family_count: Int,
  seed: Int,
  check: fn(Catalog, Jobs, [Match]) fails E,
) {
  @check_variants(family_count + seed, (variant, expected) => {
    (catalog, jobs) = variant.prepare(family_count)
    lowest = jobs.lowest_threshold()
    serving = if lowest.is_below(catalog.threshold) { catalog.relisted(lowest) } else { catalog }
    check(serving, jobs, expected)
  })
}

// Returns what an index would give the search, except that the tags keep their numbers, which have
// to be small. Each is a family by itself, unless there's a `family_count`. Then they're put in
// families whether or not they go together, which mustn't change any match.
pub fn Market.prepare(self, family_count: Int? = none) -> (Catalog, Jobs) {
  tag_count = 1 + ((@jobs + @profiles).flatten().max() else 0)
  var counts = List.filled(tag_count, u32(0))
  for tags in @profiles {
    for tag in Set.of(tags) { counts[tag] += 1 }
  }

  families = families_by_remainder(tag_count, family_count else tag_count)
  var catalog = Catalog(sets_of(@profiles, tag_count), counts, families, @threshold)
  for profile in @paused { catalog.set_paused(profile, true) }

  translation =
    List.filled_by(tag_count, tag => if counts[tag] > 0 { u32(tag) } else { unknown_tag })
  usage = Map.of_pairs(List.filled_by(tag_count, tag => (tag, Usage {})))
  filters = @conditions.map(of_job => Filter.of(of_job, usage))
  thresholds = @own_thresholds.map(own => own else @threshold)
  (catalog, Jobs(sets_of(@jobs, tag_count), translation, filters, thresholds, @threshold))
}

fn sets_of(lists: [List<Int>], tag_count: Int) -> Frozen<Sets> {
  var sets = Sets.new()
  for tags in lists { sets.add(Set.of(tags).map(tag => u32(tag)), tag_count) }
  Frozen.of(sets)
}

// All the thresholds that a catalog serves.
pub fn band_of(catalog: Catalog) -> Band { Band { floor: catalog.threshold } }
