// The marketplace of a full run: its jobs, its profiles, and who is booked.

import parallel
import random
import similar { Conditions }
import ./checks { Job }
import ./skills { Side, skill_count }

const barred_per_job = 5

pub type Extra =
  // Each job needs one of its own skills and bars five profiles, and a third of the profiles are
  // booked.
  | conditions
  // Two jobs in three have their own threshold, from 40% to 100%.
  | thresholds

pub data Marketplace { job_count: Size, profile_count: Size, extras: List<Extra> }

// What a caller would have to start with. `conditions` is empty if the jobs have only skills, and
// `own_percents` if they have no thresholds.
pub data Listings {
  jobs: List<List<Text>>,
  profiles: List<List<Text>>,
  conditions: List<Conditions<Text>>,
  own_percents: List<Int?>,
}

pub fn Marketplace.listings(self) -> Listings {
  names = skill_names()
  with_conditions = if @extras.is_empty() { 0 } else { @job_count }
  with_percents = if @extras.has(:thresholds) { @job_count } else { 0 }
  Listings {
    jobs: listings_of(:job, @job_count, names),
    profiles: listings_of(:profile, @profile_count, names),
    conditions: parallel.filled_by(with_conditions, job => named(@conditions_of(job), names)),
    own_percents: List.filled_by(with_percents, job => @own_percent_of(job)),
  }
}

// Returns a job with numbers for its skills, as the checks want it.
pub fn Marketplace.job(self, number: Int) -> Job {
  var tags = List<Int>()
  Side.job.draw(number, edit tags)
  Job { tags, conditions: @conditions_of(number), own_percent: @own_percent_of(number) }
}

pub fn Marketplace.booked_profiles(self) -> List<Int> {
  if not @extras.has(:conditions) { return [] }

  List.filled_by(@profile_count, profile => profile).filter(profile => {
    var rng = random.stream(5, profile)
    rng.below(3) == 0
  })
}

fn Marketplace.conditions_of(self, job: Int) -> Conditions<Int> {
  if not @extras.has(:conditions) { return Conditions {} }

  var rng = random.stream(4, job), skills = List<Int>()
  Side.job.draw(job, edit skills)
  Conditions {
    needs: [[skills[rng.below(skills.size)]]],
    barred: List.filled_by(barred_per_job, _ => rng.below(max(1, @profile_count))),
  }
}

fn Marketplace.own_percent_of(self, job: Int) -> Int? {
  if not @extras.has(:thresholds) { return none }

  var rng = random.stream(6, job)
  if rng.below(3) == 0 { none } else { 40 + rng.below(61) }
}

// Returns a different name for each skill, of 4 to 20 letters and digits.
fn skill_names() -> List<Text> {
  var rng = random.new(3)
  List.filled_by(skill_count, skill => {
    letters = List.filled_by(3 + rng.below(13), _ => Char(u8(97 + rng.below(26))))
    "{Text.from_chars(letters)}{skill}"
  })
}

// Each set has its own copies of its names, as it would if it came from a file or a database.
fn listings_of(side: Side, count: Size, names: [Text]) -> List<List<Text>> {
  parallel.filled_by(count, number => {
    var skills = List<Int>()
    side.draw(number, edit skills)
    skills.map(skill => copy names[skill])
  })
}

fn named(conditions: Conditions<Int>, names: [Text]) -> Conditions<Text> {
  needs = conditions.needs.map(need => need.map(skill => copy names[skill]))
  Conditions { needs, barred: conditions.barred }
}
