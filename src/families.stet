// Finds *families* of tags that mostly turn up together, such as the skills of one trade.
//
// A family's tags share one list in the index. A profile with a dozen of them is then listed once,
// and a job that has them goes through those profiles once. Any division into families would give
// the same matches, so this is a quick guess from a sample.

import ./sets { Sets, Shelf }

// One profile in this many is sampled, but no fewer than `least_sample` if there are that many.
const sampled_one_in = 32
const least_sample = 4000
const turn_count = 64

// A set with more tags than this would take long to sample, and is seldom about one thing.
const largest_sampled = 127

// It takes this many of a profile's tags to say which family it's from.
const least_support = 3

// A tag stays out of a family if that would make its list more than this many times as long.
const most_dilution = 128

// So does one that's this many times as common as the family's sample would have it. It's mostly in
// profiles that the sample missed, and would bring them all into the list.
const most_excess = 4

// Families are numbered from 0. A tag that goes with no others is a family by itself, and those
// come after the first `joint_count`.
internal type Families {
  internal readonly of_tag: List<u32>,
  internal readonly count: Int,
  internal readonly joint_count: Int,
}
  claim every b in 0..@of_tag.size {
    every a in 0..b { @of_tag[a] != @of_tag[b] or @of_tag[a] < @joint_count }
  }

internal spec fn Families.family(self, tag: u32) -> u32 { @of_tag.get(tag) else 0 }

// How many of a set's tags are in a family.
internal spec fn Families.count_in(self, tags: [u32], family: u32) -> Int {
  tags.count(tag => @family(tag) == family)
}

internal inline fn Families.count_of(self, tags: [u32], family: u32) -> Int {
  claim result == @count_in(tags, family)

  tags.count(tag => @of_tag[tag] == family)
}

// Each sampled profile gets the label that most of its tags have, and then votes for them all to
// have it. A tag keeps its label for as long as that has a `lead` over the other votes together.
type Ballot { label: u32 = 0, lead: u32 = 0, votes: u32 = 0 }

// How many profiles have been given a label, and how many of the current one's tags have it.
type Label { members: u32 = 0, support: u32 = 0, family: u32? = none }

// `profile_counts` says how many of the profiles have each tag.
internal fn Families.of(profiles: Sets, profile_counts: [u32]) -> Families {
  // Whatever the sample misses, a rare tag never shares a list with a far commoner one.
  claim result.of_tag.size == profile_counts.size and every a, family in result.of_tag {
    every b, other in result.of_tag {
      if family == other { profile_counts[a] <= 512 * profile_counts[b] }
    }
  }

  step = (profiles.count / least_sample).clamp(1, sampled_one_in)
  var ballots = List.filled(profile_counts.size, Ballot {}), labels = List.filled(1, Label {})
  var tags = List<u32>()
  each_sampled(profiles, step, (shelf, place) => {
    shelf.copy_tags(place, edit tags)
    label = choose_label(tags, ballots, edit labels)
    labels[label].members += 1
    for tag in tags { ballots[tag].vote(label) }
  })

  // About how many profiles each joint family has.
  var sizes = List<Int>(), joined = List<u32?>.filled(profile_counts.size, none)
  for tag, ballot in ballots {
    invariant joined.size == profile_counts.size and every other, family in joined {
      if family is some(joint) {
        joint < sizes.size and may_join(profile_counts[other], sizes[joint])
      }
    }

    edit label = labels[ballot.label]
    size = if label.family is some(joint) { sizes[joint] } else { step * label.members }
    if not ballot.is_clear() or not may_join(profile_counts[tag], size) { continue }
    if label.family is none {
      label.family = u32(sizes.size)
      sizes.push(size)
    }

    joined[tag] = label.family
  }

  Families.numbered(joined, sizes.size)
}

// Whether a tag that this many profiles have is neither too rare nor too common for a family.
fn may_join(profile_count: u32, family_size: Int) -> Bool {
  family_size <= most_dilution * Int(profile_count) and profile_count <= most_excess * family_size
}

// Tags are only together in these families if they are in the others.
internal spec fn Families.divide(self, whole: Families) -> Bool {
  opaque
  @of_tag.size == whole.of_tag.size and every a, family in @of_tag {
    every b, other in @of_tag { family != other or whole.of_tag[a] == whole.of_tag[b] }
  }
}

// Keeps just some of the joint families, and leaves the others' tags by themselves.
internal fn Families.keeping(self, is_kept: [Bool]) -> Families {
  claim result.divide(self)

  var numbers = List<u32?>(), count = 0
  for keeps in is_kept {
    invariant every b, number in numbers {
      if number is some(own) {
        own < count and every a in 0..b { numbers[a] != number }
      }
    }

    numbers.push(if keeps { u32(count) } else { none })
    count += Int(keeps)
  }

  Families.numbered(@of_tag.map(family => numbers.get(family) else none), count)
}

// Gives a family of its own to each tag that isn't in one of the first `joint_count`.
fn Families.numbered(joined: [u32?], joint_count: Int) -> Families {
  claim result.of_tag.size == joined.size and every tag, family in result.of_tag {
    joined[tag] == if family < joint_count { some(family) } else { none }
  }

  claim result.joint_count == joint_count

  var of_tag = List<u32>(), count = joint_count
  of_tag.reserve_exact(joined.size)
  for family in joined {
    invariant count >= joint_count and every earlier in of_tag { earlier < count }

    if family is some(joint) {
      if joint >= joint_count { panic("a label's family has been counted") }
      of_tag.push(joint)
    } else {
      of_tag.push(u32(count))
      count += 1
    }
  }

  Families { of_tag, count, joint_count }
}

// The sample takes some of each shelf in turn, since profiles with few tags say too little to start
// with by themselves.
internal fn each_sampled(profiles: Sets, step: Int, visit: fn(Shelf, u32)) {
  sizes = profiles.sizes().filter(size => least_support <= size <= largest_sampled)
  for turn in 0..turn_count {
    for size in sizes {
      shelf = profiles.shelf(size)
      count = shelf.count().ceil_div(step)
      for n in count * turn / turn_count..count * (turn + 1) / turn_count {
        shelf.prefetch(u32((n + 4) * step))
        visit(shelf, u32(n * step))
      }
    }
  }
}

// Returns the commonest label among some tags, or a new one if more of them have none. That's the
// label 0, which no profile gets.
fn choose_label(tags: [u32], ballots: [Ballot], edit labels: List<Label>) -> u32 {
  var best: u32 = 0, most: u32 = 0
  for tag in tags {
    label = ballots[tag].label
    labels[label].support += 1
    support = labels[label].support
    best = if support > most { label } else { best }
    most = max(most, support)
  }

  for tag in tags { labels[ballots[tag].label].support = 0 }
  if best != 0 and most >= least_support { return best }

  labels.push(Label {})
  u32(labels.size - 1)
}

fn Ballot.vote(edit self, label: u32) {
  agrees = (@lead == 0) | (@label == label)
  @label = if agrees { label } else { @label }
  @lead = @lead + 2 * u32(agrees) - 1
  @votes += 1
}

// Returns true if about two thirds of the votes were for the tag's label.
fn Ballot.is_clear(self) -> Bool { @lead >= 2 and 3 * Int(@lead) >= @votes }
