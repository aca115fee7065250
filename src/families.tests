import random

const general_tags = 300
const trade_count = 10
const tags_per_trade = 30
const all_tags = general_tags + trade_count * tags_per_trade

fn families_of(profiles: Sets, tag_count: Int) -> Families {
  var counts = List.filled(tag_count, u32(0))
  for span in profiles.spans(1000) {
    for place in span.start..span.end {
      profiles.shelf(span.size).each_tag(place, (_, tag) => { counts[tag] += 1 })
    }
  }

  Families.of(profiles, counts)
}

// Each profile has a dozen tags of one trade or so, and four general ones.
fn tradespeople(seed: Int) -> Sets {
  var rng = random.new(seed), profiles = Sets.new()
  for _ in 0..1000 {
    first = general_tags + tags_per_trade * rng.below(trade_count)
    var tags = List<u32>()
    for _ in 0..14 { tags.push_unique(u32(first + rng.below(tags_per_trade))) }
    for _ in 0..4 {
      tags.push_unique(u32(rng.below(1 + rng.below(general_tags))))
    }

    profiles.add(tags, all_tags)
  }

  profiles
}

test "each trade's tags are one family, and a common general tag is by itself" {
  families = families_of(tradespeople(each(1, 2, 3)), all_tags)
  trades = families.of_tag[general_tags..].chunks(tags_per_trade).list()
  for trade in trades { expect Set.of(trade).size == 1 }
  expect Set.of(trades.map(trade => trade[0])).size == trade_count
  for family in families.of_tag[..50] {
    expect families.of_tag.count(other => other == family) == 1
  }
}

test "every tag has a family, and every family has a tag" (lists: List<List<u8>>) {
  var profiles = Sets.new()
  for list in lists { profiles.add(Set.of(list).map(tag => u32(tag)), 256) }

  families = families_of(profiles, 256)
  expect families.of_tag.size == 256
  alone = families.of_tag.filter(family => family >= families.joint_count)
  expect Set.of(alone).size == alone.size
  expect Set.of(families.of_tag) == Set.of(List.filled_by(families.count, family => u32(family)))
}
