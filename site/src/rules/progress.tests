import random
import ./volley { volley_of }

fn with_every_level(record: Record) -> Progress {
  Progress {
    records: Map.of(
      Level.all,
      level => (Text(level.name), Record { ..record, tries: u32(level.number()) }),
    ),
  }
}

fn reread(text: Str) -> Progress { Progress.from_saved(text) else Progress() }

test "a whole save reads back as it was, however it's spaced" (record: Record) {
  progress = with_every_level(record)
  expect reread(json.encode(progress)) == progress
  expect reread(json.pretty(json.encode(progress)).replace(":", " :\t")) == progress
}

const debris: List<Text> = [
  "",
  "0",
  "-",
  "null",
  `{`,
  `}`,
  `}}`,
  `}},"x":{`,
  `[`,
  `]`,
  `"`,
  `\`,
  ",",
  ":",
  "é",
]

test "whatever happens to one level's record, the others read back as they were" (
  record: Record,
  victim: Level,
  noise: Text,
  seed: u64,
) {
  var dice = random.new(seed)
  progress = with_every_level(record)
  entry = "\"{victim.name}\":{json.encode(progress.record_of(victim))}"
  for patch in debris + [noise] {
    from = dice.below(entry.size)
    for to in [from, from + 1, from + dice.below(entry.size - from), entry.size] {
      after = reread(json.encode(progress).replace(entry, "{entry[..from]}{patch}{entry[to..]}"))
      for level in Level.all {
        expect level == victim or after.record_of(level) == progress.record_of(level)
      }
    }
  }
}

test "a record that takes another level's name doesn't cost that level its stars" {
  (victim, other) = each((Level.first_hiccup, Level.needle), (Level.needle, Level.first_hiccup))
  var progress = with_every_level(Record { stars: 3, tries: 1, volley: opening_for(victim) })
  progress.records[victim.name].stars = 1
  after = reread(json.encode(progress).replace(victim.name, other.name))
  expect after.record_of(other) == progress.record_of(other) and after.record_of(victim).stars == 0
}

// Shots at the first level, with the stars that each earns.
table Shot    | size: Int | strength: Int | stars: Int {
  short       | 80        | 25            | 0
  loose       | 93        | 100           | 2
  other_loose | 92        | 100           | 2
  snug        | 80        | 82            | 3
  other_snug  | 80        | 83            | 3
}

fn Shot.volley(self) -> Volley { volley_of(0, [(@size, @strength)]) }

type Shots = List<Shot> where it.size <= 8

test "the best volley is the latest with the most stars, through every save" (
  shots: Shots,
  old_stars: Stars,
) {
  old_record = `{"stars":?,"tries":1,"volley":{"direction":0,"puffs":[{"size":60,"strength":1}]}}`
  var progress =
    reread(`{"records":{"first_hiccup":` + old_record.replace("?", "{old_stars}") + "}}")
  for count, shot in shots {
    progress.add_try(:first_hiccup, Attempt(:first_hiccup, shot.volley()))
    progress = reread(json.encode(progress))
    fired = shots[..count + 1]
    most = max(old_stars, fired.map(it => it.stars).max() else 0)
    expected = fired.last_where(it => it.stars == most and most > 0).map(it => it.volley())
    expect progress.best_of(:first_hiccup) == expected
    expect progress.record_of(:first_hiccup).stars == most
  }
}

test "a saved best volley that doesn't earn its level's stars isn't offered" {
  (shot, stars) = (Shot.all[each(0..Shot.all.size)], each(0, 2, 3))
  progress =
    with_every_level(Record { stars, tries: 1, volley: shot.volley(), best: shot.volley() })
  expect (progress.best_of(:first_hiccup) is not none) == (stars > 0 and stars == shot.stars)
}
