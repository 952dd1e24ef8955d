// Random kills, from their text to their figures and draws, against the plain model.

import loot { Bag, Coins, Image }
import random
import ./games { random_game }
import ./kill_model { Figures, Line, Setting, figures, ranked, rolls_at }
import ./model { Ratio, Sketch }
import ./plain { Flips, PlainGame }
import ../src/odds { Odds, Share }

// `game` is the plain version of the tables, which has never seen the kills.
data Trial { image: Image, game: PlainGame, kills: Map<Text, List<Line>>, items: List<Text> }

// Returns none if the tables are refused, which they then have to be with kills too.
fn Trial.of(tables: Str, seed: Int) -> Trial? {
  game = PlainGame(tables) catch expected {
    expect loot.compile(tables + "kill k\n1 horn") fails refusal and refusal == expected
    return none
  }

  var rng = random.new(seed)
  world = game.world
  items = world.outcomes.keys()[1..].last_items(5) + ["horn", "tail"]
  nested = world.tables.keys().map(name => "@{name}")
  setting = Setting {
    targets: items + nested + nested + nested,
    regions: world.regions.keys(),
    first_level: world.levels.first,
    last_level: world.levels.last,
  }

  kills = setting.random_kills(edit rng)
  image = Image.open(loot.compile(kill_model.with_kills(tables, kills, edit rng)))
  expect image.kills() == kills.keys()
  Trial { items: items.filter(item => image.items().has(item)) + ["nothing"], image, game, kills }
}

fn each_world(seed: Int) -> Text { each(Sketch.random(seed).source(), random_game(seed)) }

fn Trial.odds(self, table_name: Str, region: Str, level: Int) -> read Odds {
  from self

  table_id = @game.world.tables.position(table_name) else panic("an unknown table")
  @game.odds[
    (table_id, @game.world.regions.position(region) else panic("an unknown region"), level)
  ]
}

fn Trial.expected(self, kill_name: Str, region: Str, level: Int, item: Str) -> Figures {
  figures(rolls_at(@kills[kill_name], region, level), item, (table_name, asked) => {
    outcome = @game.world.outcomes.position(asked) else return Ratio(0, 1)
    chance = plain.chance_of(@odds(table_name, region, level), outcome)
    Ratio(chance.numerator, chance.denominator)
  })
}

test "a kill lists just what its rows imply, best first" (seed: Int) {
  set_time_limit(120s)
  trial = Trial.of(each_world(seed), seed) else return
  (image, levels) = (trial.image, trial.image.levels())
  var rng = random.new(seed)
  for name in image.kills() {
    for region in image.regions() {
      level = levels.first + rng.below(levels.last - levels.first + 1)
      kill = image.kill(name, region, level)
      outcomes: List<Text> = ["nothing"] + image.items()
      all = outcomes.map(item => (trial.expected(name, region, level, item), copy item))
      expect kill.payouts().map(row => "{row.payout} {row.item}") == ranked(all)
      for (expected, item) in all { expect "{kill.payout(item)}" == "{expected}" }
    }
  }
}

test "an item's sources are all the longest runs where a kill gives it, best first" (seed: Int) {
  set_time_limit(120s)
  trial = Trial.of(each_world(seed), seed) else return
  (image, levels) = (trial.image, trial.image.levels())
  for item in trial.items {
    var runs = List<(Figures, Text)>()
    for name in image.kills() {
      for region in image.regions() {
        by_level = List.filled_by(levels.last - levels.first + 1, step => {
          trial.expected(name, region, levels.first + step, item)
        })

        var first: Int = levels.first
        for run in by_level.chunks_by(own => "{own}") {
          span = loot.Levels { first, last: first + run.size - 1 }
          runs.push((run[0], "from {name} in {region} at {span}"))
          first += run.size
        }
      }
    }

    expect image.kill_sources(item).map(source => "{source}") == ranked(runs)
  }
}

// Each size is drawn from a table of sizes.
fn Trial.plain_stacks(
  self,
  kill_name: Str,
  region: Str,
  level: Int,
  edit flips: Flips,
) -> List<Text> {
  var stacks = List<Text>()
  for roll in rolls_at(@kills[kill_name], region, level) {
    item: Str = if roll.target.strip_prefix("@") is some(name) {
      @game.world.outcomes.key_at(plain.draw(@odds(name, region, level), edit flips))
    } else {
      roll.target
    }

    if item == "nothing" { continue }
    total = roll.most - roll.least + 1
    shares = List.filled_by(total, step => Share { outcome: u32(roll.least + step), ways: 1 })
    size = plain.draw(Odds { total, shares }, edit flips)
    if size > 0 { stacks.push("{size} {item}") }
  }

  stacks
}

test "a kill gives the stacks of ordinary draws, and spends just their flips" (seed: Int) {
  set_time_limit(120s)
  trial = Trial.of(each_world(seed), seed) else return
  image = trial.image
  var coins = Coins(random.new(seed)), flips = Flips { rng: random.new(seed) }, bag = Bag()
  for name in image.kills() {
    for region in image.regions() {
      for level in image.levels().first..=image.levels().last {
        image.kill(name, region, level).draw(edit coins, edit bag)
        expect bag.stacks().map(stack => "{stack}")
          == trial.plain_stacks(name, region, level, edit flips)
        expect coins.flips == flips.count
      }
    }
  }
}

test "kills among the tables change no table's chances, sources or seeded drops" (seed: Int) {
  set_time_limit(120s)
  tables = each_world(seed)
  trial = Trial.of(tables, seed) else return
  (image, without) = (trial.image, Image.open(loot.compile(tables)))
  expect image.tables() == without.tables() and image.items().starts_with(without.items())
  for item in without.items().last_items(8) + ["nothing"] {
    expect image.sources(item) == without.sources(item)
  }

  var coins = Coins(random.new(seed)), old_coins = Coins(random.new(seed))
  for name in image.tables() {
    for region in image.regions() {
      for level in image.levels().first..=image.levels().last {
        (drops, old_drops) = (image.drops(name, region, level), without.drops(name, region, level))
        expect drops.chances() == old_drops.chances()
        expect drops.draw(edit coins) == old_drops.draw(edit old_coins)
        expect coins.flips == old_coins.flips
      }
    }
  }
}
