import ./job_file
import ./towns { Town }

// The two blocks of a bridge line, whichever way round it gives them.
fn blocks_of(line: Str) -> List<List<Text>> {
  names: List<Text> = line.words().map(word => copy word)
  [names[1..3].sorted(), names[4..].sorted()].sorted()
}

// Leaves out the town's bridges, and then copies in the line from each refusal until the job opens.
// Returns how many that took.
fn check_refusals(town: Town) -> Int {
  var text = town.job_text().lines().filter(line => not line.starts_with("bridge")).join("\n")
  var unmarked = town.bridge_lines().map(line => blocks_of(line))
  count = unmarked.size
  while not unmarked.is_empty() {
    message: Text = {
      _ = job_file.parse(text)
      "it opened"
    } catch e {
      e.message
    }

    line = message.cut_text("add this line: ").1 else panic("{unmarked} aren't marked: {message}")
    blocks = unmarked.remove(unmarked.find(blocks_of(line)) else panic("{line} is no bridge"))
    for ends in blocks {
      street = town.street_between(town.corner_named(ends[0]), town.corner_named(ends[1]))
        else panic("{ends} is no block")
      expect [ends, ends.reversed()].any(
        way => message.contains("{street} {way.join(town.joiner())} ")
      )
    }

    text.add("\n{line}")
  }

  expect job_file.parse(text).network.bridges.size == count
  count
}

test "a town opens once each two blocks that cross have their bridge, and no sooner" (seed: u64) {
  _ = check_refusals(towns.random_town(seed))
}

type Peg = Int where 0 <= it <= 15

// Corners stand four by four, so blocks often share a line or an end, and several cross in one
// spot.
fn pegboard(pegs: [(Peg, Peg)], spacing: Int) -> Town {
  var town = towns.Grid { links: towns.one_way_ring, yard: 0 }.town([])
  town.blocks = []
  town.corners = List.filled_by(16, at => towns.Corner {
    name: "{at}",
    east: at % 4 * spacing - 100_000_000,
    north: at / 4 * spacing - 100_000_000,
  })

  for (from, to) in pegs {
    skips_none = (to % 4 - from % 4).gcd(to / 4 - from / 4) == 1
    if skips_none and town.street_between(from, to) is none {
      link = towns.Link.all[(from + to) % 3]
      town.blocks.push(towns.Block { from, to, street: "Street {from % 2}", link })
    }
  }

  town
}

test "the same, with corners a foot apart or as far as they can be" (pegs: List<(Peg, Peg)>) {
  _ = check_refusals(pegboard(pegs.first_items(20), each(1, 66_666_666)))
}

test "three blocks that cross in one spot need three bridges" {
  expect check_refusals(pegboard([(5, 10), (6, 9), (4, 11)], 100)) == 3
}
