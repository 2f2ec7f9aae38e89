import sim
import ./ranking
import ./walk { Walk }

// In the order of their `carton` lines, which isn't that of the alphabet or of the `put` lines.
const names: List<Text> = ["polio", "hexa", "insulin"]

// A row of cubes and gaps. A medicine may have several cartons or none, and two medicines may be
// alike in all but their names, so that one is the other's mirror image. Each layout after the
// first moves them all along by one place.
fn any_row(are_alike: Bool, layouts: Size = 1) -> Plan {
  (count, side) = (2 + Sim.below(4), sim.one_of([20, 40, 60]))
  (cube, milliliters) = ("{side}x{side}x{side}", side.pow(3) / 1000)
  var text = """
    box {count * side}x{side + 20 * Sim.below(2)}x{side} wall 20 polystyrene at 5 cell 20
    ice pack {cube} {milliliters / 2} g at {sim.one_of([-40, -3, 0, 60])}
    spacer pad {cube} bubblewrap at 5
    air 23:55 {sim.one_of([-40, 5, 60])}
    air 24:05 {sim.one_of([-40, 5, 60])}
    open 24:0{Sim.below(4)} for 1 min

    """
  for name in names {
    (grams, freezes, warm) = if are_alike {
      (milliliters / 8, 2, 8)
    } else {
      (milliliters / sim.one_of([2, 8]), sim.one_of([-10, 0, 5]), sim.one_of([5, 8, 25]))
    }

    text.add("carton {name} {cube} {grams} g at 5 freezes {freezes} warm {warm}\n")
  }

  items = List.filled_by(count, at => {
    sim.one_of(if at == 0 { names } else { names + ["pack", "pad", "gap"] })
  })

  for shift in 0..layouts {
    text.add("layout row-{shift}\n")
    for at, item in items {
      if item != "gap" {
        text.add("put {item} at {(at + shift) % count * side},0,0\n")
      }
    }
  }

  plan.read(text)
}

// The lines of a layout's verdict, from a slow walk that looks at every cell of every carton.
fn plain_verdict(described: Plan, position: Size = 0) -> List<Text> {
  (day, layout) = (described.day, described.layouts[position])
  var walk = Walk(described.box, day, layout, :all)
  var frosts = Map<Text, Text>(), warmth = Map<Text, Text>()
  for minute, weather in day.minutes {
    walk.step_through(minute, weather)
    frozen = walk.frozen().map(piece => copy layout.pieces[piece].item.name)
    too_warm = walk.too_warm().map(piece => copy layout.pieces[piece].item.name)
    time = time_text(day.start + minute)
    for name in names {
      if frozen.has(name) { _ = frosts.get_or_insert(name, "{name} FREEZES at {time}") }
      if too_warm.has(name) { _ = warmth.get_or_insert(name, "{name} too warm at {time}") }
    }
  }

  harms = frosts.values() + warmth.values()
  if harms.is_empty() { ["safe throughout"] } else { harms }
}

test "a verdict has each harm of each medicine, in order, and no other" (are_alike: Bool) {
  described = any_row(are_alike)
  printed = summary(described, ranking.compare(described, 1))
  rows = printed.lines()[2..].split_where(line => line.is_empty())[0]
  column = rows[0].find_bytes("Verdict") else panic("the table has headings")
  expect rows[1..].map(row => row.char_list()[column..].map(char => "{char}").join(""))
    == plain_verdict(described)
  expect rows[2..].all(row => row[..column].is_blank())
}

// The words of each layout's first line in the table, after its rank.
fn table_words(printed: Str) -> List<List<Text>> {
  rows = printed.lines().filter(line => line.contains("row-"))
  rows.map(row => row.words().list()[1..].map(word => copy word))
}

test "a priority's column ends at its own first harm, and only the order changes" (
  are_alike: Bool,
) {
  described = any_row(are_alike, layouts: 3)
  (day, medicine) = (described.day, sim.one_of(described.layouts[0].medicines()))
  (usual, ranked) = (ranking.compare(described, 1), ranking.compare(described, 1, medicine))
  expect ranked.sorted_by(it => it.layout) == usual.sorted_by(it => it.layout)
  expect ranked[0].is_safe() == usual.any(outcome => outcome.is_safe())

  times = List.filled_by(day.minutes.size, minute => time_text(day.start + minute))
  var expected = List<(Bool, Int, List<Text>)>()
  for at, words in table_words(summary(described, usual)) {
    harms = plain_verdict(described, usual[at].layout)
    own = harms.filter(harm => harm.starts_with(medicine.name))
    minutes = times.find_where(time => own.any(harm => harm.ends_with(time))) else times.size
    freezes = harms.any(harm => harm.contains("FREEZES"))
    expected.push((freezes, -minutes, [words[0], "0", "h", minutes.zero_pad(2)] + words[1..]))
  }

  expected.sort_by(row => (row.0, row.1))
  expect table_words(summary(described, ranked, medicine)) == expected.map(row => row.2)
}
