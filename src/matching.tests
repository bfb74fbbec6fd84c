test "a patron takes the plainest machine that will do" {
  expect assign([:short_stay], Kind.all) == [some(:short_stay)]
  expect assign([:ordinary], [:scanner, :short_stay, :ordinary]) == [some(:ordinary)]
  expect assign([:ordinary], [:accessible_scanner, :accessible]) == [some(:accessible)]
}

test "a patron whom nothing suits doesn't hold up the line" {
  expect assign([:scanner, :ordinary, :ordinary], [:ordinary]) == [none, some(:ordinary), none]
}

test "a patron who can use any equipment leaves what someone behind them needs" {
  machines: List<Kind> = [:scanner, :accessible]
  expect assign([:ordinary, :scanner], machines) == [some(:accessible), some(:scanner)]
  expect assign([:ordinary, :accessible], machines) == [some(:scanner), some(:accessible)]
}

test "patrons with the same needs are called in order, whichever machine asks first" {
  free: List<Kind> = [:ordinary, :scanner]
  expect next_for_free(:scanner, [:ordinary], free) is none
  expect next_for_free(each(free), [:ordinary, :ordinary], free) == 0
}

test "only as many sessions end as the free machines leave patrons for, on the plainest machines" {
  line: List<Kind> = [:ordinary, :ordinary]
  busy: List<Kind> = [:short_stay, :ordinary, :ordinary, :scanner]
  expect next_for_busy(:ordinary, 0, line, [:ordinary], busy) == 0
  expect next_for_busy(:ordinary, 1, line, [:ordinary], busy) is none
  expect next_for_busy(:ordinary, 1, line, [], busy) == 0
  expect next_for_busy(each(:short_stay, :scanner), 0, line, [], busy) is none
}

// Tries every way to share out the machines.
fn most_served(line: [Kind], machines: [Kind]) -> Int {
  needs = line.first() else return 0
  var most = most_served(line[1..], machines)
  for at, kind in machines {
    if not kind.suits(needs) { continue }
    most = max(most, 1 + most_served(line[1..], machines[..at] + machines[at + 1..]))
  }

  most
}

// Who is served by the way of sharing that does best for the first patron, then for the second, and
// so on.
fn best_for_the_front(line: [Kind], machines: [Kind]) -> List<Bool> {
  needs = line.first() else return []
  var best: List<Bool> = [false] + best_for_the_front(line[1..], machines)
  for at, kind in machines {
    if not kind.suits(needs) { continue }
    served: List<Bool> = [true] + best_for_the_front(line[1..], machines[..at] + machines[at + 1..])
    if served > best { best = served }
  }

  best
}

fn expect_best_matching(line: [Kind], machines: [Kind]) {
  served = assign(line, machines).map(given => given is not none)
  expect served.count(is_served => is_served) == most_served(line, machines)
  expect served == best_for_the_front(line, machines)
}

type Few = List<Kind> where it.size <= 6

test "no other matching would serve more patrons, or one nearer the front" (
  line: Few,
  machines: Few,
) {
  expect_best_matching(line, machines)
}

test "nor would one in any library of three machines and three patrons" {
  triples = Kind.all.flat_map(a => Kind.all.flat_map(b => Kind.all.map(c => [a, b, c])))
  for line in triples {
    for machines in triples { expect_best_matching(line, machines) }
  }
}

// A scanner and an accessible machine are equally scarce, so this is where there's a choice.
test "nor for any five patrons, with one machine of each kind of equipment" {
  var lines: List<List<Kind>> = [[]]
  for _ in 0..5 {
    lines = lines.flat_map(line => Kind.all.map(needs => line + [needs]))
  }

  for line in lines {
    expect_best_matching(line, [:scanner, :accessible, :accessible_scanner])
  }
}
