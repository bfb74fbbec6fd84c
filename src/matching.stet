// Shares some machines among the patrons in a line. Machines of one kind are interchangeable here.
import ./kinds { Kind }
import ./plans

// Returns the position of the patron that a free machine of this kind should call. `free` is all
// the free machines, including that one.
pub fn next_for_free(kind: Kind, line: [Kind], free: [Kind]) -> Int? {
  claim if result is some(at) { plans.is_fair_call(kind, line, free, at) }
  claim if result is none and free.has(kind) { plans.is_spare(kind, line, free) }

  matched = try assign(line, free).find(some(kind))

  // Patrons with the same needs can trade machines, so the first of them gets the one that's ready.
  line.find(line[matched])
}

// Returns the position of the patron for whom a session on a machine of this kind has to end.
// `busy` is all the machines whose sessions may be ended, including that one, and `ahead` is how
// many of the same kind would end before it. `warned` is those of them that have a warning already.
pub fn next_for_busy(
  kind: Kind,
  ahead: Size,
  line: [Kind],
  free: [Kind],
  busy: [Kind],
  warned: [Kind] = [],
) -> Int? {
  claim if result is some(at) { plans.is_fair_handover(kind, line, free, busy, at) }

  rest = unserved(line, assign(line, free))
  assigned = assign(rest, busy, warned)
  if assigned.count(given => given == some(kind)) <= ahead { return none }
  line.find(rest[try assigned.find(some(kind))])
}

fn unserved(line: [Kind], assigned: [Kind?]) -> List<Kind> {
  require assigned.size == line.size
  claim result == plans.left_out(line, assigned)

  var rest = List<Kind>()
  for at, given in assigned {
    if given is none { rest.push(line[at]) }
  }

  rest
}

// Returns the kind of machine that each patron gets, if any. Each in turn takes the plainest that
// suits them. Between a scanner and an accessible machine, they take the one that those behind them
// can better spare, or else one that's being warned already.
fn assign(line: [Kind], machines: [Kind], warned: [Kind] = []) -> List<Kind?> {
  claim plans.is_fair(line, machines, result)

  var supply = tally(machines), warnings = tally(warned), behind = queues(line)
  var assigned = List<Kind?>()
  for needs in line {
    invariant every kind: Kind {
      supply[Int(kind)] == plans.left_over(kind, machines, assigned)
    }

    // A kind that's still in supply was on offer to everyone so far, and they all did as well.
    invariant every kind: Kind {
      if supply[Int(kind)] > 0 { plans.is_unwanted(kind, line, assigned) }
    }

    _ = behind[Int(needs)].pop()
    given = plainest(needs, supply, warnings, behind)
    if given is some(kind) {
      supply[Int(kind)] -= 1
      warnings[Int(kind)] -= 1
    }

    assigned.push(given)
  }

  assigned
}

// A count for each kind, in the order of `Kind.all`.
type Tally = [Int; 5]

fn tally(kinds: [Kind]) -> Tally {
  claim every kind: Kind { result[Int(kind)] == kinds.count(each => each == kind) }

  var counts = [0; 5]
  for kind in kinds { counts[Int(kind)] += 1 }
  counts
}

// For each kind, the positions of the patrons who ask for it, from the back of the line.
type Queues = [List<Size>; 5]

fn queues(line: [Kind]) -> Queues {
  var positions: Queues = [[], [], [], [], []]
  for at, needs in reverse line { positions[Int(needs)].push(at) }
  positions
}

fn plainest(needs: Kind, supply: Tally, warnings: Tally, behind: Queues) -> Kind? {
  claim if result is some(kind) { kind.suits(needs) and supply[Int(kind)] > 0 }
  claim every other: Kind {
    if other.suits(needs) and supply[Int(other)] > 0 {
      result is some(kind) and kind.scarcity <= other.scarcity
    }
  }

  Kind.all
    .filter(kind => kind.suits(needs) and supply[Int(kind)] > 0)
    .min_by(kind => (kind.scarcity, cost_to_others(kind, supply, warnings, behind)))
}

// Taking a machine may leave a patron who needs its kind without, and the nearer the front they
// are, the worse that is. Next worst is a new warning, and then leaving fewer of the kind to spare.
fn cost_to_others(kind: Kind, supply: Tally, warnings: Tally, behind: Queues) -> (Int, Bool, Int) {
  queue = behind[Int(kind)]
  shortfall = queue.size - supply[Int(kind)]
  loser = queue.get(shortfall) else Int.max_value()
  needs_new_warning = warnings[Int(kind)] <= queue.size
  (-loser, needs_new_warning, shortfall)
}
