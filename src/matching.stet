// Shares some machines among the patrons in a line. Machines of one kind are interchangeable here.
import ./kinds { Kind }

// Returns the position of the patron that a free machine of this kind should call. `free` is all
// the free machines, including that one.
pub fn next_for_free(kind: Kind, line: [Kind], free: [Kind]) -> Int? {
  claim if result is some(at) { is_fair_choice(kind, line, at) }

  // It takes a patron only if every plainer machine that they could use is needed too.
  claim if result is some(at) {
    every other: Kind {
      if other.suits(line[at]) and other.scarcity < kind.scarcity {
        left_over(other, free, assign(line, free)) == 0
      }
    }
  }

  // It passes over a patron who could use it only if there's another machine for them.
  claim if result is some(at) { is_unwanted(kind, line, assign(line, free)[..at]) }

  // It stays free only if there's another machine for everyone who could use it.
  claim if result is none and free.has(kind) { is_unwanted(kind, line, assign(line, free)) }

  matched = try assign(line, free).find(some(kind))

  // Patrons with the same needs can trade machines, so the first of them gets the one that's ready.
  line.find(line[matched])
}

// Returns the position of the patron for whom a session on a machine of this kind has to end.
// `busy` is all the machines whose sessions may be ended, including that one, and `ahead` is how
// many of the same kind would end before it.
pub fn next_for_busy(kind: Kind, ahead: Size, line: [Kind], free: [Kind], busy: [Kind]) -> Int? {
  claim if result is some(at) { is_fair_choice(kind, line, at) }

  // The free machines aren't enough for everyone who could use this one.
  claim if result is not none {
    any at, given in assign(line, free) { given is none and kind.suits(line[at]) }
  }

  rest = unserved(line, assign(line, free))
  assigned = assign(rest, busy)
  if assigned.count(given => given == some(kind)) <= ahead { return none }
  line.find(rest[try assigned.find(some(kind))])
}

fn unserved(line: [Kind], assigned: [Kind?]) -> List<Kind> {
  require assigned.size == line.size
  claim every needs in result {
    any at, given in assigned { given is none and line[at] == needs }
  }

  var rest = List<Kind>()
  for at, given in assigned {
    if given is none { rest.push(line[at]) }
  }

  rest
}

// The patron can use the machine, and nobody with the same needs is ahead of them.
spec fn is_fair_choice(kind: Kind, line: [Kind], at: Int) -> Bool {
  0 <= at < line.size and kind.suits(line[at]) and not line[..at].has(line[at])
}

// Returns the kind of machine that each patron gets, if any. Each in turn takes the plainest that
// suits them. Between a scanner and an accessible machine, they take the one that those behind them
// can better spare.
fn assign(line: [Kind], machines: [Kind]) -> List<Kind?> {
  claim result.size == line.size

  // Nobody gets a machine that they can't use, or one that doesn't exist.
  claim every at, given in result {
    if given is some(kind) { kind.suits(line[at]) }
  }

  claim every kind: Kind { left_over(kind, machines, result) >= 0 }

  // A machine is left over only if all who could use it have got one that's at least as plain.
  claim every kind: Kind {
    if left_over(kind, machines, result) > 0 { is_unwanted(kind, line, result) }
  }

  // Nor does it go to someone further back unless that's so of all who are ahead of them.
  claim every at, given in result {
    if given is some(kind) { is_unwanted(kind, line, result[..at]) }
  }

  var supply = tally(machines), demand = tally(line), assigned = List<Kind?>()
  for needs in line {
    invariant every kind: Kind { supply[Int(kind)] == left_over(kind, machines, assigned) }

    // A kind that's still in supply was on offer to everyone so far, and they all did as well.
    invariant every kind: Kind {
      if supply[Int(kind)] > 0 { is_unwanted(kind, line, assigned) }
    }

    demand[Int(needs)] -= 1
    given = plainest(needs, supply, demand)
    if given is some(kind) { supply[Int(kind)] -= 1 }
    assigned.push(given)
  }

  assigned
}

spec fn left_over(kind: Kind, machines: [Kind], assigned: [Kind?]) -> Int {
  machines.count(each => each == kind) - assigned.count(given => given == some(kind))
}

spec fn is_unwanted(kind: Kind, line: [Kind], assigned: [Kind?]) -> Bool {
  assigned.size <= line.size and every at, given in assigned {
    if kind.suits(line[at]) { given is some(other) and other.scarcity <= kind.scarcity }
  }
}

// A count for each kind, in the order of `Kind.all`.
type Tally = [Int; 5]

fn tally(kinds: [Kind]) -> Tally {
  claim every kind: Kind { result[Int(kind)] == kinds.count(each => each == kind) }

  var counts = [0; 5]
  for kind in kinds { counts[Int(kind)] += 1 }
  counts
}

fn plainest(needs: Kind, supply: Tally, demand: Tally) -> Kind? {
  claim if result is some(kind) { kind.suits(needs) and supply[Int(kind)] > 0 }
  claim every other: Kind {
    if other.suits(needs) and supply[Int(other)] > 0 {
      result is some(kind) and kind.scarcity <= other.scarcity
    }
  }

  Kind.all
    .filter(kind => kind.suits(needs) and supply[Int(kind)] > 0)
    .min_by(kind => (kind.scarcity, demand[Int(kind)] - supply[Int(kind)]))
}
