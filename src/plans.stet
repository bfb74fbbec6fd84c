// What it means to share machines fairly among a line. A plan gives each patron a kind of machine,
// or none. Only proofs use this, and it calls none of the matching's code.
part proofs/plans

import ./kinds { Kind }

// A free machine of this kind may call the patron at this position.
pub spec fn is_fair_call(kind: Kind, line: [Kind], free: [Kind], at: Int) -> Bool {
  is_first_of_their_needs(kind, line, at) and any plan: List<Kind?> {
    is_fair(line, free, plan) and justifies_call(kind, line, free, plan, at)
  }
}

// A session on a machine of this kind may end for the patron at this position: the free machines
// leave out someone with their needs, and among those left out, it would be a fair call.
pub spec fn is_fair_handover(
  kind: Kind,
  line: [Kind],
  free: [Kind],
  busy: [Kind],
  at: Int,
) -> Bool {
  is_first_of_their_needs(kind, line, at) and any plan: List<Kind?> {
    is_fair(line, free, plan) and justifies_handover(kind, left_out(line, plan), busy, line[at])
  }
}

// There's another machine for everyone who could use one of this kind.
pub spec fn is_spare(kind: Kind, line: [Kind], free: [Kind]) -> Bool {
  any plan: List<Kind?> {
    is_fair(line, free, plan) and is_unwanted(kind, line, plan) and not plan.has(some(kind))
  }
}

// The patron can use the machine, and nobody with the same needs is ahead of them.
spec fn is_first_of_their_needs(kind: Kind, line: [Kind], at: Int) -> Bool {
  0 <= at < line.size and kind.suits(line[at]) and not line[..at].has(line[at])
}

spec fn justifies_call(kind: Kind, line: [Kind], free: [Kind], plan: [Kind?], at: Int) -> Bool {
  // The first to get this kind has the same needs as the patron, so the two can trade machines.
  first = plan.find(some(kind)) else return false
  if not (0 <= at <= first < line.size and line[first] == line[at]) { return false }

  // It passes over a patron who could use it only if there's another machine for them, and every
  // plainer machine that this patron could use is needed too.
  is_unwanted(kind, line, plan[..at]) and every other: Kind {
    if other.suits(line[at]) and other.scarcity < kind.scarcity {
      left_over(other, free, plan) == 0
    }
  }
}

spec fn justifies_handover(kind: Kind, rest: [Kind], busy: [Kind], needs: Kind) -> Bool {
  rest.find(needs) is some(first) and is_fair_call(kind, rest, busy, first)
}

pub spec fn is_fair(line: [Kind], machines: [Kind], plan: [Kind?]) -> Bool {
  if plan.size != line.size { return false }

  // Nobody gets a machine that they can't use, or one that doesn't exist.
  all_suit = every at, given in plan {
    if given is some(kind) { kind.suits(line[at]) }
  }

  all_exist = every kind: Kind { left_over(kind, machines, plan) >= 0 }

  // A machine is left over only if all who could use it have got one that's at least as plain.
  none_is_wasted = every kind: Kind {
    if left_over(kind, machines, plan) > 0 { is_unwanted(kind, line, plan) }
  }

  // Nor does it go to someone further back unless that's so of all who are ahead of them.
  is_in_order = every at, given in plan {
    if given is some(kind) { is_unwanted(kind, line, plan[..at]) }
  }

  all_suit and all_exist and none_is_wasted and is_in_order
}

pub spec fn left_over(kind: Kind, machines: [Kind], plan: [Kind?]) -> Int {
  machines.count(each => each == kind) - plan.count(given => given == some(kind))
}

pub spec fn is_unwanted(kind: Kind, line: [Kind], plan: [Kind?]) -> Bool {
  plan.size <= line.size and every at, given in plan {
    if kind.suits(line[at]) { given is some(other) and other.scarcity <= kind.scarcity }
  }
}

// The needs of those who get no machine, in the line's order.
pub spec fn left_out(line: [Kind], plan: [Kind?]) -> [Kind] {
  claim every needs in result {
    any at, given in plan { given is none and line.get(at) == needs }
  }

  claim every at, given in plan {
    if given is none and plan.size <= line.size { result.has(line[at]) }
  }

  last = plan.size - 1
  if not 0 <= last < line.size { return [] }
  left_out(line, plan[..last]) + if plan[last] is none { [line[last]] } else { [] }
}
