// What a fair call or handover rules out, said without any plan.
part of plans

pub proof fn fair_call_wrongs_nobody(kind: Kind, line: [Kind], free: [Kind], at: Int) {
  require is_fair_call(kind, line, free, at)
  claim every ahead in 0..at {
    if kind.suits(line[ahead]) { has_other_kind(kind, line[ahead], free) }
  }

  claim every other in free {
    if other.suits(line[at]) and other.scarcity < kind.scarcity { suits_another(other, line, at) }
  }
}

pub proof fn fair_handover_wrongs_nobody(
  kind: Kind,
  line: [Kind],
  free: [Kind],
  busy: [Kind],
  at: Int,
) {
  require is_fair_handover(kind, line, free, busy, at)
  claim every ahead in 0..at {
    if kind.suits(line[ahead]) {
      free.any(other => other.suits(line[ahead])) or has_other_kind(kind, line[ahead], busy)
    }
  }

  claim every other in free {
    if other.suits(line[at]) { suits_another(other, line, at) }
  }

  prove every plan: List<Kind?> {
    if is_fair(line, free, plan)
        and justifies_handover(kind, left_out(line, plan), busy, line[at]) {
      every ahead in 0..at {
        if kind.suits(line[ahead]) {
          free.any(other => other.suits(line[ahead])) or has_other_kind(kind, line[ahead], busy)
        }
      }
    }
  } by {
    rest = left_out(line, plan)
    if rest.find(line[at]) is some(first) {
      fair_call_wrongs_nobody(kind, rest, busy, first)
      left_out_keeps_order(line, plan, at)
      front = left_out(line, plan[..at])

      // Nobody ahead has this patron's needs, so those of them who are left out come before
      // `first`.
      prove not front.has(line[at])
      prove front.size <= first

      prove every ahead in 0..at {
        if plan[ahead] is some(other) { free.has(other) and other.suits(line[ahead]) }
      }
    }
  }

  prove every plan: List<Kind?> {
    if is_fair(line, free, plan) and left_out(line, plan).has(line[at]) {
      every other in free {
        if other.suits(line[at]) { suits_another(other, line, at) }
      }
    }
  } by {
    // Someone with these needs is left out, so every free machine that suits them went to another.
    prove every other in free {
      if other.suits(line[at]) { plan.has(some(other)) }
    }
  }
}

proof fn left_out_keeps_order(line: [Kind], plan: [Kind?], at: Int) {
  require 0 <= at <= plan.size <= line.size
  claim left_out(line, plan[..at]).is_prefix_of(left_out(line, plan))

  if at < plan.size { left_out_keeps_order(line, plan[..plan.size - 1], at) }
}

spec fn has_other_kind(kind: Kind, needs: Kind, machines: [Kind]) -> Bool {
  any other in machines { other != kind and other.suits(needs) }
}

pub spec fn suits_another(kind: Kind, line: [Kind], at: Int) -> Bool {
  any other, needs in line { other != at and kind.suits(needs) }
}
