// When the library is closed.
import json { Json }

// It's closed from `from` up to, but not including, `until`.
pub data Closure { from: Moment, until: Moment }
pub Closure is Json

pub type Closures = List<Closure>
  where is_schedule(it), "must be at most 400, each ending after it starts and before the next does"

fn is_schedule(closures: [Closure]) -> Bool {
  closures.size <= 400
    and closures.all(closure => closure.from < closure.until)
    and every at in 1..closures.size { closures[at - 1].until < closures[at].from }
}

pub data Hours { closures: List<Closure> = [] }

pub fn not_over(closures: [Closure], now: Moment) -> List<Closure> {
  closures.filter(closure => now < closure.until)
}
