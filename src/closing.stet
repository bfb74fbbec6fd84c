// Closing the library, and opening it again.
import ./hours { Closures }
import ./state { State }

pub fn set_closures(edit state: State, closures: Closures, now: Moment) {
  state.hours.closures = hours.not_over(closures, now)
}
