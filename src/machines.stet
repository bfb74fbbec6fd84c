// The library's computers.
import server/store
import ./hours { Closure }
import ./kinds { Kind }
import ./times { Span }

pub type MachineName = Text where is_machine_name(it), "must be 1 to 40 of a-z, 0-9 and -"

fn is_machine_name(name: Str) -> Bool {
  1 <= name.size <= 40 and name.bytes.all(byte => byte is 'a'..='z' | '0'..='9' | '-')
}

// A machine that says nothing for longer than this may be off or broken.
const max_silence = 60s

// One that says nothing for longer than this while the library is closed has lost its session.
const max_silence_in_closure = 2m

// How long one that's set aside has to stay in touch before it's trusted again.
const probation = 10m

// A machine that keeps losing calls to silence would keep a patron from the sound ones, so the
// second that's taken back sets it aside.
pub type Standing = trusted | lost_a_call | set_aside(steady_for: Span)

pub data Machine {
  kind: Kind,
  key_hash: Text,
  last_contact: Moment? = none,
  is_paused: Bool = false,
  // Tickets in a row that ended here as missed calls. A run of them may mean a broken keyboard.
  missed_calls: Int = 0,
  standing: Standing = :trusted,
}

pub fn Machine.is_in_touch(self, now: Moment) -> Bool {
  @last_contact is some(last) and last <= now and now - last <= max_silence
}

pub fn Machine.is_set_aside(self) -> Bool { @standing is :set_aside(_) }

pub fn Machine.is_working(self, now: Moment) -> Bool {
  not @is_paused and not @is_set_aside() and @is_in_touch(now)
}

pub fn Machine.after_lost_call(self) -> Machine {
  Machine { ..self, standing: if @standing is :trusted { :lost_a_call } else { :set_aside(0s) } }
}

pub fn Machine.after_contact(self, now: Moment) -> Machine {
  :set_aside(earlier) = @standing else return Machine { ..self, last_contact: now }
  steady_for = if @time_silent(now) > 0s { 0s } else { earlier + @time_worked(now) }
  standing: Standing = if steady_for < probation { :set_aside(steady_for) } else { :trusted }
  Machine { ..self, last_contact: now, standing }
}

pub fn Machine.seems_switched_off(self, closure: Closure, now: Moment) -> Bool {
  @last_contact is some(last)
    and min(now, closure.until) - max(last, closure.from) > max_silence_in_closure
}

// How long the machine is known to have worked since it was last heard from. A patron is charged
// only for this, so a dead machine or an outage costs them nothing. Nor does a clock that's reset,
// unless it's put forward by so little that the machine still seems to be in touch.
pub fn Machine.time_worked(self, now: Moment) -> Span {
  if @last_contact is some(last) and @is_in_touch(now) { now - last } else { 0s }
}

// The whole of the gap since it was last heard from, once that's too long to count as work.
pub fn Machine.time_silent(self, now: Moment) -> Span {
  if @last_contact is some(last) and now - last > max_silence { now - last } else { 0s }
}

pub data MachineIndexes { key_hash: store.Index<Text> }

pub MachineIndexes is store.Indexes<Text, Machine> {
  fn add_keys(edit self, _name: Text, machine: Machine) { @key_hash.add_unique(machine.key_hash) }
}
