// The library's computers.
import server/store
import ./kinds { Kind }

pub type MachineName = Text where is_machine_name(it), "must be 1 to 40 of a-z, 0-9 and -"

fn is_machine_name(name: Str) -> Bool {
  1 <= name.size <= 40 and name.bytes.all(byte => byte is 'a'..='z' | '0'..='9' | '-')
}

pub data Machine { kind: Kind, key_hash: Text }

pub data MachineIndexes { key_hash: store.Index<Text> }

pub MachineIndexes is store.Indexes<Text, Machine> {
  fn add_keys(edit self, _name: Text, machine: Machine) { @key_hash.add_unique(machine.key_hash) }
}
