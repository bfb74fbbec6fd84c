// The kinds of machine. A patron says what they need by naming the plainest kind that will do.
import json { Json }

// `scarcity` ranks the kinds by how much it costs others when one is taken without being needed.
pub table Kind       | scarcity: Int {
  short_stay         | 0
  ordinary           | 1
  scanner            | 2
  accessible         | 2
  accessible_scanner | 3
}

pub Kind is Json

// Whether a machine of this kind will do for a patron with these needs.
pub fn Kind.suits(self, needs: Kind) -> Bool {
  claim result == match needs {
    :short_stay => true
    :ordinary => self is not :short_stay
    :scanner => self is :scanner | :accessible_scanner
    :accessible => self is :accessible | :accessible_scanner
    :accessible_scanner => self is :accessible_scanner
  }

  self == needs or @scarcity > needs.scarcity
}
