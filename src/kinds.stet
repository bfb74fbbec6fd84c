// The kinds of machine. A patron says what they need by naming the plainest kind that will do.
import json { Json }

// `scarcity` ranks the kinds by how much it costs others when one is taken without being needed.
pub table Kind       | scarcity: Int {
  short_stay         | 0
  ordinary           | 1
  scanner            | 2
  accessible         | 2
  accessible_scanner | 3
}

pub Kind is Json
