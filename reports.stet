// Everything that a watched buffer has found so far.

import ./faults { Access, Fault, Stamp }

// What became of a value that was never read.
pub type Fate =
  | overwritten(Stamp)  // Another write replaced it, at this moment.
  | discarded           // Its region was reset or released.
  | pending             // It's still in its cell.

pub data UnreadWrite { write: Access, fate: Fate }

// Both lists are in the order of the calls.
pub data Report { faults: List<Fault>, unread: List<UnreadWrite> }
