// Marks, which say which of a buffer's regions a rewind leaves alone.

import ./views { View }

// A moment in a buffer's run. The buffer keeps no record of it, so it's good for ever.
pub type Mark {
  pub readonly buffer_name: Frozen<Text>?,
  internal readonly carve_count: Int,  // How many regions the buffer had ever carved.
}

Mark is Equal

internal fn after(take buffer_name: Frozen<Text>?, carve_count: Int) -> Mark {
  Mark { buffer_name, carve_count }
}

// Whether the view's region was carved since the mark, if they're from the same buffer.
pub spec fn Mark.is_before(self, view: View) -> Bool { view.lease.serial >= @carve_count }
