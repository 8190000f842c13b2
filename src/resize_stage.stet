import ./homes { Shift }
import ./layout { Layout }

// How far a resize has got. Until it's over, each file may be as long as either layout makes it.
pub type ResizeStage =
  // Nothing past the files' proper ends is needed. That's so before the commit, and at the last.
  | spare(other: Layout)
  // The new sizes are official, but pages may still have to be put in their new homes.
  | committed(other: Layout, shifts: List<Shift>)
