// A winding as the browser stores it, whether it's half-finished or a level's last win.
import json { Json }
import ./grid { Spot }

// This may have been edited or damaged, so a round only takes it up by winding it again.
pub data StoredWinding {
  level: Text,       // This is the bill's label.
  pegs: List<Spot>,  // These run from the hook to the tip.
  was_hinted: Bool,
}

pub StoredWinding is Json { is_saved = true }
