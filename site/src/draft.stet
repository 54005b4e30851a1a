// A half-finished winding, or one that won, as the browser keeps it.
import json { Json }
import ./grid { Spot }

// This may have been edited or damaged, so a round only takes it up by winding it again.
pub data Draft {
  level: Text,       // This is the bill's label.
  pegs: List<Spot>,  // These run from the hook to the tip.
  was_hinted: Bool,
}

pub Draft is Json { is_saved = true }
