// The two sides of a text, either of which may have been lost.

// Whether a text's start and end were heard. If one wasn't, the text may be cut off on that side.
pub data Edges { has_start: Bool = true, has_end: Bool = true }

pub fn Edges.is_cut_off(self) -> Bool { not (@has_start and @has_end) }
