// The arguments that the pair meet, and the answers that they've prepared.
import ./wording { Wording }

// An argument that's set aside keeps its record, but is left off every topic's short list.
pub data Argument { key id: Int, title: Text, is_set_aside: Bool = false }

pub data Answer { key id: Int, argument_id: Int, title: Text, wording: Wording }
