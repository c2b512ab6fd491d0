// The arguments that the pair meet, and the answers that they've prepared.
import ./wording { Wording }

// An argument that's set aside, as after a change of topic, keeps its record but is left off the
// short list.
pub data Argument { key id: Int, title: Text, is_set_aside: Bool = false }

pub data Answer { key id: Int, argument_id: Int, title: Text, wording: Wording }
