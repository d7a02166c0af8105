// Why a run can't go on, in one line. Its options may conflict, a list or a baseline may be
// unreadable or damaged, or a baseline may be about to be saved inside the tree.
pub data Refusal { message: Text }
