// Ids for the subjects and groups that an officer adds in a form.

// A browser's numbers hold every id below this exactly, and two are most unlikely to meet.
const id_limit = 1 << 50

// It's random, since the next in line could be a removed row's, or one that another officer is
// adding at the same time.
pub fn new_row_id() -> Int { Random.below(id_limit) }
