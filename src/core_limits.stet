// How many cores a command uses, so that its memory doesn't grow with the size of the machine.
import cores
import ./geometry { Side, max_width }

// Each core takes a little memory of its own, and the widest scans have room for only this many.
const cores_at_max_width = 4

// Each job of `pack`'s first pass holds a whole strip, which is most of that pass's memory.
const max_jobs = 4

// Limits the rest of the run, which works on rows of this width.
pub fn limit_by_width(width: Side) {
  cores.at_most((cores_at_max_width * max_width).ceil_div(width))
}

pub fn first_pass_jobs() -> Int { min(cores.count(), max_jobs) }
