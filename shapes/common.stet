// The *common part*, and the two ways in which one position can stand for another.
//
// The same field of two cases is two positions, though to a user it may be one question. Such
// positions are joined at two different times:
//
// - Before solving, for the named part, if it's *common*: every value has it, always with the same
//   range or the same list of cases. All the positions at its path are then *tested as* the first
//   of them. That lets the tree ask about it before the case is known, which merging the nodes of a
//   finished tree could never do.
// - After solving, for all the rest. alike.stet finds each position's *stand-in*, and
//   core/merge.stet joins the nodes that then read the same. Doing that before solving would join
//   the cases' gaps too, so that `good(0 to 17) | poor(0 to 17)` would lose one of its two
//   examples.
//
// positions.stet makes every condition, watch and lead on the position that a part is tested as.
// Both it and example.stet find the common part by carrying a `Progress` down through the fields.

part common_proofs

import ./alike { is_alike, read_alike }
import ./meaning { part_at }
import ./schema { Schema, by_parts }
import ./value { Value }

pub type CommonPart {
  // It's none if no part is named, or the named one isn't common.
  pub readonly path: List<Int>?,
  // What it's tested as. It's none until some row looks at it.
  pub readonly position: Size? = none,
}

// How many fields of the common part's path lead to some part, if that one is on the path at all.
pub type Progress = along(Size) | off_the_path

pub fn CommonPart.at(take path: List<Int>) -> CommonPart { CommonPart { path } }
pub fn CommonPart.absent() -> CommonPart { CommonPart { path: none } }

// The progress at the whole value.
pub fn CommonPart.start(self) -> Progress {
  claim @is_progress_at(result, [])

  if @path is none { :off_the_path } else { :along(0) }
}

// The progress at a part's field, whichever case that's in.
pub fn CommonPart.step(self, progress: Progress, index: Size) -> Progress {
  claim every path: List<Int> {
    if @is_progress_at(progress, path) { @is_progress_at(result, path + [index]) }
  }

  if progress is :along(count) and @path is some(path) and path.get(count) == index {
    :along(count + 1)
  } else {
    :off_the_path
  }
}

// Returns what a new position is tested as. The first to be at the common part stands for it.
pub fn CommonPart.add_position(edit self, id: Size, progress: Progress) -> Size {
  if @is_reached(progress) and @position is none { @position = id }
  @position_at(progress) else id
}

// Returns the common part's position, if this progress has reached it.
pub fn CommonPart.position_at(self, progress: Progress) -> Size? {
  if @is_reached(progress) { @position } else { none }
}

fn CommonPart.is_reached(self, progress: Progress) -> Bool {
  progress is :along(count) and count == @path?.size
}
