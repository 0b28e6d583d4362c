// What the clerk can say about a stretch. These types are saved in a page's record.
import json { Json }

pub type Answer =
  | chosen(reader: Size)
  | typed(Typed)
  | set_aside  // No reader has the right words, so the stretch stays in doubt.

pub Answer is Json

pub data Typed { words: List<TypedWord>, breaks_after: Breaks = 0 }

// It's kept as a place in a reading, so it can't be anything but a reader's word.
pub data TypedWord { reader: Size, at: Size, breaks_before: Breaks = 0 }

// A space, a line break or a blank line.
pub type Breaks = Int where 0 <= it <= 2

// Several blank lines become one.
pub fn breaks(line_count: Size) -> Breaks { min(line_count, 2) }

pub fn settles(answer: Answer?) -> Bool { answer is some(:chosen(_) | :typed(_)) }
