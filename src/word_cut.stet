// Ends a shortened text at a word, with an ellipsis.
import unicode

const ellipsis = "…"

// A longer part of a word is kept, or a language with few spaces would lose most of its teaser.
const max_dropped_size = 40

// Takes the start of a text, which has to reach past the limit. The ellipsis counts toward that.
pub fn shortened(start: Str, limit: Size) -> Text {
  require start.size > limit

  room = Size.of(limit - ellipsis.size) else return ""
  words = first_words(start, room)
  if words.is_empty() { "" } else { words + ellipsis }
}

fn first_words(start: Str, room: Size) -> Str {
  require start.size > room

  cut = unicode.grapheme_start(start, room)

  // A space just past the room ends a word that fills it.
  space = start.bytes[..=room].find_last(' ') else return start[..cut]
  if cut - (space + 1) > max_dropped_size { start[..cut] } else { start[..space] }
}
