// Ends a shortened text at a word, with an ellipsis.
import unicode
import ./blanks

const ellipsis = "…"

// A longer part of a word is kept, or a language with few spaces would lose most of its teaser.
const max_dropped_size = 40

// Takes the start of a text, which has to reach past the limit. The ellipsis counts toward that.
pub fn shortened(start: Str, limit: Size) -> Text {
  require start.size > limit
  claim result.size <= limit
  claim if has_single_spaces(start) { is_ellipsis_cut_of(result.bytes, start, limit) }

  room = Size.of(limit - ellipsis.size) else return ""
  words = first_words(start, room)
  if blanks.is_all_blank(words) { "" } else { words + ellipsis }
}

fn first_words(start: Str, room: Size) -> Str {
  require start.size > room

  cut = unicode.grapheme_start(start, room)

  // A space just past the room ends a word that fills it.
  space = start.bytes[..=room].find_last(' ') else return start[..cut]
  starts_text = blanks.is_all_blank(start[..space])
  if starts_text or cut - (space + 1) > max_dropped_size { start[..cut] } else { start[..space] }
}

pub spec fn has_single_spaces(text: [u8]) -> Bool {
  every at in 1..text.size { text[at - 1] != ' ' or text[at] != ' ' }
}

// The text is the first words of the whole, which show something, and an ellipsis. Or else it's
// empty, and no word that shows anything would have fit.
pub spec fn is_ellipsis_cut_of(text: [u8], whole: [u8], limit: Size) -> Bool {
  if text == [] {
    return every at in 0..=limit - 3 { whole.get(at) != ' ' or blanks.is_blank(whole[..at]) }
  }

  text.size > 3
    and text[text.size - 3..] == [0xE2, 0x80, 0xA6]
    and are_first_words(text[..text.size - 3], whole, limit - 3)
    and not blanks.is_blank(text[..text.size - 3])
}

// No later word ends within the room. If they end inside one, nothing shows before it, or they have
// over 40 bytes of it.
spec fn are_first_words(words: [u8], whole: [u8], room: Int) -> Bool {
  words.is_prefix_of(whole)
    and words.last() != ' '
    and not is_continuation_byte(whole, words.size)
    and every at in words.size + 1..=room { whole.get(at) != ' ' }
    and (whole.get(words.size) == ' ' or every at in max(0, words.size - 41)..words.size {
      words[at] != ' ' or blanks.is_blank(words[..at])
    })
}
