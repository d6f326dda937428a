// The harm that src/markup.stet mustn't allow: showing what's in a script, a menu or a hidden
// block, or hiding what's in any other element.
//
// Each law starts just after a < that begins a tag. It holds for any bytes from there on, so for
// broken tags too, and describes them without reference to the markup's steps.
part src/proofs/leaks

import ./src/markup {
  Cover, OpenTag, State, has_odd_quotes, is_angle, is_in_name, name_at, read_from, step,
}
import ./src/names { tag_named }
import ./src/raw_text { Kind }

// This holds inside a menu or a hidden block too.
pub proof fn code_shows_nothing(kind: Kind, cover: Cover, bytes: [u8]) {
  require match kind {
    :comment => bytes.first() == '!'
    :script => name_at(bytes, 0) == "script" and not closes_itself(bytes)
    :style => name_at(bytes, 0) == "style" and not closes_itself(bytes)
  }

  require not has_ending(bytes, kind)
  claim shows_nothing(State { place: :after_angle, cover }, bytes, 0)

  if kind is :comment {
    code_is_silent(kind, 0, cover, bytes, 1)
  } else {
    (_, end) = first_tag(cover, bytes)
    markup.nothing_follows_the_end(State { place: :ended, cover }, bytes, min(end + 1, bytes.size))
    code_is_silent(kind, Int(bytes.get(end) == '<'), cover, bytes, min(end + 1, bytes.size))
  }
}

// A br has no inside, and the law above covers a script or a style.
pub proof fn menu_or_hidden_block_shows_nothing(cover: Cover, bytes: [u8]) {
  require cover.depth == 0, bytes.first() is some(byte) and byte.is_letter()
  require name_at(bytes, 0) == "menu"
    or (says_hidden(bytes) and tag_named(name_at(bytes, 0)) is not :br | :script | :style)
  require not closes_itself(bytes), not has_closing_tag(bytes, name_at(bytes, 0))
  claim shows_nothing(State { place: :after_angle, cover }, bytes, 0)

  (tag, end) = first_tag(cover, bytes)
  markup.nothing_follows_the_end(State { place: :ended, cover }, bytes, min(end + 1, bytes.size))
  if end < bytes.size {
    inside = Cover { name: tag.name, depth: 1 }
    cover_is_silent(
      State { place: if bytes[end] == '<' { :after_angle } else { :text }, cover: inside },
      bytes,
      end + 1,
    )
  }
}

// The tag ends at `end`. Unless it gives the page up, the rest shows what it would on its own.
pub proof fn other_tag_hides_nothing(bytes: [u8], end: Int) {
  require bytes.first() is some(byte) and byte.is_letter()
  require 0 < end < bytes.size, bytes[end] == '>', is_in_first_tag(bytes, end)
  require tag_named(name_at(bytes, 0)) is not :menu | :script | :style, not says_hidden(bytes)

  spec shown = read_from(State { place: :after_angle }, bytes, 0).shown
  spec tag = tag_named(name_at(bytes, 0))
  spec rest = read_from(State {}, bytes, end + 1).shown

  claim shown == [:end] or shown == [:open(tag)] + rest or shown == [:empty(tag)] + rest

  (_, found_end) = first_tag(Cover {}, bytes)
  markup.nothing_follows_the_end(State { place: :ended }, bytes, min(found_end + 1, bytes.size))
}

// There's no text and no tag, but for the gap that a menu leaves, or the end of the page.
pub spec fn shows_nothing(state: State, bytes: [u8], at: Int) -> Bool {
  require 0 <= at <= bytes.size

  every mark in read_from(state, bytes, at).shown { mark is :empty(:menu) | :end }
}

// The byte at `at` is outside quotes, and no < or > outside quotes comes before it.
pub spec fn is_in_first_tag(bytes: [u8], at: Int) -> Bool {
  require 0 <= at <= bytes.size

  not has_odd_quotes(bytes, 0, at)
    and every i in 0..at { not is_angle(bytes[i]) or has_odd_quotes(bytes, 0, i) }
}

pub spec fn closes_itself(bytes: [u8]) -> Bool {
  any at in 1..bytes.size {
    bytes[at - 1] == '/'
      and bytes[at] == '>'
      and is_in_first_tag(bytes, at)
      and not is_in_bare_value(bytes, at - 1)
  }
}

pub spec fn is_in_bare_value(bytes: [u8], at: Int) -> Bool {
  decreases at

  before = bytes.get(at - 1) else return false
  if is_in_name(before) or before == '/' {
    is_in_bare_value(bytes, at - 1)
  } else {
    follows_equals(bytes, at)
  }
}

pub spec fn follows_equals(bytes: [u8], at: Int) -> Bool {
  decreases at

  before = bytes.get(at - 1) else return false
  before == '=' or (before <= ' ' and follows_equals(bytes, at - 1))
}

pub spec fn says_hidden(bytes: [u8]) -> Bool {
  any at in 1..bytes.size { is_hidden_at(bytes, at) }
}

pub spec fn is_hidden_at(bytes: [u8], at: Int) -> Bool {
  0 < at < bytes.size
    and not is_in_name(bytes[at - 1])
    and name_at(bytes, at) == "hidden"
    and is_in_first_tag(bytes, at)
    and not is_joined_to_equals(bytes, at)
}

// An = comes before `at`, with no space or quote between them.
pub spec fn is_joined_to_equals(bytes: [u8], at: Int) -> Bool {
  decreases at

  before = bytes.get(at - 1) else return false
  before == '=' or (before > ' ' and before != '"' and is_joined_to_equals(bytes, at - 1))
}

pub spec fn has_closing_tag(bytes: [u8], name: [u8]) -> Bool {
  any at in 1..bytes.size {
    bytes[at - 1] == '<' and bytes[at] == '/' and name_at(bytes, at + 1) == name
  }
}

pub spec fn has_ending(bytes: [u8], kind: Kind) -> Bool {
  any at in 0..=bytes.size { follows_ending(bytes, at, kind, kind.ending.size) }
}

// The first `size` bytes of the ending come just before `at`, in either case.
pub spec fn follows_ending(bytes: [u8], at: Int, kind: Kind, size: Int) -> Bool {
  0 <= size <= at <= bytes.size
    and size <= kind.ending.size
    and every i in 0..size { bytes[at - size + i].lower_ascii() == kind.ending[i] }
}
