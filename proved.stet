// The harm that src/markup.stet mustn't allow: showing what's in a script, a menu, or a hidden
// or skipped block, or hiding what's in any other element. The laws hold for any site's rules.
//
// Each law starts just after a < that begins a tag. It holds for any bytes from there on, so for
// broken tags too, and describes them without reference to the markup's steps.
part src/proofs/leaks, src/proofs/quotes

import ./src/attributes
import ./src/markup { Cover, OpenTag, State, is_angle, is_in_name, name_at, read_from, step }
import ./src/names { tag_named }
import ./src/raw_text { Kind }
import ./src/site { Roles, SiteRules }

// This holds inside a menu or a hidden block too.
pub proof fn code_shows_nothing(rules: SiteRules, kind: Kind, cover: Cover, bytes: [u8]) {
  require match kind {
    :comment => bytes.first() == '!'
    :script => name_at(bytes, 0) == "script" and not closes_itself(bytes)
    :style => name_at(bytes, 0) == "style" and not closes_itself(bytes)
  }

  require not has_ending(bytes, kind)
  claim shows_nothing(rules, State { place: :after_angle, cover }, bytes, 0)

  if kind is :comment {
    code_is_silent(rules, kind, 0, cover, bytes, 1)
  } else {
    (_, end) = first_tag(rules, cover, bytes)
    markup.nothing_follows_the_end(
      rules,
      State { place: :ended, cover },
      bytes,
      min(end + 1, bytes.size),
    )
    code_is_silent(rules, kind, Int(bytes.get(end) == '<'), cover, bytes, min(end + 1, bytes.size))
  }
}

// A skipped block counts as a hidden one. A br has no inside, and the law above covers a script
// or a style.
pub proof fn menu_or_hidden_block_shows_nothing(rules: SiteRules, cover: Cover, bytes: [u8]) {
  require cover.depth == 0, bytes.first() is some(byte) and byte.is_letter()
  require name_at(bytes, 0) == "menu"
    or ((says_hidden(bytes) or is_skipped(rules, bytes))
      and tag_named(name_at(bytes, 0)) is not :br | :script | :style)
  require not closes_itself(bytes), not has_closing_tag(bytes, name_at(bytes, 0))
  claim shows_nothing(rules, State { place: :after_angle, cover }, bytes, 0)

  (tag, end) = first_tag(rules, cover, bytes)
  markup.nothing_follows_the_end(
    rules,
    State { place: :ended, cover },
    bytes,
    min(end + 1, bytes.size),
  )
  if end < bytes.size {
    inside = Cover { name: tag.name, depth: 1 }
    cover_is_silent(
      rules,
      State { place: if bytes[end] == '<' { :after_angle } else { :text }, cover: inside },
      bytes,
      end + 1,
    )
  }
}

// The tag ends at `end`. Unless it gives the page up, the rest shows what it would on its own.
pub proof fn other_tag_hides_nothing(rules: SiteRules, bytes: [u8], end: Int) {
  require bytes.first() is some(byte) and byte.is_letter()
  require 0 < end < bytes.size, bytes[end] == '>', is_in_first_tag(bytes, end)
  require tag_named(name_at(bytes, 0)) is not :menu | :script | :style, not says_hidden(bytes)
  require not roles_of_tag(rules, bytes, end).skip

  spec shown = read_from(rules, State { place: :after_angle }, bytes, 0).shown
  spec tag = tag_named(name_at(bytes, 0))
  spec rest = read_from(rules, State {}, bytes, end + 1).shown

  claim shown == [:end]
    or shown == [:open(tag, roles_of_tag(rules, bytes, end))] + rest
    or shown == [:empty(tag)] + rest

  (_, found_end) = first_tag(rules, Cover {}, bytes)
  markup.nothing_follows_the_end(
    rules,
    State { place: :ended },
    bytes,
    min(found_end + 1, bytes.size),
  )
}

// This holds whatever the element's name and attributes are, so for a script or a hidden one too.
pub proof fn empty_element_hides_nothing(rules: SiteRules, bytes: [u8], end: Int) {
  require bytes.first() is some(byte) and byte.is_letter()
  require closes_itself_at(bytes, end)

  spec shown = read_from(rules, State { place: :after_angle }, bytes, 0).shown
  spec rest = read_from(rules, State {}, bytes, end + 1).shown

  claim shown == [:end] or shown == rest or shown == [:empty(tag_named(name_at(bytes, 0)))] + rest

  (_, found_end) = first_tag(rules, Cover {}, bytes)
  markup.nothing_follows_the_end(
    rules,
    State { place: :ended },
    bytes,
    min(found_end + 1, bytes.size),
  )
}

// A value that holds no quote means the same in single quotes as in double, to the end of the page.
// Its quotes are at `open` and `close`.
pub proof fn quotes_are_alike(rules: SiteRules, cover: Cover, bytes: [u8], open: Int, close: Int) {
  require bytes.first() is some(byte) and byte.is_letter()
  require 0 < open < close < bytes.size
  require is_in_first_tag(bytes, open), context_at(bytes, open) is :before_value
  require bytes[open] == '\'', bytes[close] == '\''
  require every at in open + 1..close { bytes[at] is not '"' | '\'' }

  spec start = State { place: :after_angle, cover }
  spec doubled = bytes.with_item_at(open, '"').with_item_at(close, '"')

  claim read_from(rules, start, bytes, 0).shown == read_from(rules, start, doubled, 0).shown

  alike_before_value(rules, step(rules, start, bytes[0]).state, bytes, doubled, open, close, 1)
}

// A tag with a skip class ends just as it would with `hidden`, under these rules or any others.
pub proof fn skipping_is_hiding(rules: SiteRules, others: SiteRules, tag: OpenTag, cover: Cover) {
  require attributes.roles_in(rules, tag.after_name).skip
  claim markup.end_tag(rules, tag, cover)
    == markup.end_tag(others, OpenTag { ..tag, is_hidden: true }, cover)
}

// There's no text and no tag, but for the gap that a menu leaves, or the end of the page.
pub spec fn shows_nothing(rules: SiteRules, state: State, bytes: [u8], at: Int) -> Bool {
  require 0 <= at <= bytes.size

  every mark in read_from(rules, state, bytes, at).shown { mark is :empty(:menu) | :end }
}

// Where a byte stands among a tag's attributes. A value is bare if it has no quotes.
pub spec type Context = no_value | before_value | bare_value | quoted_value(u8)

// Only an attribute's own = waits for a value. One that's inside a value is an ordinary byte.
pub spec fn context_at(bytes: [u8], at: Int) -> Context {
  decreases at

  before = bytes.get(at - 1) else return :no_value
  context = context_at(bytes, at - 1)
  if context is :quoted_value(quote) {
    return if before == quote { :no_value } else { context }
  }

  if before == '"' or (before == '\'' and context is :before_value) { return :quoted_value(before) }
  if before <= ' ' {
    return if context is :before_value { context } else { :no_value }
  }

  if context is not :no_value { return :bare_value }
  if before == '=' { :before_value } else { :no_value }
}

pub spec fn is_in_quotes(bytes: [u8], at: Int) -> Bool { context_at(bytes, at) is :quoted_value(_) }

// The byte at `at` is outside quotes, and no < or > outside quotes comes before it.
pub spec fn is_in_first_tag(bytes: [u8], at: Int) -> Bool {
  require 0 <= at <= bytes.size

  not is_in_quotes(bytes, at)
    and every i in 0..at { not is_angle(bytes[i]) or is_in_quotes(bytes, i) }
}

pub spec fn closes_itself(bytes: [u8]) -> Bool {
  any end in 1..bytes.size { closes_itself_at(bytes, end) }
}

pub spec fn closes_itself_at(bytes: [u8], end: Int) -> Bool {
  0 < end < bytes.size
    and bytes[end - 1] == '/'
    and bytes[end] == '>'
    and is_in_first_tag(bytes, end)
    and context_at(bytes, end) is :no_value
}

pub spec fn says_hidden(bytes: [u8]) -> Bool {
  any at in 1..bytes.size { is_hidden_at(bytes, at) }
}

pub spec fn is_skipped(rules: SiteRules, bytes: [u8]) -> Bool {
  any end in 0..bytes.size {
    is_angle(bytes[end]) and is_in_first_tag(bytes, end) and roles_of_tag(rules, bytes, end).skip
  }
}

// The roles of the classes in the first tag, if that ends at `end`.
pub spec fn roles_of_tag(rules: SiteRules, bytes: [u8], end: Int) -> Roles {
  require 0 <= end <= bytes.size

  attributes.roles_in(rules, bytes[min(name_at(bytes, 0).size, end)..end])
}

pub spec fn is_hidden_at(bytes: [u8], at: Int) -> Bool {
  0 < at < bytes.size
    and can_start_name(bytes, at)
    and name_at(bytes, at) == "hidden"
    and is_in_first_tag(bytes, at)
    and not is_joined_to_equals(bytes, at)
}

// The byte before `at` is no part of a name, or is a closing quote.
pub spec fn can_start_name(bytes: [u8], at: Int) -> Bool {
  require 0 < at <= bytes.size

  not is_in_name(bytes[at - 1]) or is_in_quotes(bytes, at - 1)
}

// An = comes before `at`, with no space or value in quotes between them.
pub spec fn is_joined_to_equals(bytes: [u8], at: Int) -> Bool {
  decreases at

  before = bytes.get(at - 1) else return false
  if is_in_quotes(bytes, at - 1) { return false }
  before == '=' or (before > ' ' and is_joined_to_equals(bytes, at - 1))
}

pub spec fn has_closing_tag(bytes: [u8], name: [u8]) -> Bool {
  any at in 1..bytes.size {
    bytes[at - 1] == '<' and bytes[at] == '/' and name_at(bytes, at + 1) == name
  }
}

pub spec fn has_ending(bytes: [u8], kind: Kind) -> Bool {
  any at in 0..=bytes.size { follows_ending(bytes, at, kind, kind.ending.size) }
}

// The first `size` bytes of the ending come just before `at`, in either case.
pub spec fn follows_ending(bytes: [u8], at: Int, kind: Kind, size: Int) -> Bool {
  0 <= size <= at <= bytes.size
    and size <= kind.ending.size
    and every i in 0..size { bytes[at - size + i].lower_ascii() == kind.ending[i] }
}
