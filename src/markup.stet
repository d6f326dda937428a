// What a page shows under a site's rules, defined a byte at a time. This is only for claims, and is
// never built.
import ./attributes
import ./names { Tag, tag_named }
import ./raw_text { Kind }
import ./site { Roles, SiteRules }

// One thing that's shown. After :end, nothing else is.
pub spec type Mark = byte(u8) | open(Tag, Roles) | close(Tag) | empty(Tag) | end

// What a tag's latest byte was part of. A value is bare if it has no quotes. :equals is an
// attribute's own = and any spaces after it, while :bare_equals is an = in a bare value.
pub spec type Latest = other | equals | bare_value | bare_equals | quoted_value | slash

pub spec data OpenTag {
  name: List<u8>,
  is_closing: Bool,
  after_name: List<u8> = [],  // every byte since, but for the one that ends the tag
  attribute: List<u8> = [],
  is_hidden: Bool = false,
  latest: Latest = :other,
  quote: u8 = '"',                // the one that opened the latest value in quotes
  is_after_equals: Bool = false,  // with no space or value in quotes since
  has_angle_in_value: Bool = false,
  looks_misquoted: Bool = false,
}

// In a script, a style or a comment, the number says how much of its ending has been seen.
pub spec type Place =
  | text
  | after_angle
  | name(OpenTag)
  | attributes(OpenTag)
  | value(OpenTag)
  | code(Kind, Int)
  | ended

// The outermost menu, hidden or skipped element, and how many of its name are open. That's 0
// outside one.
pub spec data Cover { name: List<u8> = [], depth: Int = 0 }

pub spec data State { place: Place = :text, cover: Cover = Cover {} }

// What some bytes show, and where they leave off.
pub spec data Reading { shown: List<Mark>, state: State }

pub spec fn read(rules: SiteRules, page: [u8]) -> Reading { read_from(rules, State {}, page, 0) }

// Reads the bytes from `at` on.
pub spec fn read_from(rules: SiteRules, state: State, bytes: [u8], at: Int) -> Reading {
  require 0 <= at <= bytes.size
  decreases bytes.size - at

  if at == bytes.size { return Reading { shown: [], state } }
  first = step(rules, state, bytes[at])
  preceded(first.shown, read_from(rules, first.state, bytes, at + 1))
}

pub spec fn preceded(marks: [Mark], rest: Reading) -> Reading {
  Reading { shown: marks + rest.shown, state: rest.state }
}

pub spec fn step(rules: SiteRules, state: State, byte: u8) -> Reading {
  cover = state.cover
  match state.place {
    :text => step_in_text(cover, byte)
    :after_angle => step_after_angle(cover, byte)
    :name(tag) => if is_in_name(byte) {
      silently(
        :name(OpenTag {
          ..tag,
          name: tag.name + [byte.lower_ascii()],
          looks_misquoted: tag.looks_misquoted or byte == '\'',
        }),
        cover,
      )
    } else {
      step_in_attributes(rules, tag, cover, byte)
    }
    :attributes(tag) => step_in_attributes(rules, tag, cover, byte)
    :value(tag) => if byte == tag.quote {
      silently(:attributes(OpenTag { ..tag, after_name: tag.after_name + [byte] }), cover)
    } else if is_angle(byte) and tag.looks_misquoted {
      showing([:end], :ended, cover)
    } else {
      silently(
        :value(OpenTag {
          ..tag,
          after_name: tag.after_name + [byte],
          has_angle_in_value: tag.has_angle_in_value or is_angle(byte),
        }),
        cover,
      )
    }
    :code(kind, matched) => {
      now = raw_text.matched_after(kind, matched, byte)
      silently(if now == kind.ending.size { :text } else { :code(kind, now) }, cover)
    }
    :ended => silently(:ended, cover)
  }
}

pub spec fn is_angle(byte: u8) -> Bool { byte is '<' | '>' }
pub spec fn is_in_name(byte: u8) -> Bool { byte > ' ' and byte is not '/' | '=' | '"' | '<' | '>' }

spec fn silently(place: Place, cover: Cover) -> Reading { showing([], place, cover) }

spec fn showing(shown: [Mark], place: Place, cover: Cover) -> Reading {
  Reading { shown, state: State { place, cover } }
}

spec fn step_in_text(cover: Cover, byte: u8) -> Reading {
  if byte == '<' { return silently(:after_angle, cover) }
  if cover.depth > 0 { silently(:text, cover) } else { showing([:byte(byte)], :text, cover) }
}

spec fn step_after_angle(cover: Cover, byte: u8) -> Reading {
  if byte.is_letter() {
    return silently(:name(OpenTag { name: [byte.lower_ascii()], is_closing: false }), cover)
  }

  if byte == '/' {
    return silently(:name(OpenTag { name: [], is_closing: true }), cover)
  }

  if byte == '!' { return silently(:code(:comment, 0), cover) }
  if cover.depth > 0 { return step_in_text(cover, byte) }
  preceded([:byte('<')], step_in_text(cover, byte))
}

spec fn step_in_attributes(rules: SiteRules, tag: OpenTag, cover: Cover, byte: u8) -> Reading {
  next = tag_after(tag, byte)
  if opens_value(tag, byte) {
    return silently(:value(OpenTag { ..next, quote: byte }), cover)
  }

  if not is_angle(byte) { return silently(:attributes(next), cover) }
  ended = end_tag(rules, next, cover)
  if byte == '>' { return ended }

  // A < also belongs to what follows the tag.
  place: Place = match ended.state.place {
    :text => :after_angle
    :code(kind, _) => :code(kind, 1)
    else => :ended
  }

  showing(ended.shown, place, ended.state.cover)
}

// Any other ' is part of a name or a bare value.
spec fn opens_value(tag: OpenTag, byte: u8) -> Bool {
  byte == '"' or (byte == '\'' and tag.latest is :equals)
}

// The tag after one more byte that's outside quotes.
pub spec fn tag_after(tag: OpenTag, byte: u8) -> OpenTag {
  is_in_value = tag.latest is :equals | :bare_value | :bare_equals
  if is_in_name(byte) and not opens_value(tag, byte) {
    return OpenTag {
      ..tag,
      after_name: tag.after_name + [byte],
      attribute: tag.attribute + [byte.lower_ascii()],
      latest: if is_in_value { :bare_value } else { :other },
      looks_misquoted: tag.looks_misquoted
        or tag.latest is :quoted_value | :slash
        or (byte == '\'' and not is_in_value),
    }
  }

  OpenTag {
    ..tag,
    after_name: if is_angle(byte) { tag.after_name } else { tag.after_name + [byte] },
    attribute: [],
    is_hidden: tag.is_hidden or (tag.attribute == "hidden" and not tag.is_after_equals),
    is_after_equals: byte == '='
      or (tag.is_after_equals and byte > ' ' and not opens_value(tag, byte)),
    latest: match byte {
      '>' => tag.latest
      '<' => :other
      '"' | '\'' => :quoted_value
      '=' => if is_in_value { :bare_equals } else { :equals }
      '/' => if is_in_value { :bare_value } else { :slash }
      else => if tag.latest is :equals { :equals } else { :other }
    },
    looks_misquoted: tag.looks_misquoted
      or byte == '<'
      or (byte == '"' and tag.latest is not :equals | :bare_equals),
  }
}

pub spec fn end_tag(rules: SiteRules, tag: OpenTag, cover: Cover) -> Reading {
  if tag.has_angle_in_value and tag.looks_misquoted { return showing([:end], :ended, cover) }
  known = tag_named(tag.name)
  has_inside = not tag.is_closing and tag.latest is not :slash and known is not :br
  if known is :script | :style and not tag.is_closing {
    kind: Kind = if known is :script { :script } else { :style }
    return silently(if has_inside { :code(kind, 0) } else { :text }, cover)
  }

  if cover.depth > 0 {
    change = if tag.name == cover.name { Int(has_inside) - Int(tag.is_closing) } else { 0 }
    return silently(:text, Cover { ..cover, depth: cover.depth + change })
  }

  if tag.is_closing { return showing([:close(known)], :text, cover) }
  roles = attributes.roles_in(rules, tag.after_name)
  is_hidden = tag.is_hidden or roles.skip
  is_covering = has_inside and (is_hidden or known is :menu)
  if is_covering and tag.name.size > 32 { return showing([:end], :ended, cover) }
  inside = if is_covering { Cover { name: tag.name, depth: 1 } } else { cover }
  if is_hidden { return silently(:text, inside) }
  showing(
    [if has_inside and not is_covering { :open(known, roles) } else { :empty(known) }],
    :text,
    inside,
  )
}

// The name that starts at `at`, in lower case.
pub spec fn name_at(chunk: [u8], at: Int) -> List<u8> {
  require 0 <= at
  decreases chunk.size - at
  claim result.size <= max(chunk.size - at, 0)
  claim if result.size > 0 { result[0] | 0x20 == chunk[at] | 0x20 }
  claim if result.size > 1 { result[1] | 0x20 == chunk[at + 1] | 0x20 }

  if at >= chunk.size or not is_in_name(chunk[at]) { return [] }
  [chunk[at].lower_ascii()] + name_at(chunk, at + 1)
}

// It makes no difference where a page is cut in two.
pub proof fn reads_in_parts(rules: SiteRules, state: State, start: [u8], rest: [u8], at: Int) {
  require 0 <= at <= start.size
  decreases start.size - at

  spec first = read_from(rules, state, start, at)

  claim read_from(rules, state, start + rest, at)
    == preceded(first.shown, read_from(rules, first.state, rest, 0))

  if at < start.size {
    reads_in_parts(rules, step(rules, state, start[at]).state, start, rest, at + 1)
  } else {
    never_looks_back(rules, state, start, rest, 0)
  }
}

proof fn never_looks_back(rules: SiteRules, state: State, start: [u8], rest: [u8], at: Int) {
  require 0 <= at <= rest.size
  decreases rest.size - at
  claim read_from(rules, state, start + rest, start.size + at) == read_from(rules, state, rest, at)

  if at < rest.size {
    never_looks_back(rules, step(rules, state, rest[at]).state, start, rest, at + 1)
  }
}

pub proof fn nothing_follows_the_end(rules: SiteRules, state: State, chunk: [u8], at: Int) {
  require state.place is :ended, 0 <= at <= chunk.size
  decreases chunk.size - at
  claim read_from(rules, state, chunk, at) == Reading { shown: [], state }

  if at < chunk.size { nothing_follows_the_end(rules, state, chunk, at + 1) }
}
