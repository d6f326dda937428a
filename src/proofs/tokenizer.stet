// What the markup makes of each kind of run that the tokenizer takes in one step.
part of tokenizer

spec fn lowered(bytes: [u8]) -> List<u8> { bytes.map(byte => byte.lower_ascii()) }

spec fn has_apostrophe(chunk: [u8], at: Int, to: Int) -> Bool {
  require 0 <= at, to <= chunk.size

  any i in at..to { chunk[i] == '\'' }
}

// What's read from the end of this tag on.
spec fn after_tag(rules: SiteRules, tag: OpenTag, cover: Cover, chunk: [u8], at: Int) -> Reading {
  require 0 <= at <= chunk.size

  ended = markup.end_tag(rules, tag, cover)
  preceded(ended.shown, read_from(rules, ended.state, chunk, at))
}

proof fn reads_text(rules: SiteRules, cover: Cover, chunk: [u8], at: Int, to: Int) {
  require 0 <= at <= to <= chunk.size, every i in at..to { chunk[i] != '<' }
  decreases to - at

  spec shown = if cover.depth > 0 { [] } else { chunk[at..to].map(byte => Mark.byte(byte)) }

  claim read_from(rules, State { cover }, chunk, at)
    == preceded(shown, read_from(rules, State { cover }, chunk, to))

  if at < to { reads_text(rules, cover, chunk, at + 1, to) }
}

proof fn reads_name(rules: SiteRules, tag: OpenTag, cover: Cover, chunk: [u8], at: Int, to: Int) {
  require 0 <= at <= to <= chunk.size, every i in at..to { markup.is_in_name(chunk[i]) }
  decreases to - at

  spec named = OpenTag {
    ..tag,
    name: tag.name + lowered(chunk[at..to]),
    looks_misquoted: tag.looks_misquoted or has_apostrophe(chunk, at, to),
  }

  claim read_from(rules, State { place: :name(tag), cover }, chunk, at)
    == read_from(rules, State { place: :name(named), cover }, chunk, to)

  if at < to {
    reads_name(rules, tag, cover, chunk, at, to - 1)
    prove named.name == tag.name + lowered(chunk[at..to - 1]) + [chunk[to - 1].lower_ascii()]
  }
}

proof fn reads_attribute(
  rules: SiteRules,
  tag: OpenTag,
  cover: Cover,
  chunk: [u8],
  at: Int,
  to: Int,
) {
  require 0 <= at < to <= chunk.size, every i in at..to { markup.is_in_name(chunk[i]) }
  require not (chunk[at] == '\'' and tag.latest is :equals)
  decreases to - at

  spec started = markup.tag_after(tag, chunk[at])
  spec named = OpenTag {
    ..started,
    after_name: tag.after_name + chunk[at..to],
    attribute: tag.attribute + lowered(chunk[at..to]),
    looks_misquoted: started.looks_misquoted
      or (started.latest is :other and has_apostrophe(chunk, at, to)),
  }

  claim read_from(rules, State { place: :attributes(tag), cover }, chunk, at)
    == read_from(rules, State { place: :attributes(named), cover }, chunk, to)

  prove named.attribute
    == tag.attribute + lowered(chunk[at..to - 1]) + [chunk[to - 1].lower_ascii()]
  prove named.after_name == tag.after_name + chunk[at..to - 1] + [chunk[to - 1]]
  if at + 1 < to { reads_attribute(rules, tag, cover, chunk, at, to - 1) }
}

proof fn reads_value(rules: SiteRules, tag: OpenTag, cover: Cover, chunk: [u8], at: Int, to: Int) {
  require 0 <= at <= to <= chunk.size,
    every i in at..to { chunk[i] != tag.quote and not markup.is_angle(chunk[i]) }
  decreases to - at

  spec longer = OpenTag { ..tag, after_name: tag.after_name + chunk[at..to] }

  claim read_from(rules, State { place: :value(tag), cover }, chunk, at)
    == read_from(rules, State { place: :value(longer), cover }, chunk, to)

  if at < to { reads_value(rules, tag, cover, chunk, at, to - 1) }
}

proof fn reads_code(
  rules: SiteRules,
  kind: raw_text.Kind,
  matched: Int,
  cover: Cover,
  chunk: [u8],
  at: Int,
) {
  require 0 <= at <= chunk.size, 0 <= matched < kind.ending.size
  decreases chunk.size - at

  spec skipped = raw_text.plain_skip(kind, matched, chunk, at)
  spec place = if skipped.1 == kind.ending.size { Place.text } else { Place.code(kind, skipped.1) }

  claim read_from(rules, State { place: :code(kind, matched), cover }, chunk, at)
    == read_from(rules, State { place, cover }, chunk, skipped.0)

  if at < chunk.size {
    now = raw_text.matched_after(kind, matched, chunk[at])
    if now < kind.ending.size { reads_code(rules, kind, now, cover, chunk, at + 1) }
  }
}
