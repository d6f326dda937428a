// Why the markup shows nothing, and keeps its depth, over a stretch that the masks let through.
part of skim

spec fn is_other_name(name: [u8], is_closing: Bool, own: [u8]) -> Bool {
  name != own and (is_closing or (name != "script" and name != "style"))
}

// A < at `at` would start no comment, and no tag that matters.
spec fn starts_nothing(chunk: [u8], at: Int, own: [u8]) -> Bool {
  require 0 <= at

  at + 1 < chunk.size
    and chunk[at + 1] != '!'
    and is_other_name(name_at(chunk, at + 1), false, own)
    and (chunk[at + 1] != '/' or is_other_name(name_at(chunk, at + 2), true, own))
}

// Whether an odd number of double quotes stands from `from` up to `at`.
spec fn has_odd_quotes(chunk: [u8], from: Int, at: Int) -> Bool {
  require 0 <= from, at <= chunk.size
  decreases at - from

  at > from and has_odd_quotes(chunk, from, at - 1) != (chunk[at - 1] == '"')
}

// The latest ' after `from`, up to and including `at`, follows an = or a space.
spec fn may_be_single_quoted(chunk: [u8], from: Int, at: Int) -> Bool {
  require 0 <= from, at <= chunk.size
  decreases at - from

  if at <= from { return false }
  if chunk.get(at) == '\'' { return chunk[at - 1] is '=' | 0..=' ' }
  may_be_single_quoted(chunk, from, at - 1)
}

proof fn stays_unquoted(chunk: [u8], from: Int, at: Int, to: Int) {
  require 0 <= from <= at <= to < chunk.size, not may_be_single_quoted(chunk, from, at)
  require every i in at..to { chunk[i + 1] != '\'' }
  decreases to - at
  claim every i in at..=to { not may_be_single_quoted(chunk, from, i) }

  if at < to { stays_unquoted(chunk, from, at, to - 1) }
}

spec fn is_passable(chunk: [u8], from: Int, at: Int, own: [u8]) -> Bool {
  require 0 <= from <= at < chunk.size

  if chunk[at] == '"' { return not may_be_single_quoted(chunk, from, at) }
  not markup.is_angle(chunk[at]) or (can_land(chunk, from, at) and starts_nothing(chunk, at, own))
}

spec fn can_land(chunk: [u8], from: Int, at: Int) -> Bool {
  0 <= from <= at < chunk.size
    and markup.is_angle(chunk[at])
    and not has_odd_quotes(chunk, from, at)
    and not may_be_single_quoted(chunk, from, at)
}

// Where the markup can be while it reads such a stretch.
spec fn is_idle(state: State, chunk: [u8], from: Int, at: Int) -> Bool {
  require 0 <= from <= at <= chunk.size

  own = state.cover.name
  is_odd = has_odd_quotes(chunk, from, at)
  match state.place {
    :text => true
    :after_angle => not is_odd and at > 0 and starts_nothing(chunk, at - 1, own)
    :name(tag) => not is_odd
      and tag.latest is :other
      and not tag.has_angle_in_value
      and is_other_name(tag.name + name_at(chunk, at), tag.is_closing, own)
    :attributes(tag) => not is_odd
      and (tag.latest is not :equals or (at > from and chunk[at - 1] is '=' | 0..=' '))
      and not tag.has_angle_in_value
      and is_other_name(tag.name, tag.is_closing, own)
    :value(tag) => is_odd == (tag.quote == '"')
      and (is_odd or (tag.quote == '\'' and may_be_single_quoted(chunk, from, at - 1)))
      and tag.latest is :quoted_value
      and not tag.has_angle_in_value
      and is_other_name(tag.name, tag.is_closing, own)
    else => false
  }
}

proof fn stays_idle(rules: SiteRules, state: State, chunk: [u8], from: Int, at: Int) {
  require 0 <= from <= at < chunk.size, state.cover.depth > 0
  require is_idle(state, chunk, from, at), is_passable(chunk, from, at, state.cover.name)

  spec next = markup.step(rules, state, chunk[at])

  claim next.shown == [] and next.state.cover == state.cover
  claim is_idle(next.state, chunk, from, at + 1)
}

proof fn passes_unchanged(
  rules: SiteRules,
  state: State,
  chunk: [u8],
  from: Int,
  at: Int,
  to: Int,
) {
  require can_land(chunk, from, to), from <= at <= to, state.cover.depth > 0
  require is_idle(state, chunk, from, at)
  require every i in from..to { is_passable(chunk, from, i, state.cover.name) }
  decreases to - at
  claim read_from(rules, state, chunk, at)
    == read_from(rules, State { cover: state.cover }, chunk, to)

  if at < to {
    stays_idle(rules, state, chunk, from, at)
    passes_unchanged(rules, markup.step(rules, state, chunk[at]).state, chunk, from, at + 1, to)
  }
}
