// Follows the markup through an element's opening tag, and then through its inside.
part of proved

// The first tag, and the place of the < or > that ends it, or the size of the bytes if none does.
spec fn first_tag(rules: SiteRules, cover: Cover, bytes: [u8]) -> (OpenTag, Int) {
  require bytes.first() is some(byte) and byte.is_letter()
  claim is_first_tag(rules, State { place: :after_angle, cover }, bytes, 0, result.0, result.1)

  rest_of_tag(rules, step(rules, State { place: :after_angle, cover }, bytes[0]).state, bytes, 1)
}

spec fn rest_of_tag(rules: SiteRules, state: State, bytes: [u8], at: Int) -> (OpenTag, Int) {
  require 0 < at <= bytes.size, is_reading_first_tag(state, bytes, at)
  decreases bytes.size - at
  claim is_first_tag(rules, state, bytes, at, result.0, result.1)

  if at == bytes.size or (state.place is not :value(_) and is_angle(bytes[at])) {
    return (tag_in(state), at)
  }

  if ends_page(rules, state, bytes[at]) {
    proof markup.nothing_follows_the_end(rules, step(rules, state, bytes[at]).state, bytes, at + 1)
    return (tag_in(state), bytes.size)
  }

  proof keeps_reading_tag(rules, state, bytes, at)
  rest_of_tag(rules, step(rules, state, bytes[at]).state, bytes, at + 1)
}

spec fn is_first_tag(
  rules: SiteRules,
  state: State,
  bytes: [u8],
  at: Int,
  tag: OpenTag,
  end: Int,
) -> Bool {
  if not (0 <= at <= end <= bytes.size) { return false }
  shown = read_from(rules, state, bytes, at).shown
  if end == bytes.size {
    return shown == [:end]
      or (shown == [] and every i in 0..end { not is_angle(bytes[i]) or is_in_quotes(bytes, i) })
  }

  last = markup.tag_after(tag, bytes[end])
  shown == read_from(rules, State { place: :attributes(tag), cover: state.cover }, bytes, end).shown
    and is_angle(bytes[end])
    and is_in_first_tag(bytes, end)
    and tag.name == name_at(bytes, 0)
    and tag.name.size <= end
    and tag.after_name == bytes[tag.name.size..end]
    and not tag.is_closing
    and (last.latest is :slash) == closes_itself_at(bytes, end)
    and last.is_hidden == says_hidden(bytes)
}

spec fn ends_page(rules: SiteRules, state: State, byte: u8) -> Bool {
  step(rules, state, byte).state.place is :ended
}

spec fn tag_in(state: State) -> OpenTag {
  match state.place {
    :name(tag) | :attributes(tag) | :value(tag) => tag
    else => OpenTag { name: [], is_closing: true }
  }
}

spec fn context_of(state: State) -> Context {
  if state.place is :value(tag) { return :quoted_value(tag.quote) }
  match tag_in(state).latest {
    :other | :quoted_value | :slash => :no_value
    :equals => :before_value
    :bare_value | :bare_equals => :bare_value
  }
}

spec fn is_reading_first_tag(state: State, bytes: [u8], at: Int) -> Bool {
  require 0 < at <= bytes.size

  tag = tag_in(state)
  is_naming = state.place is :name(_)
  not tag.is_closing
    and name_at(bytes, 0) == (if is_naming { tag.name + name_at(bytes, at) } else { tag.name })
    and (not is_naming or not can_start_name(bytes, at))
    and (if is_naming { tag.name.size == at } else { tag.name.size <= at })
    and tag.after_name == bytes[tag.name.size..at]
    and context_of(state) == context_at(bytes, at)
    and (every i in 0..at { not is_angle(bytes[i]) or is_in_quotes(bytes, i) })
    and (not is_naming or tag.latest is :other)
    and (tag.latest is :slash) == (bytes[at - 1] == '/' and context_at(bytes, at) is :no_value)
    and (state.place is not :value(_) or (tag.latest is :quoted_value and tag.quote is '"' | '\''))
    and (tag.attribute == [] or (state.place is :attributes(_) and not can_start_name(bytes, at)))
    and tag.is_after_equals == (state.place is not :value(_) and is_joined_to_equals(bytes, at))
    and (state.place is not :attributes(_) or tag.attribute != [] or can_start_name(bytes, at))
    and (tag.is_hidden or is_reading_hidden(tag, bytes, at))
      == any i in 0..at { is_hidden_at(bytes, i) }
}

spec fn is_reading_hidden(tag: OpenTag, bytes: [u8], at: Int) -> Bool {
  require 0 <= at

  tag.attribute != [] and tag.attribute + name_at(bytes, at) == "hidden" and not tag.is_after_equals
}

proof fn keeps_reading_tag(rules: SiteRules, state: State, bytes: [u8], at: Int) {
  require 0 < at < bytes.size, is_reading_first_tag(state, bytes, at)
  require state.place is :value(_) or not is_angle(bytes[at]),
    not ends_page(rules, state, bytes[at])

  spec next = step(rules, state, bytes[at])

  claim next.shown == [] and next.state.cover == state.cover
  claim is_reading_first_tag(next.state, bytes, at + 1)
}

proof fn code_is_silent(
  rules: SiteRules,
  kind: Kind,
  matched: Int,
  cover: Cover,
  bytes: [u8],
  at: Int,
) {
  require follows_ending(bytes, at, kind, matched), not has_ending(bytes, kind)
  decreases bytes.size - at
  claim read_from(rules, State { place: :code(kind, matched), cover }, bytes, at).shown == []

  if at < bytes.size {
    now = raw_text.matched_after(kind, matched, bytes[at])
    code_is_silent(rules, kind, now, cover, bytes, at + 1)
  }
}

// No tag that's being read could close the cover.
spec fn is_covered(state: State, bytes: [u8], at: Int) -> Bool {
  require 0 < at <= bytes.size

  state.cover.depth > 0 and match state.place {
    :after_angle => bytes[at - 1] == '<'
    :name(tag) => not tag.is_closing or tag.name + name_at(bytes, at) != state.cover.name
    :attributes(tag) | :value(tag) => not tag.is_closing or tag.name != state.cover.name
    else => true
  }
}

proof fn cover_is_silent(rules: SiteRules, state: State, bytes: [u8], at: Int) {
  require 0 < at <= bytes.size, is_covered(state, bytes, at)
  require not has_closing_tag(bytes, state.cover.name)
  decreases bytes.size - at
  claim shows_nothing(rules, state, bytes, at)

  if at < bytes.size {
    next = step(rules, state, bytes[at])
    prove next.state.cover.name == state.cover.name and every mark in next.shown { mark is :end }
    cover_is_silent(rules, next.state, bytes, at + 1)
  }
}
