// Follows the markup through two pages that differ only in one value's quotes.
part of proved

spec fn differ_in_quotes(single: [u8], double: [u8], open: Int, close: Int) -> Bool {
  0 < open < close < single.size
    and single.size == double.size
    and single[open] == '\''
    and single[close] == '\''
    and double[open] == '"'
    and double[close] == '"'
    and (every i in open + 1..close { single[i] is not '"' | '\'' })
    and every i in 0..single.size { i == open or i == close or single[i] == double[i] }
}

// The markup and the definition of classes agree on where values start and end.
spec fn agrees_on_values(state: State) -> Bool {
  context_of(state) == match attributes.read(tag_in(state).after_name).place {
    :gap | :name(_) | :after_name(_) => Context.no_value
    :before_value(_) => Context.before_value
    :bare_value(..) => Context.bare_value
    :quoted_value(_, _, quote) => Context.quoted_value(quote)
  }
}

proof fn keeps_agreeing(rules: SiteRules, state: State, bytes: [u8], at: Int) {
  require 0 < at < bytes.size, is_reading_first_tag(state, bytes, at), agrees_on_values(state)
  require state.place is :value(_) or not is_angle(bytes[at]),
    not ends_page(rules, state, bytes[at])
  claim agrees_on_values(step(rules, state, bytes[at]).state)

  reads_one_more(tag_in(state).after_name, bytes[at])
}

proof fn reads_one_more(bytes: [u8], byte: u8) {
  claim attributes.read(bytes + [byte]) == attributes.step(attributes.read(bytes), byte)
}

proof fn alike_before_value(
  rules: SiteRules,
  state: State,
  single: [u8],
  double: [u8],
  open: Int,
  close: Int,
  at: Int,
) {
  require differ_in_quotes(single, double, open, close), 0 < at <= open
  require is_in_first_tag(single, open), context_at(single, open) is :before_value
  require is_reading_first_tag(state, single, at), agrees_on_values(state)
  decreases open - at
  claim read_from(rules, state, single, at).shown == read_from(rules, state, double, at).shown

  next = step(rules, state, single[at]).state
  if at == open {
    reads_one_more(tag_in(state).after_name, '\'')
    reads_one_more(tag_in(state).after_name, '"')
    other = step(rules, state, '"').state
    alike_in_value(
      rules,
      tag_in(next),
      tag_in(other),
      state.cover,
      single,
      double,
      open,
      close,
      at + 1,
    )
  } else if next.place is :ended {
    markup.nothing_follows_the_end(rules, next, single, at + 1)
    markup.nothing_follows_the_end(rules, next, double, at + 1)
  } else {
    keeps_reading_tag(rules, state, single, at)
    keeps_agreeing(rules, state, single, at)
    alike_before_value(rules, next, single, double, open, close, at + 1)
  }
}

// The tags differ only in how they were spelled.
spec fn are_twins(a: OpenTag, b: OpenTag) -> Bool {
  a == OpenTag { ..b, after_name: a.after_name, quote: a.quote }
}

spec fn are_in_twin_values(a: OpenTag, b: OpenTag) -> Bool {
  found = attributes.read(a.after_name)
  are_twins(a, b)
    and a.quote == '\''
    and b.quote == '"'
    and found.place is :quoted_value(is_class, word, '\'')
    and attributes.read(b.after_name)
      == attributes.State { ..found, place: :quoted_value(is_class, word, '"') }
}

proof fn alike_in_value(
  rules: SiteRules,
  a: OpenTag,
  b: OpenTag,
  cover: Cover,
  single: [u8],
  double: [u8],
  open: Int,
  close: Int,
  at: Int,
) {
  require differ_in_quotes(single, double, open, close), open < at <= close
  require are_in_twin_values(a, b)
  decreases close - at
  claim read_from(rules, State { place: :value(a), cover }, single, at).shown
    == read_from(rules, State { place: :value(b), cover }, double, at).shown

  reads_one_more(a.after_name, single[at])
  reads_one_more(b.after_name, double[at])
  next = step(rules, State { place: :value(a), cover }, single[at]).state
  other = step(rules, State { place: :value(b), cover }, double[at]).state
  if next.place is :value(_) {
    alike_in_value(rules, tag_in(next), tag_in(other), cover, single, double, open, close, at + 1)
  } else if next.place is :ended {
    markup.nothing_follows_the_end(rules, next, single, at + 1)
    markup.nothing_follows_the_end(rules, other, double, at + 1)
  } else {
    alike_after_value(rules, next, other, single, double, at + 1)
  }
}

spec fn are_alike(a: State, b: State) -> Bool {
  if a == b { return true }
  (tag, other) = (tag_in(a), tag_in(b))
  a.cover == b.cover
    and are_twins(tag, other)
    and attributes.read(tag.after_name) == attributes.read(other.after_name)
    and match a.place {
      :attributes(_) => b.place is :attributes(_)
      :value(_) => b.place is :value(_) and tag.quote == other.quote
      else => false
    }
}

proof fn stay_alike(rules: SiteRules, a: State, b: State, byte: u8) {
  require are_alike(a, b)
  claim step(rules, a, byte).shown == step(rules, b, byte).shown
  claim are_alike(step(rules, a, byte).state, step(rules, b, byte).state)

  reads_one_more(tag_in(a).after_name, byte)
  reads_one_more(tag_in(b).after_name, byte)
  prove attributes.roles_in(rules, tag_in(a).after_name)
    == attributes.roles_in(rules, tag_in(b).after_name)
}

proof fn alike_after_value(
  rules: SiteRules,
  a: State,
  b: State,
  single: [u8],
  double: [u8],
  at: Int,
) {
  require 0 <= at <= single.size, single.size == double.size, are_alike(a, b)
  require every i in at..single.size { single[i] == double[i] }
  decreases single.size - at
  claim read_from(rules, a, single, at).shown == read_from(rules, b, double, at).shown

  if at < single.size {
    byte = single[at]
    stay_alike(rules, a, b, byte)
    alike_after_value(
      rules,
      step(rules, a, byte).state,
      step(rules, b, byte).state,
      single,
      double,
      at + 1,
    )
  }
}
