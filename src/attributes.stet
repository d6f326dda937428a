// Which classes a tag's attributes give it, defined a byte at a time. This is only for claims, and
// is never built.
import ./site { Roles, SiteRules }

// The Bool says whether the attribute is named class. A value holds its latest word, and any quote
// that opened it.
pub spec type Place =
  | gap
  | name(List<u8>)
  | after_name(Bool)
  | before_value(Bool)
  | bare_value(Bool, List<u8>)
  | quoted_value(Bool, List<u8>, u8)

pub spec data State { place: Place = :gap, classes: List<List<u8>> = [] }

// The bytes are those between a tag's name and its end.
pub spec fn roles_in(rules: SiteRules, bytes: [u8]) -> Roles {
  opaque

  rules.roles_of(step(read(bytes), ' ').classes)
}

pub spec fn read(bytes: [u8]) -> State {
  last = bytes.last() else return State {}
  step(read(bytes[..bytes.size - 1]), last)
}

pub spec fn step(state: State, byte: u8) -> State {
  State { place: place_after(state.place, byte), classes: state.classes + ended(state.place, byte) }
}

spec fn place_after(place: Place, byte: u8) -> Place {
  match place {
    :gap => if byte <= ' ' { :gap } else { outside_value(byte, [], false) }
    :name(name) => outside_value(byte, name, is_class(name))
    :after_name(is_named_class) => outside_value(byte, [], is_named_class)
    :before_value(is_named_class) => match byte {
      0..=' ' => place
      '"' | '\'' => :quoted_value(is_named_class, [], byte)
      else => :bare_value(is_named_class, [byte])
    }
    :bare_value(is_named_class, word) => match byte {
      0..=' ' => :gap
      '"' => :quoted_value(false, [], byte)
      else => :bare_value(is_named_class, word + [byte])
    }
    :quoted_value(_, _, quote) if byte == quote => :gap
    :quoted_value(is_named_class, word, quote) => match byte {
      0..=' ' => :quoted_value(is_named_class, [], quote)
      else => :quoted_value(is_named_class, word + [byte], quote)
    }
  }
}

spec fn outside_value(byte: u8, name: [u8], is_after_class: Bool) -> Place {
  match byte {
    0..=' ' => :after_name(is_after_class)
    '=' => :before_value(is_after_class)
    '"' => :quoted_value(false, [], byte)
    '/' => :gap
    else => :name(name + [byte])
  }
}

spec fn is_class(name: [u8]) -> Bool {
  name.size == 5 and every at in 0..5 { name[at].lower_ascii() == "class"[at] }
}

// The class that this byte ends, if any.
spec fn ended(place: Place, byte: u8) -> List<List<u8>> {
  match place {
    :bare_value(true, word) if byte <= ' ' => [word]
    :quoted_value(true, word, quote) if word != [] and (byte <= ' ' or byte == quote) => [word]
    else => []
  }
}
