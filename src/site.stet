// What a site's classes mean.

pub const max_classes = 64
pub const max_class_size = 64

// The list that a class was given in.
pub type Role = skip | headline | date | paragraph

// The roles that some classes have between them.
pub data Roles {
  skip: Bool = false,
  headline: Bool = false,
  date: Bool = false,
  paragraph: Bool = false,
}

pub fn Roles.add(edit self, role: Role) {
  match role {
    :skip => @skip = true
    :headline => @headline = true
    :date => @date = true
    :paragraph => @paragraph = true
  }
}

pub type RulesError =
  | too_many_classes
  | empty_class
  | too_long(Text)
  | bad_character(Text)
  | given_twice(Text)

pub RulesError is Shown {
  fn text(self) -> Text {
    match self {
      :too_many_classes => "there are more than {max_classes} classes"
      :empty_class => "a class is empty"
      :too_long(class) => "the class \"{class}\" is longer than {max_class_size} characters"
      :bad_character(class) => "the class \"{class}\" may only have ASCII letters, digits, - and _"
      :given_twice(class) => "the class \"{class}\" is given twice"
    }
  }
}

// The classes are shared, so giving them to a scanner copies none of them.
pub type SiteRules { classes: Frozen<Map<List<u8>, Role>>? = none, roles: Roles = Roles {} }
  claim if @classes is some(classes) {
    every class, _ in classes.value { 0 < class.size <= max_class_size }
  }

// Whether the word was given in this role's list.
internal spec fn SiteRules.lists(self, word: [u8], role: Role) -> Bool {
  @classes is some(classes) and classes.value.get(word) == role
}

internal spec fn SiteRules.roles_of(self, words: [List<u8>]) -> Roles {
  Roles {
    skip: words.any(word => @lists(word, :skip)),
    headline: words.any(word => @lists(word, :headline)),
    date: words.any(word => @lists(word, :date)),
    paragraph: words.any(word => @lists(word, :paragraph)),
  }
}

pub fn no_rules() -> SiteRules { SiteRules {} }

pub fn SiteRules.new(
  skip: [Text] = [],
  headline: [Text] = [],
  date: [Text] = [],
  paragraph: [Text] = [],
) -> SiteRules fails RulesError {
  claim if succeeds {
    every word: List<u8> {
      result.lists(word, :skip) == is_given(word, skip)
        and result.lists(word, :headline) == is_given(word, headline)
        and result.lists(word, :date) == is_given(word, date)
        and result.lists(word, :paragraph) == is_given(word, paragraph)
    }
  }

  var classes = Map<List<u8>, Role>()
  add_classes(edit classes, skip, :skip)
  add_classes(edit classes, headline, :headline)
  add_classes(edit classes, date, :date)
  add_classes(edit classes, paragraph, :paragraph)
  if classes.size > max_classes { fail :too_many_classes }
  if classes.is_empty() { return no_rules() }

  roles = Roles {
    skip: not skip.is_empty(),
    headline: not headline.is_empty(),
    date: not date.is_empty(),
    paragraph: not paragraph.is_empty(),
  }

  SiteRules { classes: Frozen.of(classes), roles }
}

fn add_classes(edit classes: Map<List<u8>, Role>, list: [Text], role: Role) fails RulesError {
  proved require every class, _ in classes { 0 < class.size <= max_class_size }
  claim every class, _ in classes { 0 < class.size <= max_class_size }
  claim if succeeds { is_added(old classes, classes, list, role) }

  for class in list {
    if class.is_empty() { fail :empty_class }
    if not class.bytes.all(is_in_class) { fail :bad_character(class) }
    if class.size > max_class_size { fail :too_long(class) }
    if classes.has(class.bytes) { fail :given_twice(class) }
    classes[class.bytes] = role
  }
}

spec fn is_given(word: [u8], list: [Text]) -> Bool { list.any(class => class.bytes == word) }

spec fn is_added(
  before: Map<List<u8>, Role>,
  after: Map<List<u8>, Role>,
  list: [Text],
  role: Role,
) -> Bool {
  every word: List<u8> {
    if is_given(word, list) {
      not before.has(word) and after.get(word) == role
    } else {
      after.get(word) == before.get(word)
    }
  }
}

fn is_in_class(byte: u8) -> Bool { byte.is_letter() or byte.is_digit() or byte is '-' | '_' }

internal fn SiteRules.is_empty(self) -> Bool { @classes is none }

internal fn SiteRules.role_of(self, word: [u8]) -> Role? { (try @classes).value.get(word) }

// The roles whose lists have a class.
internal fn SiteRules.roles_in_use(self) -> Roles { @roles }
