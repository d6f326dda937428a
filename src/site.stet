// What a site's classes mean.

pub const max_classes = 64
pub const max_class_size = 64

// The list that a class was given in.
pub type Role = skip | headline | date | paragraph

// The roles that some classes have between them.
pub data Roles {
  skip: Bool = false,
  headline: Bool = false,
  date: Bool = false,
  paragraph: Bool = false,
}

pub fn Roles.add(edit self, role: Role) {
  match role {
    :skip => @skip = true
    :headline => @headline = true
    :date => @date = true
    :paragraph => @paragraph = true
  }
}

pub type RulesError =
  | too_many_classes
  | empty_class
  | too_long(Text)
  | bad_character(Text)
  | given_twice(Text)

pub RulesError is Shown {
  fn text(self) -> Text {
    match self {
      :too_many_classes => "there are more than {max_classes} classes"
      :empty_class => "a class is empty"
      :too_long(class) => "the class \"{class}\" is longer than {max_class_size} characters"
      :bad_character(class) => "the class \"{class}\" may only have ASCII letters, digits, - and _"
      :given_twice(class) => "the class \"{class}\" is given twice"
    }
  }
}

// The classes are shared, so giving them to a scanner copies none of them.
pub type SiteRules { classes: Frozen<Map<List<u8>, Role>>? = none, roles: Roles = Roles {} }

pub fn no_rules() -> SiteRules { SiteRules {} }

pub fn SiteRules.new(
  skip: [Text] = [],
  headline: [Text] = [],
  date: [Text] = [],
  paragraph: [Text] = [],
) -> SiteRules fails RulesError {
  var classes = Map<List<u8>, Role>()
  add_classes(edit classes, skip, :skip)
  add_classes(edit classes, headline, :headline)
  add_classes(edit classes, date, :date)
  add_classes(edit classes, paragraph, :paragraph)
  if classes.size > max_classes { fail :too_many_classes }
  if classes.is_empty() { return no_rules() }

  roles = Roles {
    skip: not skip.is_empty(),
    headline: not headline.is_empty(),
    date: not date.is_empty(),
    paragraph: not paragraph.is_empty(),
  }

  SiteRules { classes: Frozen.of(classes), roles }
}

fn add_classes(edit classes: Map<List<u8>, Role>, list: [Text], role: Role) fails RulesError {
  for class in list {
    if class.is_empty() { fail :empty_class }
    if not class.bytes.all(is_in_class) { fail :bad_character(class) }
    if class.size > max_class_size { fail :too_long(class) }
    if classes.has(class.bytes) { fail :given_twice(class) }
    classes[class.bytes] = role
  }
}

fn is_in_class(byte: u8) -> Bool { byte.is_letter() or byte.is_digit() or byte is '-' | '_' }

internal fn SiteRules.is_empty(self) -> Bool { @classes is none }

internal fn SiteRules.role_of(self, word: [u8]) -> Role? { (try @classes).value.get(word) }

// The roles whose lists have a class.
internal fn SiteRules.roles_in_use(self) -> Roles { @roles }
