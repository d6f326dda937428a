// How good a candidate is. The scores have a ceiling, which is what lets a scan stop early.

// Where on the page a field was found. Any candidate beats all those of a lower rank.
pub table Source | rank: Rank {
  aside          | 0
  body           | 1
  title          | 2
  story          | 3
  site           | 4
  metadata       | 5
}

type Rank = Int where 0 <= it <= 5

pub const full_marks = 100

pub type Marks = Int where 1 <= it <= full_marks
pub data Rating { source: Source, marks: Marks = full_marks }

pub fn Rating.score(self) -> Int { @source.rank * full_marks + @marks }

// Length stops counting at these sizes, so the opening paragraph wins and not the longest one.
const full_headline_size = 16
const full_paragraph_size = 60

// A block's bytes of text, and how many of them are in links.
pub data Measure { size: Size, linked_size: Size }

// A headline is often a link to its own page, so links never rule one out.
pub fn headline_marks(measure: Measure) -> Marks? {
  if measure.size == 0 { none } else { text_marks(measure, full_headline_size) }
}

// A block that's nearly all links is a menu in all but name. Loose text is in no para or summary.
pub fn paragraph_marks(measure: Measure, is_loose: Bool) -> Marks? {
  if measure.size == 0 or 3 * measure.linked_size > 2 * measure.size { return none }
  marks = text_marks(measure, full_paragraph_size)
  if is_loose { halved(marks) } else { marks }
}

// A date in a link is likely to be that of another page.
pub fn date_marks(is_linked: Bool) -> Marks {
  if is_linked { halved(full_marks) } else { full_marks }
}

inline fn text_marks(measure: Measure, full_size: Size) -> Marks {
  require measure.size > 0, 0 < full_size <= full_marks

  marks = (min(measure.size, full_size) * full_marks).ceil_div(full_size)
  if 3 * measure.linked_size > measure.size { halved(marks) } else { marks }
}

fn halved(marks: Marks) -> Marks { (marks + 1) / 2 }
