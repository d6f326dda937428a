// Finds the headline, title, summary or para that a text is in, though other blocks stand between.
import ./names { Tag }

// What a text could become.
pub type Block = loose | paragraph | headline | title

// The field that a site's rules count an element as.
pub type Pin = headline | paragraph

// An open block element.
type Element {
  tag: Tag = :other,
  pin: Pin? = none,
  has_text: Bool = false,  // directly in it, and not in an inner block
}

const max_depth = 32

// The open block elements, from the outermost field in. Those around it aren't kept, so there can
// be any number of them.
pub type Nest { elements: [Element; max_depth] = [Element {}; max_depth], depth: Size = 0 }
  where depth <= max_depth

pub fn Nest.new() -> Nest { Nest {} }

pub fn Nest.is_empty(self) -> Bool { @depth == 0 }

pub fn Nest.open(edit self, tag: Tag, pin: Pin? = none) {
  // A page that never closes its paras gets this deep, and its next field still has to count.
  if @depth == max_depth { @depth = 0 }
  element = Element { tag, pin }
  if @depth == 0 and not element.is_field() { return }
  @elements[@depth] = element
  @depth += 1
}

// Returns whether the tag was open here. One that wasn't is taken to close something around the
// field, which ends that too.
pub fn Nest.close(edit self, tag: Tag) -> Bool {
  found = @elements[..@depth].find_last_where(element => element.tag == tag)
  @depth = found else 0
  found is not none
}

// Whether a block here stands directly in a field that has had one. It may then start in the middle
// of a sentence.
pub fn Nest.is_later_block(self) -> Bool {
  @elements[..@depth].last() is some(element) and element.has_text and element.is_field()
}

// Records that a block that isn't empty has ended here.
pub fn Nest.note_block(edit self) {
  if @depth > 0 { @elements[@depth - 1].has_text = true }
}

// In the head, a para declares nothing, and only lays out the field that it's in.
pub fn Nest.block(self, is_in_head: Bool) -> Block {
  for element in reverse @elements[..@depth] {
    if element.pin is some(pin) {
      return if pin is :headline { :headline } else { :paragraph }
    }

    if is_in_head and element.tag is :para { continue }
    if block_opened_by(element.tag) is some(block) { return block }
  }

  :loose
}

// Whether an element that's pinned to this field is open, with no story or aside open inside it.
pub fn Nest.is_pinned_to(self, field: Pin) -> Bool {
  for element in reverse @elements[..@depth] {
    if element.tag is :story | :aside { return false }
    if element.pin == field { return true }
  }

  false
}

fn Element.is_field(self) -> Bool {
  @pin is not none or (block_opened_by(@tag) else :loose) is not :loose
}

// A story starts afresh, so that a site's unclosed headline can't take in the article.
table block_opened_by(tag: Tag) -> Block? {
  :title            => :title
  :headline         => :headline
  :summary or :para => :paragraph
  :story            => :loose
  else              => none
}
