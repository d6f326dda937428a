// Finds the headline, title, summary or para that a text is in, though other blocks stand between.
import ./names { Tag }

// What a text could become.
pub type Block = loose | paragraph | headline | title

const max_depth = 32

// The open block tags, from the outermost field in. Those around it aren't kept, so there can be
// any number of them.
pub type Nest {
  tags: [Tag; max_depth] = [Tag.other; max_depth],
  pins: [Block?; max_depth] = [none; max_depth],     // what the site's rules count each tag as
  has_text: [Bool; max_depth] = [false; max_depth],  // directly in each, and not in an inner block
  depth: Size = 0,
} where depth <= max_depth

pub fn Nest.new() -> Nest { Nest {} }

pub fn Nest.is_empty(self) -> Bool { @depth == 0 }
pub fn Nest.has(self, tag: Tag) -> Bool { @tags[..@depth].has(tag) }

pub fn Nest.open(edit self, tag: Tag, pin: Block? = none) {
  // A page that never closes its paras gets this deep, and its next field still has to count.
  if @depth == max_depth { @depth = 0 }
  if @depth == 0 and not is_field(tag, pin) { return }
  @tags[@depth] = tag
  @pins[@depth] = pin
  @has_text[@depth] = false
  @depth += 1
}

// Counts a block that isn't empty. Returns false if it stands directly in a field that has had one,
// since it may then start in the middle of a sentence.
pub fn Nest.admit_block(edit self) -> Bool {
  at = Size.of(@depth - 1) else return true
  had_text = replace(edit @has_text[at], true)
  not (had_text and is_field(@tags[at], @pins[at]))
}

// A tag that isn't open here is taken to close something around the field, which ends that too.
pub fn Nest.close(edit self, tag: Tag) { @depth = @tags[..@depth].find_last(tag) else 0 }

// In the head, a para declares nothing, and only lays out the field that it's in.
pub fn Nest.block(self, is_in_head: Bool) -> Block {
  for at, tag in reverse @tags[..@depth] {
    if @pins[at] is some(block) { return block }
    if is_in_head and tag is :para { continue }
    if block_opened_by(tag) is some(block) { return block }
  }

  :loose
}

// Whether an element that's pinned to this field is open, with no story or aside open inside it.
pub fn Nest.is_pinned_to(self, field: Block) -> Bool {
  for at, tag in reverse @tags[..@depth] {
    if tag is :story | :aside { return false }
    if @pins[at] == field { return true }
  }

  false
}

fn is_field(tag: Tag, pin: Block?) -> Bool {
  pin is not none or (block_opened_by(tag) else :loose) is not :loose
}

// A story starts afresh, so that a site's unclosed headline can't take in the article.
table block_opened_by(tag: Tag) -> Block? {
  :title            => :title
  :headline         => :headline
  :summary or :para => :paragraph
  :story            => :loose
  else              => none
}
