// Follows a page's visible tags and text, and offers each block and date to the picks as it ends.
import ./dates
import ./excerpt { Excerpt, without_spaces }
import ./names { Tag }
import ./nest { Nest, Pin }
import ./picks { DatePick, Picks, TextPick }
import ./scoring { Marks, Measure, Rating, Source }
import ./site { Roles, SiteRules }

// A page only moves forward through these. It's over after its story, or at its end.
type Stage = start | head | body | over

pub type Reader {
  pub readonly picks: Picks,
  stage: Stage = :start,
  can_pin: Roles,  // the fields whose list has a class

  // The enclosing tags.
  nest: Nest = Nest(),
  story_depth: Size = 0,
  aside_depth: Size = 0,
  is_in_link: Bool = false,

  // Until a story has a paragraph, it could be a placeholder, so its end doesn't end the page.
  story_has_paragraph: Bool = false,

  // The text since the last block tag.
  text: Excerpt,
  linked_size: Size = 0,

  // A date is read beside the block that it's in.
  open_date: Rating? = none,
  date_text: Excerpt,
}
  claim @text.limit() >= max(@picks.headline.excerpt.limit(), @picks.paragraph.excerpt.limit())
  claim @linked_size <= @text.size
  claim if @open_date is some(rating) { rating.score() <= best_score_left(@stage, @can_pin.date) }
  claim if @story_has_paragraph {
    @picks.paragraph.rating is some(rating) and rating.source is :story | :site | :metadata
  }

pub fn Reader.new(headline_limit: Size, paragraph_limit: Size, rules: SiteRules) -> Reader {
  Reader {
    picks: Picks {
      headline: TextPick(headline_limit),
      date: DatePick(),
      paragraph: TextPick(paragraph_limit),
    },
    can_pin: rules.roles_in_use(),
    text: Excerpt(max(headline_limit, paragraph_limit)),
    date_text: Excerpt(dates.max_size),
  }
}

// Whether the rest of the page, whatever it holds, would leave the picks as they are.
pub fn Reader.is_settled(self) -> Bool {
  @picks.headline.score() >= best_score_left(@stage, @can_pin.headline)
    and @picks.date.score() >= best_score_left(@stage, @can_pin.date)
    and @picks.paragraph.score() >= best_score_left(@stage, @can_pin.paragraph)
}

// The highest score that a field's later candidate could have.
table best_score_left(stage: Stage, can_pin: Bool) -> Int {
  :start or :head | _     => Rating { source: :metadata }.score()
  :body           | true  => Rating { source: :site }.score()
  :body           | false => Rating { source: :story }.score()
  :over           | _     => 0
}

pub spec fn Reader.stays_settled(self, before: Reader) -> Bool {
  not before.is_settled() or (@is_settled() and identical(@picks, before.picks))
}

// The block gains nothing but a space, and a field's text can only become the block's.
pub spec fn Reader.adds_no_text(self, before: Reader) -> Bool {
  block = before.text.whole
  (headline, paragraph) = (@picks.headline.excerpt.whole, @picks.paragraph.excerpt.whole)
  (@text.whole == [] or without_spaces(@text.whole) == without_spaces(block))
    and (headline == before.picks.headline.excerpt.whole or headline == block)
    and (paragraph == before.picks.paragraph.excerpt.whole or paragraph == block)
}

// Takes a piece from the decoder.
pub fn Reader.add_text(edit self, piece: [u8]) {
  proved require excerpt.is_clean(piece)
  claim identical(@picks, old @picks)
  claim without_spaces(@text.whole) == without_spaces(old @text.whole) + without_spaces(piece)

  size_before = @text.size
  @text.add(piece)
  if @open_date is not none { @date_text.add(piece) }

  // A date counts as a link, so that a dateline isn't taken for a paragraph.
  if @is_in_link or @open_date is not none { @linked_size += @text.size - size_before }
}

// Left to itself, the compiler makes this a call, which slows each tag.
pub inline fn Reader.open(edit self, tag: Tag, roles: Roles) {
  claim @stays_settled(old self)
  claim @adds_no_text(old self)

  match tag {
    :head => {
      @end_block()
      @nest.open(tag)
      if @stage is :start { @stage = :head }
    }
    :title | :headline | :summary | :para | :story | :aside | :box | :menu => {
      @end_block()
      @advance_stage(tag, is_in_field: not @nest.is_empty())
      @nest.open(tag, pin: if @stage is :head { none } else { pin_of(tag, roles) })
      if tag is :story { @story_depth += 1 }
      if tag is :aside { @aside_depth += 1 }
    }
    :date => @start_date(roles)
    :link => @is_in_link = true
    :br => @add_text(" ")
    :script | :style | :other => {}
  }
}

fn pin_of(tag: Tag, roles: Roles) -> Pin? {
  if tag is not :box | :para | :summary | :headline | :title { return none }
  if roles.headline { :headline } else if roles.paragraph { :paragraph } else { none }
}

pub fn Reader.close(edit self, tag: Tag) {
  claim @stays_settled(old self)
  claim @adds_no_text(old self)

  match tag {
    :head | :title | :headline | :summary | :para | :story | :aside | :box | :menu => {
      @end_block()
      is_in_field = @nest.close(tag)
      @advance_stage(tag, is_in_field)
      if tag is :story { @leave_story() }
      if tag is :aside and @aside_depth > 0 { @aside_depth -= 1 }
    }
    :date => @end_date()
    :link => @is_in_link = false
    :br | :script | :style | :other => {}
  }
}

// The end of the page ends whatever was open.
pub fn Reader.end_page(edit self) {
  claim @stays_settled(old self)
  claim @adds_no_text(old self)

  @end_block()
  @stage = :over
}

fn Reader.advance_stage(edit self, tag: Tag, is_in_field: Bool) {
  proved require @open_date is none

  if @stage is :start or (@stage is :head and ends_head(tag, is_in_field)) { @stage = :body }
}

// A page that forgets </head> mustn't declare its body.
table ends_head(tag: Tag, is_in_field: Bool) -> Bool {
  :title or :headline or :summary | _    => false
  :box or :para or :menu          | true => false
  _                               | _    => true
}

fn Reader.leave_story(edit self) {
  proved require @open_date is none

  if @story_depth == 0 { return }
  @story_depth -= 1
  if @story_depth == 0 and @story_has_paragraph { @stage = :over }
}

// The source of a candidate that stands here, or none if nothing here can be one.
fn Reader.source(self) -> Source? {
  match @stage {
    :head => :metadata
    :start | :body => if @aside_depth > 0 {
      :aside
    } else if @story_depth > 0 {
      :story
    } else {
      :body
    }
    :over => none
  }
}

fn Reader.start_date(edit self, roles: Roles) {
  @end_date()
  source = @source() else return
  @date_text.clear()
  if source is not :metadata {
    @open_date = @rated(:date(roles), source, scoring.date_marks(@is_in_link))
  } else if @nest.is_empty() {  // A date that a summary only mentions isn't declared.
    @open_date = Rating { source }
  }
}

fn Reader.end_date(edit self) {
  rating = @open_date.take() else return
  if dates.parse(@date_text.kept()) is some(date) { @picks.date.offer(date, rating) }
}

fn Reader.end_block(edit self) {
  @end_date()
  if not @text.is_blank {
    if not @nest.is_later_block() and @source() is some(source) {
      if source is :metadata { @offer_declared() } else { @offer_undeclared(source) }
    }

    @nest.note_block()
  }

  @text.clear()
  @linked_size = 0
}

fn Reader.offer_declared(edit self) {
  proved require not @text.is_blank

  match @nest.block(is_in_head: true) {
    :headline => @picks.headline.offer(@text, Rating { source: :metadata })
    :paragraph => @picks.paragraph.offer(@text, Rating { source: :metadata })
    :title => @picks.headline.offer(@text, Rating { source: :title })
    :loose => {}
  }
}

fn Reader.offer_undeclared(edit self, source: Source) {
  proved require not @text.is_blank

  measure = Measure { size: @text.size, linked_size: @linked_size }
  block = @nest.block(is_in_head: false)
  match block {
    :headline | :title => {
      marks = scoring.headline_marks(measure) else return
      @picks.headline.offer(@text, @rated(:headline, source, marks))
    }
    :paragraph | :loose => {
      marks = scoring.paragraph_marks(measure, is_loose: block is :loose) else return
      @picks.paragraph.offer(@text, @rated(:paragraph, source, marks))
      if source is :story { @story_has_paragraph = true }
    }
  }
}

// A date is pinned by its own tag's roles, and a text by those of the elements around it.
type Candidate = headline | date(Roles) | paragraph

// Every pinned candidate has full marks, so the first one stays.
inline fn Reader.rated(self, candidate: Candidate, source: Source, marks: Marks) -> Rating {
  // Asking `can_pin` changes no answer, since no tag has the role of an empty list. But it spares
  // most pages a search of the nest, and is what proves that no rating beats `best_score_left`.
  is_pinned = match candidate {
    :headline => @can_pin.headline and @nest.is_pinned_to(:headline)
    :date(roles) => @can_pin.date and roles.date
    :paragraph => @can_pin.paragraph and @nest.is_pinned_to(:paragraph)
  }

  if is_pinned { Rating { source: :site } } else { Rating { source, marks } }
}
