// Pulls a headline, a date and an opening paragraph from a page while it downloads. README.md
// describes the markup, and how each field is chosen.

pub module

must only panic explicitly

import time { Date }
import ./src/decoder { Decoder }
import ./src/picks { Picks, TextPick }
import ./src/reader { Reader }
import ./src/scoring
import ./src/tokenizer { Token, Tokenizer }

// The most bytes that each text may have. A scanner allocates buffers of these sizes at the start.
pub data Limits { headline: Size = 120, paragraph: Size = 300 }

// Where a field was found. From the most trusted to the least, it's :metadata, which the page
// declared, and then the guesses :story, :title, :body and :aside.
pub type Source = scoring.Source

pub data TextField { text: Text, source: Source, is_shortened: Bool = false }
pub data DateField { day: Date, source: Source }

// A field is none if the page has no candidate for it.
pub data Teaser { headline: TextField?, date: DateField?, paragraph: TextField? }

// :can_stop means that nothing in the rest of the page could change the teaser.
pub type Progress = needs_more | can_stop

// Scans one page.
pub type Scanner {
  pub readonly limits: Limits,
  tokenizer: Tokenizer,
  decoder: Decoder,
  reader: Reader,
  pub readonly bytes_scanned: Size = 0,  // This stops growing at the tag that settles the teaser.
}
  claim @reader.picks.headline.excerpt.limit() == @limits.headline
  claim @reader.picks.paragraph.excerpt.limit() == @limits.paragraph

pub fn Scanner.new(limits: Limits = Limits {}) -> Scanner {
  claim result.limits == limits

  Scanner {
    limits,
    tokenizer: Tokenizer(),
    decoder: Decoder(),
    reader: Reader(limits.headline, limits.paragraph),
  }
}

// Scans the next part of the page, which may be cut anywhere. Feeding more after :can_stop does no
// harm.
pub fn Scanner.feed(edit self, chunk: [u8]) -> Progress {
  claim (result is :can_stop) == @reader.is_settled()
  claim @limits == old @limits
  claim never allocates
  claim terminates

  var at: Size = 0
  while not @reader.is_settled() and @tokenizer.next(chunk, edit at) is some(token) {
    decreases @tokenizer.steps_left(chunk.size - at)

    @read(token)
  }

  @bytes_scanned = Size.of(@bytes_scanned + at) else panic("a page is under 64 PiB")
  if @reader.is_settled() { :can_stop } else { :needs_more }
}

// Returns the teaser. Call it after :can_stop, or when the page has ended.
pub fn Scanner.finish(take self) -> Teaser {
  claim if result.headline is some(field) { field.text.size <= old @limits.headline }
  claim if result.paragraph is some(field) { field.text.size <= old @limits.paragraph }
  claim if (old self).reader.is_settled() { result == teaser_of(old @reader.picks) }

  @end_text()
  @reader.end_page()
  teaser_of(@reader.picks)
}

// Nothing here or in the reader looks at the signal, so the claim shows that feed loses nothing by
// stopping: each later token would have left the picks as they are.
fn Scanner.read(edit self, token: Token) {
  claim if (old self).reader.is_settled() {
    @reader.is_settled() and identical(@reader.picks, old @reader.picks)
  }

  if token is not :text(_) { @end_text() }

  match token {
    :text(bytes) => @decoder.decode(bytes, piece => @reader.add_text(piece))
    :open(tag) => @reader.open(tag)
    :close(tag) => @reader.close(tag)
    :empty(tag) => {
      @reader.open(tag)
      @reader.close(tag)
    }
    :end => @reader.end_page()
  }
}

fn Scanner.end_text(edit self) { @decoder.flush(piece => @reader.add_text(piece)) }

fn teaser_of(picks: Picks) -> Teaser {
  Teaser {
    headline: text_field(picks.headline),
    date: picks.date.best.map(((day, rating)) => DateField { day, source: rating.source }),
    paragraph: text_field(picks.paragraph),
  }
}

fn text_field(pick: TextPick) -> TextField? {
  rating = try pick.rating
  TextField {
    text: pick.excerpt.text(),
    source: rating.source,
    is_shortened: pick.excerpt.is_shortened(),
  }
}
