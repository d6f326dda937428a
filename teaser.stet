// Pulls a headline, a date and an opening paragraph from a page while it downloads. README.md
// describes the markup, and how each field is chosen.

pub module

must only panic explicitly

import time { Date }
import ./src/blanks
import ./src/decoder { Decoder }
import ./src/excerpt
import ./src/markup { Mark, Reading, preceded }
import ./src/picks { Picks, TextPick }
import ./src/reader { Reader }
import ./src/scoring
import ./src/site { Roles }
import ./src/tokenizer { Token, Tokenizer }
import ./src/word_cut

// The most bytes that each text may have. A scanner allocates buffers of these sizes at the start.
pub data Limits { headline: Size = 120, paragraph: Size = 300 }

// What one site's classes mean, as in `SiteRules(skip: ["ad"], paragraph: ["lead"])`. The other two
// lists are `headline` and `date`. Making them fails with a RulesError if they aren't allowed.
pub type SiteRules = site.SiteRules
pub type RulesError = site.RulesError

// Where a field was found. From the most trusted to the least, it's :metadata, which the page
// declared, :site, which the site's rules pinned, and the guesses :story, :title, :body and :aside.
pub type Source = scoring.Source

pub data TextField { text: Text, source: Source, is_shortened: Bool = false }
pub data DateField { day: Date, source: Source }

// A field is none if the page has no candidate for it.
pub data Teaser { headline: TextField?, date: DateField?, paragraph: TextField? }

// :can_stop means that nothing in the rest of the page could change the teaser.
pub type Progress = needs_more | can_stop

// Scans one page.
pub type Scanner {
  pub readonly limits: Limits,
  ellipsis: Bool,  // Only `finish` looks at this, so it can't affect the scan.
  tokenizer: Tokenizer,
  decoder: Decoder,
  reader: Reader,
  pub readonly bytes_scanned: Size = 0,  // This stops growing at the tag that settles the teaser.

  // The scan ended at a tag that has lost a quote, or at a hidden element whose name is too long.
  // The signal then comes as usual, but the teaser is only that of the page before the tag.
  pub readonly is_given_up: Bool = false,

  seen: ProofOnly<List<Mark>> = proof_only([]),  // all that the decoder and the reader were given
}
  claim @reader.picks.headline.excerpt.limit() == @limits.headline
  claim @reader.picks.paragraph.excerpt.limit() == @limits.paragraph

// The fields come from what this page shows, and nothing else. Until they're settled, that's all of
// what it shows. It's given up exactly if the part that was read has a tag that ends it.
spec fn Scanner.has_read(self, page: [u8]) -> Bool {
  reading = markup.read(@tokenizer.rules(), page)
  if @is_given_up != @seen.has(:end) { return false }
  if @reader.is_settled() { return @seen.is_prefix_of(reading.shown) }
  @seen == reading.shown and @tokenizer.state() == reading.state and @bytes_scanned == page.size
}

// With `ellipsis: true`, a shortened text ends at a word and then in "…", all within its limit.
pub fn Scanner.new(
  limits: Limits = Limits {},
  take rules: SiteRules = site.no_rules(),
  ellipsis: Bool = false,
) -> Scanner {
  claim result.limits == limits and identical(result.tokenizer.rules(), rules)
  claim result.ellipsis == ellipsis
  claim not result.is_given_up
  claim result.has_read([]) and not result.reader.is_settled()

  Scanner {
    limits,
    ellipsis,
    reader: Reader(limits.headline, limits.paragraph, rules),
    decoder: Decoder(),
    tokenizer: Tokenizer(rules),
  }
}

// Scans the next part of the page, which may be cut anywhere. Feeding more after :can_stop does no
// harm.
pub fn Scanner.feed(edit self, chunk: [u8]) -> Progress {
  claim (result is :can_stop) == @reader.is_settled()
  claim @limits == old @limits and identical(@tokenizer.rules(), (old self).tokenizer.rules())
  claim @ellipsis == old @ellipsis
  claim never allocates
  claim terminates
  claim if (old self).reader.is_settled() { identical(self, old self) }
  claim if result is :needs_more { @bytes_scanned == old @bytes_scanned + chunk.size }
  claim if @is_given_up and not old @is_given_up { result is :can_stop }
  claim every page: List<u8> {
    if (old self).has_read(page) { @has_read(page + chunk) }
  } by {
    markup.reads_in_parts(@tokenizer.rules(), markup.State {}, page, chunk, 0)
  }

  // So a tag that comes after the signal can't give the page up.
  claim before Scanner.read(scanner, _) { not scanner.reader.is_settled() }

  // Nothing reaches the fields without being counted in `seen`.
  claim never uses Reader.add_text except [Scanner.read]
  claim if @seen == old @seen {
    identical(@reader, old @reader) and identical(@decoder, old @decoder)
  }

  spec reading = preceded(@seen, @tokenizer.reading_of(chunk, 0))
  var at: Size = 0
  while not @reader.is_settled() and @tokenizer.next(chunk, edit at) is some(token) {
    invariant at <= chunk.size and preceded(@seen, @tokenizer.reading_of(chunk, at)) == reading
    invariant identical(@tokenizer.rules(), (old self).tokenizer.rules())
    invariant @seen.size > (old @seen).size or (at == 0 and identical(self, old self))
    invariant if (old self).reader.is_settled() { at == 0 and identical(self, old self) }
    invariant if old @is_given_up == (old @seen).has(:end) { @is_given_up == @seen.has(:end) }
    invariant if @is_given_up and not old @is_given_up { @reader.is_settled() }
    decreases @tokenizer.steps_left(chunk.size - at)

    @read(token)
  }

  @bytes_scanned = Size.of(@bytes_scanned + at) else panic("a page is under 64 PiB")
  if @reader.is_settled() { :can_stop } else { :needs_more }
}

// Returns the teaser. Call it after :can_stop, or when the page has ended.
pub fn Scanner.finish(take self) -> Teaser {
  claim if result.headline is some(field) { field.text.size <= old @limits.headline }
  claim if result.paragraph is some(field) { field.text.size <= old @limits.paragraph }
  claim if (old self).reader.is_settled() { result == teaser_of(old @reader.picks, old @ellipsis) }
  claim shows(
    result.headline,
    (old self).final_picks().headline,
    old @limits.headline,
    old @ellipsis,
  )
  claim shows(
    result.paragraph,
    (old self).final_picks().paragraph,
    old @limits.paragraph,
    old @ellipsis,
  )
  claim result.date.map(field => (field.day, field.source))
    == (old self).final_picks().date.best.map(((day, rating)) => (day, rating.source))
  claim if result.date is some(field) { 1900 <= field.day.year <= 2099 }

  ellipsis = @ellipsis
  teaser_of(@final_picks(), ellipsis)
}

// The chosen text isn't blank. The field has as much of it as fits, and says truly whether that's
// all of it.
spec fn shows(field: TextField?, pick: TextPick, limit: Size, ellipsis: Bool) -> Bool {
  rating = pick.rating else return field is none
  field is some(shown)
    and not blanks.is_blank(pick.excerpt.whole)
    and is_text_of(shown.text.bytes, pick.excerpt.whole, limit, ellipsis)
    and shown.is_shortened == (pick.excerpt.whole.size > limit)
    and shown.source == rating.source
}

spec fn is_text_of(text: [u8], whole: [u8], limit: Size, ellipsis: Bool) -> Bool {
  if ellipsis and whole.size > limit { return word_cut.is_ellipsis_cut_of(text, whole, limit) }
  excerpt.is_plain_cut_of(text, whole, limit)
}

fn Scanner.final_picks(take self) -> Picks {
  @end_text()
  @reader.end_page()
  @reader.picks
}

// Nothing here or in the reader looks at the signal, so the claim shows that feed loses nothing by
// stopping: each later token would have left the picks as they are.
fn Scanner.read(edit self, token: Token) {
  claim if (old self).reader.is_settled() {
    @reader.is_settled() and identical(@reader.picks, old @reader.picks)
  }

  claim @seen == old @seen + tokenizer.marks_of(token)
  claim @is_given_up == (old @is_given_up or tokenizer.marks_of(token).has(:end))
  claim if token is :end { @reader.is_settled() }

  @seen = proof_only(@seen + tokenizer.marks_of(token))
  if token is not :text(_) { @end_text() }

  match token {
    :text(bytes) => @decoder.decode(bytes, piece => @reader.add_text(piece))
    :open(tag, roles) => @reader.open(tag, roles)
    :close(tag) => @reader.close(tag)
    :empty(tag) => {
      @reader.open(tag, Roles {})
      @reader.close(tag)
    }
    :end => {
      @reader.end_page()
      @is_given_up = true
    }
  }
}

fn Scanner.end_text(edit self) { @decoder.flush(piece => @reader.add_text(piece)) }

fn teaser_of(picks: Picks, ellipsis: Bool) -> Teaser {
  Teaser {
    headline: text_field(picks.headline, ellipsis),
    date: picks.date.best.map(((day, rating)) => DateField { day, source: rating.source }),
    paragraph: text_field(picks.paragraph, ellipsis),
  }
}

fn text_field(pick: TextPick, ellipsis: Bool) -> TextField? {
  rating = try pick.rating
  TextField {
    text: if ellipsis { pick.excerpt.text_with_ellipsis() } else { pick.excerpt.text() },
    source: rating.source,
    is_shortened: pick.excerpt.is_shortened(),
  }
}
