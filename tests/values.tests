// Where an attribute's value starts and ends.
import random { Rng }
import teaser { Limits, Scanner, SiteRules }
import ./helpers { Outcome, brief_story, brief_teaser, nothing, only_paragraph, outcome_of, scan }
import ./pages { download, pick, site_lists, visible_page, with_attributes }

test "a value without quotes ends at a space, even if it ends in =" {
  tag = each(
    "<script src=a.js?v=YQ== />",
    "<script src=a.js?v=YQ== async/>",
    "<img hidden src=/pixel?id= />",
    "<img src=/p?id= hidden/>",
    "<img class=ad src=/pixel?id= />",
    "<link to=/feed?tag= />",
    "<aside to=a= />",
    "<script a= src= /js/>",
  )

  expect scan(tag + brief_story, SiteRules(skip: ["ad"])) == brief_teaser
}

test "a value without quotes doesn't hide its element" {
  expect scan("<para>Read <link to=/a/hidden/b>the report</link> today.</para>")
    == only_paragraph("Read the report today.")
  expect scan("<para class=hidden>Shown</para>") == only_paragraph("Shown")
  expect outcome_of("<box to=/a/b?c=d hidden>secret</box><box to=/a/hidden/b?c=d>Shown</box>")
    == Outcome { found: only_paragraph("Shown"), signal_at: none }
}

const card = "<box class=card id=c12><link to=/news/2027/bridge><img src=/i/a.png width=300 />"
  + "</link><box class=kicker>Transport</box></box>"

test "a minified page with no story is read to its end" {
  (page, text, size) = each(
    ("<box a=b id=main to=/a/b?c=d>x</box>".repeat(1000), "x", 36_000),
    (card.repeat(300), "Transport", 37_800),
  )

  expect outcome_of(page) == Outcome { found: only_paragraph(text), signal_at: none }

  var scanner = Scanner()
  for chunk in page.bytes.chunks(each(1, page.size)) { _ = scanner.feed(chunk) }
  expect scanner.bytes_scanned == size
}

test "a minified page gives the signal at the end of its story" {
  expect outcome_of(card.repeat(300) + brief_story + card)
    == Outcome { found: brief_teaser, signal_at: 37_897 }
}

test "hidden still hides after a space or a quote, and before an =" {
  page = "<box a=b hidden>One</box><box a= hidden>Two</box>"
    + `<box a="b"hidden>Three</box><box hidden=hidden>Four</box>`
  expect scan(page) == nothing
}

test "an empty script doesn't swallow the start of a menu or a hidden block" {
  rest = each("<menu><script></script>secret</menu>", "<box hidden><script></script>secret</box>")
  expect scan("<script src=a.js?v=YQ== />{rest}") == nothing
}

test "a slash that starts or ends a value leaves its element open" {
  expect scan(each("<img hidden src= />", "<img hidden src=/pixel?id=/>") + brief_story) == nothing
}

fn expect_given_up(page: Str, rules: SiteRules = SiteRules()) {
  outcome = outcome_of(page, rules)
  expect outcome.is_given_up and outcome.found == nothing
}

test "a value in quotes may come straight after an = in another value, but not after its end" {
  expect scan(`<em to=/find?q="1 > 0">` + brief_story) == brief_teaser
  expect_given_up(`<em to=/find?q= "1 > 0">` + brief_story)
}

test "a ' opens a value in quotes only at the start of an attribute's value" {
  page = each(
    `<para>Read <link title='a hidden gem'>the report</link> today.</para>`,
    `<para>Read <link title = '5" nail' alt="Ann's">the report</link> today.</para>`,
    `<para>Read <link title=Ann's to=/find?q='a>the report</link> today.</para>`,
    `<para>Read <em class='big ad'>secret</em><em a='x>y' hidden>secret</em>`
      + `<em a='b'hidden>secret</em>the report today.</para>`,
    `<script src='a.js'/><menu><link title='</menu>'>Home</link><headline>secret</headline></menu>`
      + `<para>Read the report today.</para>`,
  )

  expect scan(page, SiteRules(skip: ["ad"])) == only_paragraph("Read the report today.")
}

test "a lost single quote gives the page up" {
  start = each(
    `<link to='/a>Home</link><script>say('1 > secret')</script>`,
    `<link to='/a>Home</link><script>gap = ' '; if (a > secret) go()</script>`,
  )

  expect_given_up(start + brief_story)
}

test "a ' that opens nothing makes its tag look broken, unless it's in a value" {
  for start in ["em'", "/em'", "em '", "em it's", "em a=b '", "em a='b''", "em/'"] {
    expect scan("<{start}>{brief_story}") == brief_teaser
    expect_given_up("<{start} b='>'>{brief_story}")
  }

  for start in ["em a=it's", "em a= b'", "em a=b='", "em a=/'", `em a="'"`] {
    expect scan("<{start} b='>'>{brief_story}") == brief_teaser
  }

  expect outcome_of("<box id=Ann's to='a>b'>Shown</box>")
    == Outcome { found: only_paragraph("Shown"), signal_at: none }
  expect outcome_of("<box Ann's to='a>b'>secret</box>")
    == Outcome { found: nothing, signal_at: 17, is_given_up: true }
}

test "a stray or lost ' that swallows no < or > is read as it's spelled" {
  page = each("<box 'hidden'>Shown</box>", "<box id='a class='ad'>Shown</box>")
  expect scan(page, SiteRules(skip: ["ad"])) == only_paragraph("Shown")
}

test "a lost double quote that pairs up with the next one in its tag gives the page up" {
  page = each(`<box a="b hidden c="d">secret</box>`, `<box id="a class="ad">secret</box>`)
  expect_given_up(page, SiteRules(skip: ["ad"]))
}

test "no value drops words from a sentence, with or without its quotes" (seed: u32) {
  var rng = random.new(seed)
  for _ in 0..20 {
    var tag = "<link"
    for _ in 0..1 + rng.below(3) {
      parts = List.filled_by(1 + rng.below(5), _ => pick(edit rng, ["hidden", "/", "=", "?a"]))
      quote = pick(edit rng, ["", `"`, "'"])
      tag.add(" to={quote}{parts.join("")}{quote}")
    }

    found = download("<para>Read {tag}>the report</link> today.", Limits {}, edit rng).0
    expect found.paragraph?.text == "Read the report today."
  }
}

// A well-formed attribute that means nothing, though its value is full of what looks like markup.
fn idle_attribute(edit rng: Rng) -> Text {
  quote = pick(edit rng, ["", "", `"`, "'"])
  var pieces: List<Text> = ["a", "=", "=", "/", "?id", "class=ad"]
  if quote != "" {
    pieces.extend([" ", " hidden ", ">", "/>", "</menu>", "<script>"])
  }

  pieces.extend(if quote == "'" { [`"`, `="`] } else { ["n'", "='"] })

  value = List.filled_by(rng.below(4) + Int(quote == ""), _ => pick(edit rng, pieces)).join("")
  " to{pick(edit rng, ["=", "=", "= ", " =\n"])}{quote}{value}{quote}"
}

fn idle_attributes(edit rng: Rng) -> Text {
  List.filled_by(rng.below(3), _ => idle_attribute(edit rng)).join("")
}

// This knows where each value ends because it wrote it, and not by reading any tag.
test "a tag means the same with any well-formed attributes that mean nothing" (seed: u32) {
  var rng = random.new(seed)
  rules = SiteRules(skip: ["ad"])
  for name in ["script", "style", "menu", "aside", "link", "box"] {
    for ending in [">", " />", " async/>"] {
      attribute = pick(edit rng, ["", "", " hidden", " class=ad"])
      attributes = idle_attributes(edit rng) + attribute + idle_attributes(edit rng)
      rest = "{ending}{brief_story}</{name}>After"
      expect scan("<{name}{attributes}{rest}", rules) == scan("<{name}{attribute}{rest}", rules)
    }
  }
}

test "a value that holds no quote means the same in single quotes as in double" (seed: u32) {
  var rng = random.new(seed), single = "", double = ""
  pieces: List<Text> = ["ad", "top", "pub", "lead", "hidden", " ", " ", "=", "/", ">", "</menu>"]
  others: List<Text> = ["<menu>", "</menu>", "</menu>", "<script/>", "<box hidden/>"]
  for usual in visible_page(edit rng) {
    piece = if rng.below(10) == 0 { pick(edit rng, others) } else { usual }
    name = pick(edit rng, [" class=", " class = ", " to="])
    value = List.filled_by(rng.below(3), _ => pick(edit rng, pieces)).join("")
    after = if rng.below(30) == 0 { pick(edit rng, ["hidden", "a", " it's", "/a"]) } else { "" }
    single.add(with_attributes(piece, "{name}'{value}'{after}"))
    double.add(with_attributes(piece, "{name}\"{value}\"{after}"))
  }

  lists = site_lists(edit rng)
  expect download(single, Limits {}, edit rng, lists)
    == download(double, Limits {}, edit rng, lists)
}
