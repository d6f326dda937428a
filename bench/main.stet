// Times the scanner on thousands of made-up news pages, on each of their ingredients alone, and on
// minified section pages.
import random { Rng }
import teaser { Scanner }

const page_count = 5000
const distinct_pages = 100
const chunk_size = 16 * 1024

const english: List<Text> = ["the", "harbor", "bridge", "opened", "at", "dawn", "after", "repairs"]

const russian: List<Text> = [
  "мост", "в", "гавани", "открылся", "на", "рассвете", "после", "ремонта",
]

fn words(edit rng: Rng, count: Int, vocabulary: [Text] = english) -> Text {
  List.filled_by(count, _ => copy vocabulary[rng.below(vocabulary.size)]).join(" ")
}

fn script(edit rng: Rng, size: Int) -> Text {
  var code = "<script>"
  while code.size < size {
    code.add(match rng.below(4) {
      0 => "for(i=0;i<{rng.below(999)};i++)\{total+=items[i].size}"
      1 => "show(\"<box>{words(edit rng, 3)}</box>\");"
      else => "state.push(\{id:{rng.below(99_999)},text:\"{words(edit rng, 1 + rng.below(9))}\"});"
    })
  }

  code + "</script>\n"
}

fn menu(edit rng: Rng, size: Int) -> Text {
  var markup = "<menu>\n"
  while markup.size < size {
    label = words(edit rng, 1 + rng.below(3))
    link = "<link to=\"/topics/{label.replace(" ", "-")}\">{label}</link>"
    markup.add(match rng.below(3) {
      0 => "  {link}\n"
      1 => "  <box class=\"item n{rng.below(999)}\">{link}</box>\n"
      else => "  <box><span class=\"icon\"/>{link}<small>{rng.below(99)}</small></box>\n"
    })
  }

  markup + "</menu>\n"
}

fn prose(edit rng: Rng, size: Int, vocabulary: [Text] = english) -> Text {
  var markup = ""
  while markup.size < size {
    markup.add("<para>{words(edit rng, 10 + rng.below(40), vocabulary)} &amp; <link to=\"/more\">")
    markup.add(
      "{words(edit rng, 2, vocabulary)}</link> {words(edit rng, rng.below(40), vocabulary)}.</para>\n"
    )
  }

  markup
}

// A minified section page, whose values have no quotes. It has no story, so it's read to its end.
fn cards(edit rng: Rng, size: Int) -> Text {
  var markup = ""
  while markup.size < size {
    slug = words(edit rng, 1 + rng.below(3)).replace(" ", "-")
    markup.add("<box class=card id=c{rng.below(999)}><link to=/news/2027/{slug}>")
    markup.add("<img src=/i/{rng.below(999)}.png width=300 /></link>")
    markup.add("<box class=kicker>{words(edit rng, 1)}</box></box>")
  }

  markup
}

// About 100 KB. One page in three declares all of its fields.
fn news_page(edit rng: Rng) -> Text {
  fields = "<headline>{words(edit rng, 8)}</headline><date>2027-01-08</date>"
  declared = if rng.below(3) == 0 { "{fields}<summary>{words(edit rng, 30)}</summary>" } else { "" }
  "<head><title>{words(edit rng, 9)}</title>{declared}{script(edit rng, 30_000)}</head>"
    + "{menu(edit rng, 20_000)}<story>{fields}{prose(edit rng, 8000)}</story>"
    + "{menu(edit rng, 12_000)}{script(edit rng, 30_000)}"
}

fn time_pages(name: Str, make_page: fn(edit Rng) -> Text) {
  var rng = random.new(1), total = 0, scanned = 0, teaser_bytes = 0
  pages = List.filled_by(distinct_pages, _ => make_page(edit rng))
  start = Clock.monotonic()
  for number in 0..page_count {
    page = pages[number % distinct_pages].bytes
    var scanner = Scanner()
    for chunk in page.chunks(chunk_size) {
      if scanner.feed(chunk) is :can_stop { break }
    }

    total += page.size
    scanned += scanner.bytes_scanned
    teaser_bytes += scanner.finish().paragraph?.text.size else 0
  }

  elapsed = Clock.monotonic() - start
  rate = (F64(scanned) / elapsed.float_seconds() / 1e9).to_fixed(2)
  Console.print(
    "{name.pad_end(8)} {elapsed.ms()} ms, {rate} GB/s, scanned {scanned / 1_000_000} of "
      + "{total / 1_000_000} MB, kept {teaser_bytes} bytes"
  )
}

fn main() {
  time_pages("news", (edit rng) => news_page(edit rng))
  time_pages("scripts", (edit rng) => script(edit rng, 100_000))
  time_pages("menus", (edit rng) => menu(edit rng, 100_000))
  time_pages("English", (edit rng) => prose(edit rng, 100_000))
  time_pages("Russian", (edit rng) => prose(edit rng, 100_000, russian))
  time_pages("cards", (edit rng) => cards(edit rng, 100_000))
}
