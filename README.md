# teaser

This Stet package pulls a teaser from a news page while the page downloads. A teaser is a headline, a date and an opening paragraph. The package says as soon as the rest of the page can be skipped, so an aggregator that visits thousands of pages needn't download most of their menus and scripts. It reads an invented markup, which looks like HTML but isn't.

## Getting started
To see it work, run the demo from this folder. It prints the teaser of the page on its standard input, and where each field was found.

```sh
$ stet run demo/main.stet < demo/bridge.page
Headline:  Harbor bridge reopens after two years (story)
Date:      2027-01-08 (metadata)
Paragraph: The harbor bridge opened at dawn on Friday, after two years of repairs & delays… (story)
Scanned 943 bytes
```

To use it in a program of your own, run `stet add PATH news/teaser` in that program's folder, where PATH is this folder. Make a scanner for each page, and feed it chunks as they arrive. When `feed` returns `:can_stop`, which is called *the signal*, stop the download and ask for the teaser. Save this example as src/main.stet, and `stet run src/main.stet` prints what its comments say.

```stet
import news/teaser { Limits, Scanner }

fn main() {
  chunks = [
    "<head><headline>Bridge reo",
    "pens</headline><date>2027-01-08</date><summary>It opened at dawn.</summary>",
    "<script>This is never downloaded.",
  ]

  var scanner = Scanner(Limits { headline: 120, paragraph: 12 })
  for chunk in chunks {
    if scanner.feed(chunk) is :can_stop { break }
  }

  if scanner.is_given_up { Log.line("the page is broken, so this teaser may be a poor one") }

  found = scanner.finish()
  if found.headline is some(headline) { Console.print(headline.text) }  // Bridge reopens
  if found.date is some(date) { Console.print("{date.day}, {date.source.name}") }  // 2027-01-08, metadata
  if found.paragraph is some(paragraph) { Console.print(paragraph.text) }  // It opened at
}
```

A scanner can also end a shortened text [at a word](#ending-at-a-word), and follow [rules for one site](#site-rules), which skip an element or pin a field by its class.

## What's proved, and what's only tested
The compiler proves these things for every page, however broken it is and wherever its chunks are cut:
- Stopping at the signal gives the same teaser as reading the whole page.
- The scanner takes no text from a script, a menu or a hidden block before the first closing tag of its name. Where one is inside another, that's only true of the outer one.
- The headline and the paragraph stay within their byte limits, and are valid UTF-8. But for any ellipsis, each is the start of the block that was chosen.
- When two candidates for a field are compared, one that the page declares beats any other kind.
- Feeding a chunk always ends, and never allocates memory.

These things are only tested, mostly by comparing the scanner with a plain model on random pages:
- The scanner finds the right candidates. That covers decoding the text, reading dates, and giving each candidate its source and its marks.
- A menu or a hidden block stays hidden after an inner one of the same name has closed.
- A shortened text doesn't split an accent, a flag or a joined emoji.
- The signal comes no later than it has to.

All of that is about a page as it's spelled, so a slip such as `<box hiden>` can [show hidden text or lose the teaser](#broken-pages-that-arent-reported). [The proofs](#the-proofs-in-detail) and [the tests](#the-tests-in-detail) are set out in full below. To check them, run `stet prove` and `stet test --scripts`.

## The calls
| Call | What it does |
|-|-|
| `Scanner(limits, rules, ellipsis)` | It allocates the buffers, which are about as large as the limits. Those are in bytes, and by default are 120 for the headline and 300 for the paragraph. A huge one doesn't mean no limit, and runs out of memory. The [site rules](#site-rules) can be left out, and the [ellipsis](#ending-at-a-word) is off by default |
| `feed(chunk)` | It scans any number of bytes, and returns `:needs_more` or `:can_stop`. It accepts any page, however broken |
| `finish()` | It returns the `Teaser`. Each field is none or has a `source`, and a text has `is_shortened` |
| `bytes_scanned` | It says how far the scanner has read |
| `is_given_up` | It says whether the page was *given up*, which means that the scan ended at a tag that has lost a quote, or at a hidden element whose name is too long. The signal is then `:can_stop` as usual, and the teaser comes from what was before that tag. It stays false if the signal came sooner, or if the page merely ends with something left open. Read it before `finish` |

## The markup
Pages are UTF-8, in an invented markup. It isn't HTML.

    <head>
      <title>Bridge reopens | The Gazette</title>
      <date>2027-01-08</date>
    </head>
    <menu><link to="/">Home</link></menu>
    <story>
      <headline>Harbor bridge reopens</headline>
      <para>The bridge opened at dawn, after two years of repairs &amp; delays.</para>
    </story>

| Tag | Meaning |
|-|-|
| `head` | Holds the metadata, if it comes before every other block |
| `headline`, `summary`, `date` | In the head, a declared field. In the body, a guess at one |
| `title` | In the head, the window's title. In the body, a headline |
| `para` | A paragraph |
| `story` | The page's article |
| `aside` | A sidebar, a caption or a footer |
| `box` | Any other block |
| `link`, `br` | A link, and a line break |
| `menu` | Navigation, which is never chosen |
| `script`, `style` | Code, which is never chosen. It runs up to exactly `</script>` or `</style>` |
| any other | Formatting inside a line, which is ignored |

- Names ignore case. Every element but `br` is closed, as `<x>…</x>` or `<x/>`.
- An attribute is `name`, `name=value`, `name="value"` or `name='value'`. `class` means something only to site rules, and of the rest only `hidden` means anything: it hides the element and all that's in it. A hidden element whose name is over 32 bytes ends the page, which is then given up.
- A value in single quotes is treated in every way as one in double quotes. Inside either kind, the other quote is an ordinary character. A `'` that doesn't start an attribute's value opens nothing, as in `title=Ann's`, but one that's in no value makes its tag look broken.
- A value without quotes ends at a space or at the end of its tag, even if it ends in `=` or `/`. Spaces may follow an attribute's own `=`.
- `hidden` hides nothing where an `=` comes before it in its tag, with no space or value in quotes between them. So `<link to=/a/hidden/b>` and `<para class=hidden>` are shown, as `<para class="hidden">` is. Any other `hidden` outside quotes hides, as in `<box a= hidden>`, `<box a="b"hidden>` and `<box hidden=hidden>`.
- A value in quotes may hold `<` and `>`. If one does and its tag also looks broken, a quote is taken to be missing, and the page is given up there, since the value may have swallowed the start of a script. NOTES.md says when a tag looks broken.
- A comment is `<! … !>`.
- The escapes are `&amp;`, `&lt;`, `&gt;`, `&quot;`, `&apos;`, `&nbsp;`, `&#233;` and `&#xE9;`.

## How the fields are chosen
A block is the text between two block tags, which are all the named ones but `date`, `link`, `br`, `script` and `style`. It counts as the headline or paragraph that it's in, even inside a box. The best candidate for each field wins, and the first of several equals. Candidates are ranked by their source:

| Source | Where it stands |
|-|-|
| `:metadata` | Declared in the head. The first valid one wins |
| `:site` | Pinned by the site's rules. The first one wins |
| `:story` | In a story, and in no aside |
| `:title` | The head's title, as a headline |
| `:body` | In no story or aside |
| `:aside` | In an aside |

A block of nothing but spaces and invisible marks is empty: it's no candidate, and gives its story no paragraph. The marks are Unicode's default ignorable code points, written plainly or as escapes: U+034F, U+061C, U+115F, U+1160, U+17B4, U+17B5, U+180B to U+180F, U+200C to U+200F, U+202A to U+202E, U+2060 to U+206F, U+3164, U+FE00 to U+FE0F, U+FFA0, U+FFF0 to U+FFF8, U+1BCA0 to U+1BCA3, U+1D173 to U+1D17A and U+E0000 to U+E0FFF. A block with anything else in it keeps them, and they count toward its length. The other three, U+00AD, U+200B and U+FEFF, are always dropped.

Of the blocks that stand directly in one para, summary, headline or title, or in a box that's pinned as one, only the first that isn't empty can be a candidate. So `<para>It is not true <aside>Photo</aside> that the mayor took money.</para>` gives "It is not true". The later blocks give their story no paragraph, but dates in them still count. A page doesn't say where its sentences end, so this rule has limits:
- A teaser can end in the middle of a sentence, as that one does. It doesn't count as shortened, and gets no ellipsis.
- It can still start in the middle of one whose parts don't stand directly in the same field. That goes for loose text, text in an inner box or aside, and a sentence that's split over two paras. `<para><box>It is not true</box> that the mayor took money.</para>` gives "that the mayor took money."
- A stray closing block tag ends a field, and so does the 32nd level of blocks in it. What follows is loose text, which can be chosen.
- Whole sentences after the first block are lost, even if that's only a label, or is ruled out for its links. `<para>LONDON<box/>It is open.</para>` gives "LONDON".

Guesses from the same source are ranked by marks out of 100, which are rounded up:
- Length earns marks in proportion, up to 16 bytes for a headline and 60 for a paragraph. A date has full marks.
- Marks are halved if over a third of the text is in links. A paragraph is ruled out if it's over two thirds. A date's text counts as a link there.
- Marks are halved for a date inside a link, and for loose text, which is in no `para` or `summary`.

A date's text starts with a form such as `2027-01-08`, `8 January 2027` or `Jan 8, 2027`. Whatever its source, it's valid only if it's a real day in a year from 1900 to 2099, and any other is passed over. A placeholder or a time within those years is still taken for a date, so `1970-01-01` counts, and `8 Jan 1930 GMT` gives the year 1930.

Nothing counts after the end of the first story that has a paragraph. So the signal comes there at the latest, and sooner if each field is declared, or has full marks in the story. With no site rules, a page with neither a story nor all three declarations has to be read to its end, or to a broken tag that ends it.

## Ending at a word
A text that's over its limit is shortened, and by default may end inside a word. Make the scanner with `ellipsis: true` to end it at a word, and then in "…" (U+2026). That covers the headline and the paragraph, from any source.

```stet
import news/teaser { Limits, Scanner }

fn main() {
  var scanner = Scanner(Limits { paragraph: 22 }, ellipsis: true)
  _ = scanner.feed("<headline>Bridge reopens</headline><para>The harbor bridge opened.</para>")

  found = scanner.finish()
  if found.headline is some(headline) { Console.print(headline.text) }  // Bridge reopens
  if found.paragraph is some(paragraph) { Console.print(paragraph.text) }  // The harbor bridge…
}
```

- The ellipsis takes 3 of the limit's bytes, and has no space before it. The text keeps as many whole words as fit in the rest.
- Words are split at the spaces in the text as it's shown, which include `&nbsp;` and `<br>`. Punctuation stays with its word.
- The part of a word that's left at the cut is dropped. It stays, up to its last whole character, if it starts the text or is itself over 40 bytes. So a language with few spaces keeps its teaser. It starts the text if only spaces and [invisible marks](#how-the-fields-are-chosen) come before it.
- A shortened text that's left with nothing but marks and spaces is empty, and gets no ellipsis. With the ellipsis off, it keeps the marks that fit.
- The same texts count as shortened with the setting on or off, and the others are left as they are. A page's own text may end in "…", so go by `is_shortened`.
- The setting never changes which blocks are chosen, their sources, the date, or where the signal comes.

## Site rules
A site's pages share a layout, so a wrong guess is wrong on all of them. Site rules say what the site's classes mean. Make them once, and give them to any number of scanners.

```stet
import news/teaser { Limits, Scanner, SiteRules }

fn main() {
  rules = SiteRules(skip: ["ad"], headline: ["top"], date: ["pub"], paragraph: ["lead"]) catch e {
    Log.line("the rules are refused: {e}")
    return
  }

  page = `<story class="ad"><para>Subscribe now</para></story>`
    + `<box class="big top">Bridge reopens</box><aside><date class=pub>8 Jan 2027</date></aside>`
    + `<story><para>By Ann Lee, at the harbor</para><para class="lead">It is open.</para></story>`

  var scanner = Scanner(Limits {}, rules)
  _ = scanner.feed(page)

  found = scanner.finish()
  if found.headline is some(headline) { Console.print(headline.text) }  // Bridge reopens
  if found.date is some(date) { Console.print("{date.day}, {date.source.name}") }  // 2027-01-08, site
  if found.paragraph is some(paragraph) { Console.print(paragraph.text) }  // It is open.
}
```

Any of the four lists can be empty or left out. With all of them empty, a scan is the same as with no rules. Making rules fails with a `RulesError`, which prints as a sentence:

| Refusal | When |
|-|-|
| `:empty_class` | A class is empty |
| `:bad_character(class)` | A class has anything but ASCII letters, digits, `-` and `_` |
| `:too_long(class)` | A class has over 64 characters |
| `:given_twice(class)` | A class is given twice, in one list or in two. `ad` and `Ad` are different |
| `:too_many_classes` | There are over 64 classes in all |

**An element's classes** are the words, split at spaces, in the value of each of its `class` attributes, with or without quotes. The attribute's name ignores case, and spaces may stand around its `=`. A `class` inside another value isn't an attribute. A word has to match whole and in the same case, and escapes in it aren't decoded. A page may have any number of classes, of any length.

**Skipping.** An element with a skip class is treated in every way as if it had `hidden`, whatever its other classes, and in the head too. So all that's said here of hidden elements goes for skipped ones.

**Pinning.** The other three lists pin a field, and work only outside the head. Their source is `:site`. A field's first `:site` candidate beats later ones, whatever their lengths or links, and a field with none is chosen as usual.
- A `box`, `para`, `summary`, `headline` or `title` with a headline class counts as a headline, and one with a paragraph class as a para. With both, it's a headline. On other tags these classes mean nothing.
- A block still belongs to the nearest field around it. It's from `:site` if it's inside an element that's pinned to that field, and no story or aside opens between them. The pinned element may itself be in an aside.
- An empty block is still no candidate, and nor is a field's later block. A paragraph that's over two thirds links is still ruled out.
- A `date` with a date class is from `:site` if it's valid, even in a link or an aside. On other tags a date class means nothing.

**The signal.** Nothing counts after the end of the first story that has a paragraph, pinned or not. A pinned paragraph gives its story one wherever a guess would. Before that end, a field whose list has a class is settled only by `:metadata` or `:site`, and the signal comes as soon as all three fields are settled. So if a page neither declares nor pins such a field, it's read to the end of its story.

## Broken pages that aren't reported
A slip that spells other markup is read as it's spelled. On all of these pages, `is_given_up` stays false.

These show text that was meant to be hidden:

| Slip | Example |
|-|-|
| A misspelled name | `<box hiden>secret</box>`, `<mneu>secret</mneu>` |
| A `hidden` that's joined to a value without quotes | `<box class=ad/hidden>secret</box>` |
| A `<` or `>` that ends a tag before its `hidden` | `<box when=a>b hidden><para>secret</box>` |
| Stray quotes that pair up | `<box a="b hidden c=d">secret</box>`, `<box a="b><script>say(">secret")</script>` |
| A lost `'` that pairs up with the next one in its tag | `<box a='b hidden c='d'>secret</box>` |
| A script, style or comment that isn't closed, and swallows the start of a menu or a hidden block | `<script src=a.js/><menu><script></script>secret</menu>` |
| A menu or a hidden block that's closed before one inside it | `<box hidden><menu></box>secret</menu>`, `<menu><box hidden></menu>secret</box>` |
| A slash that closes a hidden element at once | `<box hidden/>secret</box>`, `<box hidden a= to= /b/>secret</box>` |
| A skip class that's joined to a slash, or taken for the value of an empty attribute | `<box class=ad/>secret</box>`, `<box a= class=ad>secret</box>` |

These lose their teaser, or part of it:

| Slip | Example | What's lost |
|-|-|-|
| A menu or a hidden element that isn't closed. A slash that ends a value without quotes is the value's | `<menu>Home`, `<img hidden src=a.png/>` | The rest of the page |
| A script, style or comment that isn't closed | `<script src=a.js/>`, `<style>a</style >`, `<!-- note -->` | All up to the next such ending, or the rest of the page |
| A lost quote with no other of its kind after it | `<link to="/a>Home</link>`, `<link to='/a>Home</link>` | The rest of the page |
| Stray quotes that pair up | `<box a="><story><para>The story</para></story>">` | All that's between them |
| A link that isn't closed | `<link to=/feed/>` | Each paragraph up to the next `</link>` |
| An aside that isn't closed | `Welcome<aside>Ad<story><para>The story` | The story, to any text before the aside |
| A story that's closed too soon | `<story>By Ann</story><para>The story</para></story>` | The rest of the story |
| A stray `</para>`, `</box>` or `</menu>` in a declared field, which ends the head | `<head><summary>Sum</para></summary><headline>Declared</headline></head>` | The declarations after it, which count only as guesses |
| A space between an `=` and a value that has `hidden` in it | `<link to= /a/hidden/b>the report</link>` | The element's text |
| A `<` in text, before a letter | `<para>If a<b then stop</para>` | The text up to the next `<` or `>` |

## The proofs in detail
All of this holds with any site rules, and with the ellipsis on or off unless it says which. The proofs take what a page shows, and where it's given up, from src/markup.stet, and a tag's classes from src/attributes.stet. They don't cover the step from what a page shows to its candidates. The next section lists what they leave to the tests.

**The signal**
- Stopping at the signal loses nothing. No further text or tag would have changed the teaser, and nor does the end of the page. Feeding more changes nothing.
- When `feed` returns `:needs_more`, it has read the whole chunk.
- `is_given_up` is true exactly if the scan has read a tag that gives the page up, wherever the chunks are cut. It starts false, only becomes true with the signal, and never changes after that.

**Scripts, menus and hidden blocks**

The rules on what hides are in proved.stet. They're about tags that stand outside any value, script, style or comment.
- Up to the signal, the scanner finds just the text and tags that the page shows, wherever the chunks are cut.
- A script, a style or a comment shows nothing before its ending.
- A menu, or a hidden or skipped block, shows no text before the first closing tag of its name. That holds whatever is inside, and however broken the opening tag is, unless that closes itself with `/>`.
- Where one of those is inside another, only the outer one is covered. Its closing tag ends both, even if that comes too soon.
- Outside them, any other opening tag that ends in `>` hides nothing. Unless the page is given up at it, what follows shows just what it would on its own.
- The same goes for any tag that closes itself with `/>`, whatever its name and attributes. A slash that's part of a value closes nothing.
- In an opening tag, a value that holds no quote means the same in single quotes as in double. Either way, the page shows the same text, tags and pins, and if one form is given up, so is the other.
- A block holds nothing but spaces and the decoded text that it's given, and a field's text can only be a block's.

**Site rules**
- Rules that were accepted have just the classes that were given, each in its own list.
- For each tag, the scanner finds exactly which of the four lists have one of its classes, wherever the chunks are cut, and however many or long the classes are.
- A tag with a skip class has just the effect that it would have with `hidden`, which includes giving the page up. That's about one tag, and not a whole page.

**The texts**
- The headline and the paragraph are never over their byte limits, counting any ellipsis, and are always valid UTF-8.
- But for its ellipsis, each is the start of the chosen block, and all of it if that fits. `is_shortened` says which.
- With the ellipsis off, a shortened text ends just before the first character that doesn't fit, less any final space. The `unicode` library says where that character starts.
- With the ellipsis on, a shortened text is empty only if no whole word that a reader can see fits with the ellipsis. One that isn't empty has something besides spaces and invisible marks, and then "…" with no space before it. It then has every whole word that fits. If it has part of another, that part has only marks and spaces before it, or is over 40 bytes.

**The choice**
- A new candidate replaces the one that a field holds exactly if it has a better source, or the same source and more marks. So the first of equals stays.
- In that comparison, a declared value beats any pin or guess.
- Each field is returned with the source of the candidate that was kept.
- A date's year is from 1900 to 2099, whatever its source.
- A chosen text has something besides spaces and invisible marks, though that may lie past its limit. The limits never affect whether a block counts as empty.

**The vector code**
- Skimming a menu, and searching for the end of a script, give just what reading each byte would.
- A run of text that's passed on undecoded is valid UTF-8, with no escape, no two spaces in a row and no character that decoding would change.

**Time and memory**
- `feed` always ends and never allocates. No index or sum in the package goes out of range, short of a page of 64 PiB.

## The tests in detail
Nothing in this section is proved. Random pages, many of them broken, are fed in random chunks up to the signal, and compared with a plain model that reads the whole page (tests/model.tests). Other tests write a page whose answer they know, and don't use the model. teaser.tests has the cases on how fields are chosen, tests/ has a file for each other subject, and a module's own tests are beside it in src/.

**The markup and what it hides**
- Beyond the rules that are proved above, src/markup.stet and src/attributes.stet agree with the markup and the classes as they're described here. In particular, a menu or a hidden block stays hidden after an inner one of the same name has closed.
- A tag with a stray or missing quote, of either kind, doesn't reveal a script, a menu or a hidden block by swallowing its start. That test plants the secret text, and doesn't use the model. A slip that happens to spell other markup can still reveal one, as listed above.
- `<x/>` leaves nothing open, for each kind of element.
- But for the slips above, well-formed attributes that mean nothing change no teaser. That test draws their values, and doesn't use the model.
- A page is given up at just the broken tags that are described above, unless the signal came before them.

**The candidates and the choice**
- The step from what a page shows to its candidates misses nothing, and adds nothing of its own, wherever the chunks are cut. It decodes the text, places its spaces, reads all three forms of a date, passes over a field's later blocks, and gives each block and date its source and marks, pinned or not.
- Fields are chosen as described above. In particular, the sources below `:metadata` rank in the order given, nothing but a better candidate clears or replaces a field, and the years from 1900 to 2099 are accepted.
- On a well-formed page, a text counts as the field around it, and a declared field stays declared, whatever boxes, paras and menus it holds. Those tests build the page as a tree, and don't use the model.
- Only the first text that stands directly in a field is chosen, whatever splits it from the rest. That test doesn't use the model.
- A block of spaces and invisible marks changes a teaser no more than an empty one does, and the limits don't affect which block is chosen.

**Site rules**
- Rules are refused in just the cases that are listed above, and for the reasons given.
- Skipping a class gives the same teaser, and gives up the same pages, as writing `hidden` on each element that has it. No pin changes a declared field, or brings out what's in a script, a menu, or a hidden or skipped element. Those tests don't use the model.

**The texts**
- With the ellipsis on or off, the cut is at a character's end in the whole text, or just before a space, so an accent, a flag or a joined emoji isn't split.
- With the ellipsis on, the part of a word at the cut stays if it starts the text or is over 40 bytes, up to its last whole character.
- Turning the ellipsis on changes nothing but the shortened texts. That test compares two scans of each page, signal included, and doesn't use the model.

**The signal and the vector code**
- The signal isn't late, with or without pins: after a block ends without it, some rest of the page would still change the teaser. On a broken page, it has come by the next `>` if nothing more could be read.
- The vector code does pass over ordinary input, and doesn't leave it all to the slow path.

## Speed
bench/main.stet scans 5,000 made-up pages of 100 KB, from memory, in chunks of 16 KB. On one x86-64 core that takes about 10 ms, and the signal saves two thirds of the bytes. Scripts go by at about 50 GB/s, menus at 15 GB/s, visible text at 1 GB/s, and a minified list of cards, which is nearly all tags, at 0.35 GB/s. The slowest page that was tried, all stray `<`, goes at 40 MB/s. A menu that's full of `'` takes about a third longer. A tag in a menu goes no faster than a visible one if a value in single quotes holds a `"`, or ends in `=` or a space. Site rules add a pass over each tag's attributes, which a scanner with no rules doesn't make.

    stet build bench/main.stet -o tmp/bench
    tmp/bench

A small edit can change what the compiler inlines, and so slow a page that it has nothing to do with. `slow/speed.sh [COMMIT]` times pages of each kind of tag, and of escapes, against an earlier commit, with and without site rules. It fails if one is over 2% slower. It needs Linux, takes about five minutes, and isn't among the tests, since its verdict depends on timing.
