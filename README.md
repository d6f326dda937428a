# teaser

A Stet package that pulls a headline, a date and an opening paragraph from a page while it downloads, and says as soon as the rest can be skipped.

## The markup
Pages are UTF-8, in an invented markup. It isn't HTML.

    <head>
      <title>Bridge reopens | The Gazette</title>
      <date>2027-01-08</date>
    </head>
    <menu><link to="/">Home</link></menu>
    <story>
      <headline>Harbor bridge reopens</headline>
      <para>The bridge opened at dawn, after two years of repairs &amp; delays.</para>
    </story>

| Tag | Meaning |
|-|-|
| `head` | Holds the metadata, if it comes before every other block |
| `headline`, `summary`, `date` | In the head, a declared field. In the body, a guess at one |
| `title` | In the head, the window's title. In the body, a headline |
| `para` | A paragraph |
| `story` | The page's article |
| `aside` | A sidebar, a caption or a footer |
| `box` | Any other block |
| `link`, `br` | A link, and a line break |
| `menu` | Navigation, which is never chosen |
| `script`, `style` | Code, which is never chosen. It runs up to exactly `</script>` or `</style>` |
| any other | Formatting inside a line, which is ignored |

- Names ignore case. Every element but `br` is closed, as `<x>…</x>` or `<x/>`.
- An attribute is `name` or `name="value"`. Only `hidden` means anything: it hides the element and all that's in it.
- A comment is `<! … !>`.
- The escapes are `&amp;`, `&lt;`, `&gt;`, `&quot;`, `&apos;`, `&nbsp;`, `&#233;` and `&#xE9;`.

## How the fields are chosen
A block is the text between two block tags, which are all the named ones but `date`, `link`, `br`, `script` and `style`. The best candidate for each field wins, and the first of several equals. Candidates are ranked by their source:

| Source | Where it stands |
|-|-|
| `:metadata` | Declared in the head. The first valid one wins |
| `:story` | In a story, and in no aside |
| `:title` | The head's title, as a headline |
| `:body` | In no story or aside |
| `:aside` | In an aside |

Guesses from the same source are ranked by marks out of 100, which are rounded up:
- Length earns marks in proportion, up to 16 bytes for a headline and 60 for a paragraph. A date has full marks.
- Marks are halved if over a third of the text is in links. A paragraph is ruled out if it's over two thirds. A date's text counts as a link there.
- Marks are halved for a date inside a link, and for loose text, which is in no `para` or `summary`.

A date's text starts with a form such as `2027-01-08`, `8 January 2027` or `Jan 8, 2027`.

Nothing counts after the end of the first story that has a paragraph. So the signal comes there at the latest, and sooner if each field is declared, or has full marks in the story. A page with neither a story nor all three declarations has to be read to its end.
