# teaser

A Stet package that pulls a headline, a date and an opening paragraph from a page while it downloads, and says as soon as the rest can be skipped.

## The markup
Pages are UTF-8, in an invented markup. It isn't HTML.

    <head>
      <title>Bridge reopens | The Gazette</title>
      <date>2027-01-08</date>
    </head>
    <menu><link to="/">Home</link></menu>
    <story>
      <headline>Harbor bridge reopens</headline>
      <para>The bridge opened at dawn, after two years of repairs &amp; delays.</para>
    </story>

| Tag | Meaning |
|-|-|
| `head` | Holds the metadata, if it comes before every other block |
| `headline`, `summary`, `date` | In the head, a declared field. In the body, a guess at one |
| `title` | In the head, the window's title. In the body, a headline |
| `para` | A paragraph |
| `story` | The page's article |
| `aside` | A sidebar, a caption or a footer |
| `box` | Any other block |
| `link`, `br` | A link, and a line break |
| `menu` | Navigation, which is never chosen |
| `script`, `style` | Code, which is never chosen. It runs up to exactly `</script>` or `</style>` |
| any other | Formatting inside a line, which is ignored |

- Names ignore case. Every element but `br` is closed, as `<x>…</x>` or `<x/>`.
- An attribute is `name` or `name="value"`. Only `hidden` means anything: it hides the element and all that's in it.
- A comment is `<! … !>`.
- The escapes are `&amp;`, `&lt;`, `&gt;`, `&quot;`, `&apos;`, `&nbsp;`, `&#233;` and `&#xE9;`.
