# Reviews

## 2027-01-08, at fadfa8a
**No bug found.**

### What I tried
All of it went through callers that aren't committed.
- 50,000 well-formed pages, built as trees, against a model of my own that uses another library's character boundaries. They had drawn limits, site rules, escapes, emoji, flags and several scripts, with the ellipsis on or off. Each was fed whole, a byte at a time and in drawn chunks, and every teaser matched.
- 100,000 broken pages. None crashed, the chunks changed nothing, and the ellipsis changed only shortened texts.
- About 60 pages by hand: the slips that README.md lists, odd dates, a story inside a story, and the edges of the ellipsis.
- 38 pages of 20 MB, of stray `<` or quotes, endless names or classes, deep nesting, and runs of flags, accents or joined emoji cut at 15 MB. None was slow. A page of 1 GB took the same memory as one of 1 KB.
- The package added to another project, with one set of rules shared by 2,000 tasks.

### Gaps, for the owner to decide
Each follows from README.md or NOTES.md, so none is a bug. But each could hurt a reader, and `is_given_up` stays false. The worst come first.

1. **One tag left open loses the whole page.** After `<!-- note -->`, `<!DOCTYPE page>`, `<script src=a.js/>` or `<menu>Home`, a good story gives no field. So it does after `<img class="ad" src="a.png">`, once `ad` is a skip class. Should a caller be told that a page ended inside one of these?
2. **A slip can show hidden text,** though SPEC.md says that it's never chosen. All of README.md's examples do. So do `<script>write("<script></script>secret")</script>` and `<! a <! b !> secret !>`, which end at their first ending.
3. **Single quotes aren't quotes,** and README.md's tables of slips don't name them. `<para>Read <link title='a hidden gem'>the report</link> today.</para>` gives "Read today.", which misquotes the page. With the skip class `ad`, `<box class='ad'>secret</box>` is shown.
4. **Another story can give the teaser.** `<story><para>Subscribe</para></story>` before the article ends the scan. A story that's embedded at the top of the article counts as part of it, so its headline, date and paragraph can win. A skip class mends both, if the site has one.
5. **A later heading can beat the headline.** In a story, `<headline>Read more</headline>` beats an earlier `<headline><link>Harbor bridge reopens</link></headline>`, and "What happens after this" beats "Bridge opens".
6. **A pin on a wrapper can do nothing.** With the headline class `top`, `<box class=top><para>Headline</para></box>` gives no headline, and that text as the paragraph.
7. **The ellipsis can cut a number in two,** since a no-break space splits words. `It costs 10&#x202F;000&nbsp;€ a day`, with a limit of 16, gives "It costs 10…".
8. **A field can still show nothing.** A declared headline of only U+FE0F or U+3164 beats the story's, as they aren't among the listed marks. And `&#x200F; Harbor bridge`, with a limit of 10, gives the mark and "…" (the open question in NOTES.md).
9. **Some plain dates are passed over,** such as `Friday, 1 January 2027`, `1st January 2027`, and `2027-01-01` after a direction mark. A guess then replaces the declared date. But a declared placeholder, `0001-01-01`, beats the story's real date.
10. **A huge limit ends the caller's program.** A paragraph limit of 2^40 runs out of memory in `Scanner(…)`, as README.md warns.

## 2027-01-08, at 7b04d98
**One bug found.**

### Bug: `/>` doesn't close an element after a value without quotes that ends in `=`
An address ends that way if it has base64 padding or an empty parameter. The page then loses its teaser, or shows text from a menu or a hidden block. `is_given_up` stays false, and the chunks make no difference.

STORY stands for `<story><headline>Bridge reopens</headline><para>It is open.</para></story>`. To see these, pipe them to the demo, but for the one that needs a skip class.

| Input | The right answer | What it gave |
|-|-|-|
| `<script src=a.js?v=YQ== /><menu><script></script>secret</menu>` | No field | The paragraph "secret" |
| `<script src=a.js?v=YQ== /><box hidden><script></script>secret</box>` | No field | The paragraph "secret" |
| `<script src=a.js?v=YQ== />`STORY | "Bridge reopens" and "It is open.", from `:story` | No field |
| `<script src=a.js?v=YQ== async/>`STORY | The same | No field |
| `<img hidden src=/pixel?id= />`STORY | The same | No field |
| `<img src=/p?id= hidden/>`STORY | The same | No field |
| `<img class=ad src=/pixel?id= />`STORY, with the skip class `ad` | The same | No field |
| `<link to=/feed?tag= />`STORY | The same | No paragraph |
| `<aside to=a= />`STORY | The same | Both from `:aside` |

**Why.** SPEC.md says that text from menus or hidden blocks is never chosen, and these pages close every element. NOTES.md says that a value without quotes "runs up to a space", so that `<script src=/js/ />` opens no script. Each `/>` here comes after that space. Spaces may follow an attribute's own `=`, but this `=` is part of a value. NOTES.md says that a space ends such a value too, since `<box to=a= class=ad>` has the class `ad`, and the program agrees with that. With `v=YQ` in place of `v=YQ==`, the first and third pages give the right answer.

### What I tried
I looked where the first review didn't, through a caller that isn't committed.
- 315,460 well-formed tags, built from known attributes: every list of up to three from 28 forms, with four names and four endings. The 5,460 wrong answers were all the bug above.
- Every code point, written plainly and as both kinds of escape, and 104,976 runs of bytes at the edges of UTF-8, against another decoder.
- 1.2 million cuts, at every limit of drawn texts, with the ellipsis on and off, against another library's character boundaries. The texts had Indic conjuncts, Hangul jamo, prefixed signs, keycaps and tag characters.
- 77,220 dates: days 0 to 32 of each month in 13 years, in five spellings, alone and before a time or a digit.
- Each block tag, and `date` and `link`, opening, closing and empty, in the head and in a declared field, to see which end the head.
- 60,000 drawn pages, with empty chunks, feeding after the signal, and a copy of the scanner fed and finished before each chunk. None of that changed an answer, and nor did cutting the page at `bytes_scanned`.
- About 60 pages by hand, among them downloads cut short, other encodings, and a head inside a head.

### More gaps, for the owner to decide
I count none as a bug, but each could hurt a reader, and `is_given_up` stays false. The worst come first.

1. **A teaser can start in the middle of a sentence.** An aside or a menu splits a para into two blocks, which compete. `<para>It is not true <aside>Photo</aside> that the mayor took money.</para>` gives "that the mayor took money.", not shortened.
2. **A date that the story only mentions can beat its own.** `<story><para>It first opened on <date>1 May 1932</date>.</para><date>2027-01-08</date></story>` gives 1932-05-01. In the head, a date inside a summary is ignored.
3. **A time can be read as a year.** `<date>8 Jan 1430 GMT</date>` gives 1430-01-08.
4. **A download that's cut short looks whole.** `<para>The mayor was found` gives that text, not shortened. Only the caller can know that it was cut.
5. **One stray closing tag can undo the declarations after it.** In `<head><summary>Sum</para></summary><headline>Declared</headline></head>`, the `</para>` ends the head, so the headline is from `:body` and a story's beats it. `</box>` and `</menu>` do the same. NOTES.md ends the head at the tag of a para "that's outside any field", and doesn't say that a stray one inside a field counts.
6. **Other ways of hiding aren't seen.** `<box style="display:none">secret</box>` and `<box aria-hidden="true">secret</box>` give "secret".
7. **Old Windows escapes vanish.** `don&#146;t pay &#128;5` gives "don t pay 5", since those numbers are control characters.
8. **Markup can become the paragraph.** A page in UTF-16 gives its tags and its script as text. And `<?xml version="1.0" encoding="UTF-8"?>` is text, which beats `<para>It is open.</para>` on a page with no story.
