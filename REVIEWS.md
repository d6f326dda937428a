# Reviews

## 2027-01-08, at fadfa8a
**No bug found.**

### What I tried
All of it went through callers that aren't committed.
- 50,000 well-formed pages, built as trees, against a model of my own that uses another library's character boundaries. They had drawn limits, site rules, escapes, emoji, flags and several scripts, with the ellipsis on or off. Each was fed whole, a byte at a time and in drawn chunks, and every teaser matched.
- 100,000 broken pages. None crashed, the chunks changed nothing, and the ellipsis changed only shortened texts.
- About 60 pages by hand: the slips that README.md lists, odd dates, a story inside a story, and the edges of the ellipsis.
- 38 pages of 20 MB, of stray `<` or quotes, endless names or classes, deep nesting, and runs of flags, accents or joined emoji cut at 15 MB. None was slow. A page of 1 GB took the same memory as one of 1 KB.
- The package added to another project, with one set of rules shared by 2,000 tasks.

### Gaps, for the owner to decide
Each follows from README.md or NOTES.md, so none is a bug. But each could hurt a reader, and `is_given_up` stays false. The worst come first.

1. **One tag left open loses the whole page.** After `<!-- note -->`, `<!DOCTYPE page>`, `<script src=a.js/>` or `<menu>Home`, a good story gives no field. So it does after `<img class="ad" src="a.png">`, once `ad` is a skip class. Should a caller be told that a page ended inside one of these?
2. **A slip can show hidden text,** though SPEC.md says that it's never chosen. All of README.md's examples do. So do `<script>write("<script></script>secret")</script>` and `<! a <! b !> secret !>`, which end at their first ending.
3. **Single quotes aren't quotes,** and README.md's tables of slips don't name them. `<para>Read <link title='a hidden gem'>the report</link> today.</para>` gives "Read today.", which misquotes the page. With the skip class `ad`, `<box class='ad'>secret</box>` is shown.
4. **Another story can give the teaser.** `<story><para>Subscribe</para></story>` before the article ends the scan. A story that's embedded at the top of the article counts as part of it, so its headline, date and paragraph can win. A skip class mends both, if the site has one.
5. **A later heading can beat the headline.** In a story, `<headline>Read more</headline>` beats an earlier `<headline><link>Harbor bridge reopens</link></headline>`, and "What happens after this" beats "Bridge opens".
6. **A pin on a wrapper can do nothing.** With the headline class `top`, `<box class=top><para>Headline</para></box>` gives no headline, and that text as the paragraph.
7. **The ellipsis can cut a number in two,** since a no-break space splits words. `It costs 10&#x202F;000&nbsp;€ a day`, with a limit of 16, gives "It costs 10…".
8. **A field can still show nothing.** A declared headline of only U+FE0F or U+3164 beats the story's, as they aren't among the listed marks. And `&#x200F; Harbor bridge`, with a limit of 10, gives the mark and "…" (the open question in NOTES.md).
9. **Some plain dates are passed over,** such as `Friday, 1 January 2027`, `1st January 2027`, and `2027-01-01` after a direction mark. A guess then replaces the declared date. But a declared placeholder, `0001-01-01`, beats the story's real date.
10. **A huge limit ends the caller's program.** A paragraph limit of 2^40 runs out of memory in `Scanner(…)`, as README.md warns.
