# Notes

## Rules that must always hold
1. With any site rules, stopping at the signal gives the same teaser as reading the whole page. The signal comes with the tag that settles the teaser, and no later.
2. Text from scripts, menus, or hidden or skipped elements is never chosen, whatever is pinned. That's about the page as it's spelled, and not as it was meant.
3. A text stays within its byte limit, counting any ellipsis. But for that ellipsis, it's the start of the chosen block, and ends on a whole character as a reader sees it. The ellipsis is only added after something that a reader can see.
4. What a page declares about itself beats any pin or guess, and each field names its true source.
5. It makes no difference where the download is cut into chunks.
6. No page, however large or broken, crashes the scanner or makes it use more memory.
7. A block that shows nothing, having only spaces and the marks that README.md lists, is never chosen.
8. Neither the limits nor the ellipsis setting affects which blocks are chosen. Nor does the setting change their sources, the date, or where the signal comes.
9. The scanner says that it gave up exactly when it did.
10. Skipping a class gives the same teaser, and gives up the same pages, as writing `hidden` on each element that has it.
11. With no site rules, or four empty lists, classes change no answer, and don't slow the scan.
12. A value that holds no quote means the same in single quotes as in double.

## Other rules
These are the ones that neither SPEC.md nor README.md gives.

### Tags
- A `<` is text unless a letter, `/` or `!` follows. Inside a tag, and outside quotes, it ends that tag and starts the next.
- In a tag, a space is any byte up to 0x20.
- Only `/>` makes an element empty, and only if the slash is in no value. So `<script src=/js/>` and `<img hidden src= />` stay open, while `<script src=/js/ />`, `<script src=a?b= />` and `<script a= src= /js/>` are empty.
- Any `"` outside quotes opens a value. A `'` that opens none is an ordinary character of the name or value that it's in, so `<box 'hidden'>` is shown. A tag has lost a quote if it has a `<` or `>` in quotes and also looks broken. The page is given up at the first `<` or `>` from the point where the tag has both of those signs, and if it ends before one comes, it has merely left a tag open. A tag looks broken in four cases:
  - It lacks its `>`.
  - A value in quotes follows no `=`. One that comes straight after an `=` in a value without quotes does follow one, so `to=/find?q="a"` doesn't look broken, but `to=/find?q= "a"` does.
  - A `'` is in no value.
  - A name comes right after a closing quote, or after a slash that's in no value.
- The end of the page ends an open block or date, and drops an unfinished tag.

### Hiding
- `hidden` hides whatever its value. The text on either side of a hidden element, a script or a comment joins up, while a menu ends the block.
- A menu or a hidden element ends only at the closing tag of its own name, which also ends all that's open inside it. A hidden element whose name is over 32 bytes doesn't give the page up if it's empty, or is inside a menu or another hidden element.

### Text
- Whitespace and control characters become single spaces, and none is left at either end of a text.
- Broken UTF-8, and an escape for a number that's no character, become U+FFFD. An unknown escape, or one of over 12 bytes before its semicolon, stays as it's written.
- A shortened text is empty if its first character doesn't fit. Every space ends a word, and what's kept never ends in one, even if Unicode joins it to a sign or an accent beside it. A word's own "…" is punctuation, so a text that's cut after one ends in two. After something visible, a word of only marks is kept like any other, so the ellipsis can follow it.

### Blocks, links and dates
- The head ends at `</head>`, at a tag of a story or an aside, or at that of a box, a para or a menu that's outside any field. Loose text in the head is ignored, and so is a date inside another field there. A declared field that holds several blocks gives its first.
- A block belongs to the nearest headline, title, summary or para around it, unless a story opens between them. One of those that isn't closed ends with the block element around it. Within one, the 32nd level of block tags starts afresh, as if it were in none.
- A field inside another has its own first block, which doesn't count as the outer one's.
- A closing block tag with nothing to close ends the block and any open headline, title, summary or para, but no story or aside.
- Links don't nest, and one can span blocks. A space counts as linked if the character after it is. A date counts as linked if it opens in a link, and not if it only holds one.
- A date ends at `</date>`, the next `<date>` or the end of its block. A time or a zone after it is ignored. A month's name is English, and may be cut to three letters or more.

### Site rules
- A class without quotes ends where any such value does, so `<box class=ad/>` has the class `ad/`, and `<box to=a= class=ad>` has `ad`. If it runs into a `"`, it's no class. A closing tag's classes mean nothing.
- Whether a pin is outside the head depends on where its tag opens. A box or a para that ends the head is outside it. So is a date before the head, though the head can still declare a better one.
- A pinned element is closed by its own name, and otherwise ends as a headline or a para does, so its pin doesn't reach the 32nd level of block tags either. A story or an aside stops standing between a pin and a block once a block element around it has closed.
- An element with a headline class and a paragraph class pins only the headline, so a para inside it is a guess.
- Site rules with several faults are refused for the first class at fault, in the order skip, headline, date, paragraph. They're refused for their number only if no class is at fault.
