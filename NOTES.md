# Notes

## Open questions about the spec
- Should a lost `'` give the page up when it swallows only a `hidden` or a class? In `<box a='b hidden c='d'>secret</box>`, the `hidden` is in a value, the last `'` opens nothing, and no `<` or `>` is in quotes. For now the tag is read as it's spelled, so its text is shown. With double quotes, that page is given up.

## Rules that must always hold
1. With any site rules, stopping at the signal gives the same teaser as reading the whole page.
2. Text from scripts, menus, or hidden or skipped elements is never chosen, whatever is pinned.
3. A shortened teaser stays within its byte limit, counting any ellipsis, and ends on a whole character.
4. What a page declares about itself beats any pin or guess, and each field names its true source.
5. The signal comes with the tag that settles the teaser, and no later.
6. It makes no difference where the download is cut into chunks.
7. No page, however large or broken, crashes the scanner or makes it use more memory.
8. A block that shows nothing, having only spaces and the marks that README.md lists, is never chosen, and the limits never affect which block is.
9. The scanner says that it gave up exactly when it did, wherever the chunks are cut.
10. Skipping a class gives the same teaser, and gives up the same pages, as writing `hidden` on each element that has it.
11. With no site rules, or four empty lists, classes change no answer, and don't slow the scan.
12. The ellipsis setting never changes which blocks are chosen, their sources, the date, or where the signal comes.
13. But for its ellipsis, a text is always the start of the chosen block.
14. A value that holds no quote means the same in single quotes as in double.
15. The ellipsis is only added after something that a reader can see.

## Other rules
- The markup is the one that README.md defines. It isn't HTML.
- The headline and the paragraph each have their own byte limit, and their sum limits the whole.
- A whole character is one that a reader sees, so a letter keeps its accent, and a flag or a joined emoji is kept or dropped whole.
- Metadata counts only in the page's head. Nothing after the page's story counts, not even a date when the story had none.
- A lost quote ends the page, which is given up. That's at a tag that has a `<` or `>` in quotes and also looks broken, because it lacks its `>`, a value in quotes follows no `=`, a `'` is in no value, or a name comes right after a closing quote or a slash that's in no value. The teaser comes from what was before it.
- A `"` straight after an `=` in a value without quotes counts as following an `=`, so `to=/find?q="a"` doesn't look broken. `to=/find?q= "a"` does, since the space ends the value.
- A page is given up at the first `<` or `>` from the point where its tag has both of those signs. If it ends before one comes, it has merely left a tag open.
- A slip that spells other markup is read as it's spelled, and rule 2 is about the page as it's spelled. README.md lists the slips that show hidden text or lose a teaser.
- Whitespace and control characters become single spaces, and none is left at either end of a text. Soft hyphens, zero-width spaces and byte-order marks are dropped.
- Broken UTF-8, and an escape for a number that's no character, become U+FFFD. An unknown escape, or one of over 12 bytes before its semicolon, stays as it's written.
- What's kept of a shortened text never ends in a space, even one that Unicode joins to the sign before it. It's empty if its first character doesn't fit. If only invisible marks fit, it's those with the ellipsis off, and empty with it on.
- With the ellipsis on, a text that's over its limit is cut 3 bytes short of it, and ends in "…" unless it's left empty. The part of a word at the cut is dropped, unless only marks and spaces come before it, or it's over 40 bytes. After something visible, a word of only marks is kept like any other, so the ellipsis can follow it.
- Every space ends a word, even one that Unicode joins to a sign or an accent beside it. A word's own "…" is punctuation, so a text that's cut after one ends in two.
- In a tag, a space is any byte up to 0x20. Any `"` outside quotes opens a value. A `'` that opens none is an ordinary character of the name or value that it's in, so `<box 'hidden'>` is shown.
- `hidden` hides whatever its value. The text on either side of a hidden element, a script or a comment joins up, while a menu ends the block.
- A menu or a hidden element ends only at the closing tag of its own name, which also ends all that's open inside it, even another menu or hidden element. If there's none, the rest of the page is skipped. If its name is over 32 bytes, the page is given up, unless it's empty or inside another.
- A `<` is text unless a letter, `/` or `!` follows. Inside a tag, and outside quotes, it ends that tag and starts the next.
- Only `/>` makes an element empty. A value without quotes runs up to a space or the end of the tag, and a slash or an `=` at its end belongs to it. So `<script src=/js/>` opens a script, and `<script src=/js/ />` and `<script src=a?b= />` don't. Likewise `<img hidden src=a.png/>` stays open.
- Spaces may follow an attribute's own `=`. So `<img hidden src= />` stays open, and `<script a= src= /js/>` is empty.
- The end of the page ends an open block or date, and drops an unfinished tag.
- The head ends at `</head>`, at a tag of a story or an aside, or at that of a box, a para or a menu that's outside any field. A stray `</box>`, `</para>` or `</menu>` inside a field ends it too. A declared field that holds several blocks gives its first. Loose text in the head is ignored, and so is a date inside another field there.
- A date ends at `</date>`, the next `<date>` or the end of its block. It has to be a real day from 1900 to 2099. A time or a zone after it is ignored, and a month's name is English, and may be cut to three letters or more.
- Links don't nest, and one can span blocks. A space counts as linked if the character after it is. A date counts as linked if it opens in a link, and not if it only holds one.
- A block belongs to the nearest headline, title, summary or para around it, unless a story opens between them. One of those that isn't closed ends with the block element around it. Within one, the 32nd level of block tags starts afresh, as if it were in none.
- A field inside another has its own first block, which doesn't count as the outer one's.
- A closing block tag with nothing to close ends the block and any open headline, title, summary or para, but no story or aside.
- `<box a= class=ad>` has no class: spaces may follow an `=`, so `class=ad` is the value of `a`. But `<box a= hidden>` does hide.
- A class without quotes ends where any such value does, so `<box class=ad/>` has the class `ad/`, and `<box to=a= class=ad>` has `ad`. If it runs into a `"`, it's no class. A closing tag's classes mean nothing.
- Whether a pin is outside the head depends on where its tag opens. A box or a para that ends the head is outside it. So is a date before the head, though the head can still declare a better one.
- A pinned element is closed by its own name, and otherwise ends as a headline or a para does, so its pin doesn't reach the 32nd level of block tags either. A story or an aside stops standing between a pin and a block once a block element around it has closed.
- An element with a headline class and a paragraph class pins only the headline, so a para inside it is a guess.
- Site rules with several faults are refused for the first class at fault, in the order skip, headline, date, paragraph. They're refused for their number only if no class is at fault.
