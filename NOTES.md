# Notes

## Open questions about the spec
- **What is the markup?** The spec only says that it's invented. README.md defines one, with tags in angle brackets. It isn't HTML.
- **Is the byte limit for the whole teaser, or for each text?** The headline and the paragraph each have their own, so that a long headline can't crowd out the paragraph. Their sum limits the whole.
- **What is a whole character?** One that a reader sees, so a letter keeps its accent, and a flag or a joined emoji is kept or dropped whole.
- **May metadata come anywhere?** Only in the page's head. If it could come last, no page without it could ever be cut short. For the same reason, nothing after the page's story counts, not even a date when the story had none.

## Rules that must always hold
1. Stopping at the signal gives the same teaser as reading the whole page.
2. Text from scripts, menus or hidden blocks is never chosen.
3. A shortened teaser stays within its byte limit and ends on a whole character.
4. What a page declares about itself beats any guess, and each field names its true source.
5. The signal comes with the tag that settles the teaser, and no later.
6. It makes no difference where the download is cut into chunks.
7. No page, however large or broken, crashes the scanner or makes it use more memory.
