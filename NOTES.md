# Notes

## Rules that must always hold
1. Every article is stored once, and comes back exactly as it went in. That goes for the archives of earlier versions too, by `show` if `unpack` can't write an article's name.
2. No block unpacks to more than the size limit. Showing an article unpacks just one block, unless the article is larger than the limit.
3. A move or a swap is kept only when the archive really gets smaller, and the archive is never larger than alphabetical grouping would make it.
4. No change to the program makes archives larger for the sake of speed.
5. A new archive is saved only if it holds the folder just as it was at one moment, every article reads back from it, and `unpack` accepts every name in it. Otherwise `pack` fails, and leaves the old archive as it was.
6. A folder that nothing changes is never said to have changed. But where a renumbered file can't be told from a replaced one, `pack` refuses.
7. Damage is reported. It's never shown as wrong text, and never makes a search leave out a match without saying so. A new archive that's mixed with another is damaged, and all that's printed from it is from just one of them.
8. A search finds every article that matches and no other, and writes no file.
9. `show` opens only an article that the name fits, and never says that there's none when one fits.
10. The same articles and options give the same archive, on any number of cores. What `search` prints, and which article `show` opens, don't depend on the block size, the grouping, the format or the cores.

## Other rules that a user would notice

### Packing
- Names are ordered by their UTF-8 bytes, so `Zebra` comes before `ant`. But an invalid byte sorts as the private-use character U+10FE00 plus its value. So `\x80` comes after `é` and every other character in ordinary use, and before `\xff`.
- SPEC.md's "real packed total" is the size of the archive file, with its lookup table.
- Two files with the same contents are two articles, and each is stored.
- An article over the limit fills as many whole blocks as it can, and only the rest of it is grouped with others. An empty article is in no block.
- The size limit is for blocks. A page of the lookup table has up to 256 names, whatever the limit.
- If gathering by fingerprints doesn't beat alphabetical grouping, the moves start from the alphabetical one.
- A move or a swap is tried only if fingerprints say that it would share a further 1/(12 × effort + 1) of the size limit.
- `pack` refuses an archive's path that leads inside the folder that it packs, or to a pipe or a device such as /dev/stdout. The exception is /dev/null, for which it makes every check and just prints the report.
- A change to a link or an empty folder is a change to the folder. New permissions, a new owner or new times count as an edit. Using a pipe doesn't. Nor does making or removing a hard link outside the folder, unless the file ends up with as many links as it had.
- If several articles have a reserved name, `pack` names the first. A link or an empty folder of such a name is no article, so it doesn't count.

### Reading
- `unpack` refuses a folder that exists, and leaves nothing if it fails. The hidden folder that it leaves if it's interrupted, `.partial-tree-of-NAME`, stays until it's run again.
- `unpack` names the articles that it left out for their reserved names last, in `list`'s order. It doesn't read a block that only they are in.
- `list` replaces control characters in names, and bytes that aren't UTF-8. `search` does the same in names and excerpts.

### Words and titles
- A word starts with a Unicode letter or number, and runs on over letters, numbers and marks. Anything else separates words, even `_`. Each invalid byte is one character, and a separator.
- To compare words or titles, each character is decomposed canonically, U+0300 to U+036F are dropped, and simple case folding is applied. So `ß` isn't `ss`, and in a title `≠` is `=` with an accent. There an invalid byte equals only itself.
- A match may cross the blocks of a long article, but never runs from a name into a text, or between articles. Only a `*` at the very end of a term is special.
- A match's count is how many of the text's words begin a match of any term. A word that begins several counts once.
- An excerpt starts 30 characters before the text's first match, or at its line's start, and stops after 80 characters, or at the line's end. A line feed or a carriage return ends a line. With a count of 0 it's empty.
- Among the articles whose name has every term, the shortest name comes first. There and among the paths that a title fits, length is in bytes. Every tie goes in `list`'s order.
- An empty name fits no article.

### Damage
- A block is damaged if its checksum is wrong, or it can't be unpacked. An offset or a place that can't be right is damage outside the blocks, and then `search` prints nothing.
- `show` prints a long article block by block, so it may print the start of one before it reports damage. It never shows another article in a damaged one's place.
- `show` checks a block's whole checksum, but unpacks it only as far as the article goes. So it doesn't notice a block that's been forged past that point, with a checksum to match, as `check` and `unpack` do.
- An exact path needs one page of the lookup table. A title needs them all, so damage in any page gives 3, even if an article on another fits.
- `search` counts every article that has a piece in a damaged block as left out, whether or not it would have matched, and doesn't then say "no article matches". It warns before it prints any match, so that `| head` can't hide the warning.
- `search` doesn't read a block that no article is in, which only a forged archive has.
