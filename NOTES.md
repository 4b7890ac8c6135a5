# Notes

## Open questions
- Is it right to refuse when rules 17 and 18 can't be told apart? Some network disks, and FAT under Linux, may renumber a file that nothing has changed, which looks just like replacing it. For now `pack` says that it changed, since that loses nothing.

## Rules that must always hold
1. Every article comes back exactly as it went in.
2. Every article is stored once: none is left out, and none is stored twice.
3. No block unpacks to more than the size limit.
4. Showing an article unpacks just one block, unless the article is larger than the limit.
5. A move or a swap is kept only when the archive really gets smaller.
6. The archive is never larger than grouping the articles alphabetically would make it.
7. A damaged archive is reported as damaged, and isn't shown as wrong text. A new archive that's mixed with another is damaged, and all that's printed from it is from just one of them.
8. A new archive is saved only if every article reads back from it.
9. Every archive that an earlier version wrote still gives its articles back exactly, by `show` if `unpack` can't write their names.
10. The same articles and options give the same archive, on any number of cores.
11. No more of an archive's size is traded for speed.
12. A search finds every article that matches and no other. Its output doesn't depend on the block size, the grouping, the format or the cores.
13. Damage never makes a search print wrong text, or leave out a match without saying so.
14. Searching writes no file.
15. `show` opens only an article that the name fits, and never says that there's none when one fits.
16. Which article `show` opens doesn't depend on the block size, the grouping, the format or the cores.
17. A new archive holds the folder just as it was at one moment. Otherwise `pack` fails, and leaves the old archive as it was.
18. A folder that nothing changes is never said to have changed.
19. `pack` never saves an archive that `unpack` refuses for an article's name.

## Other rules that a user would notice
- An article is a regular file anywhere below the folder, with any bytes in it. Its name is its path below that folder.
- Names are ordered by their UTF-8 bytes, so `Zebra` comes before `ant`. But an invalid byte sorts as the private-use character U+10FE00 plus its value. So `\x80` comes after `é` and every other character in ordinary use, and before `\xff`.
- SPEC.md's "real packed total" is the size of the archive file, with its lookup table.
- Only names and contents are stored. Times, permissions and empty folders aren't.
- `pack` skips links, pipes and devices with a warning, and still exits with 0. Hidden files are articles.
- Two files with the same contents are two articles, and each is stored.
- An article over the limit fills as many whole blocks as it can, and only the rest of it is grouped with others. An empty article is in no block.
- If gathering by fingerprints doesn't beat alphabetical grouping, the moves start from the alphabetical one.
- A move or a swap stays within a batch of about 16 blocks. It's tried only if fingerprints say that it would share a further 1/(12 × effort + 1) of the size limit.
- If `pack` finds that anything below the folder was added, removed, renamed, replaced or edited meanwhile, or that the folder's path no longer leads to it, it saves nothing. It says that one such file or folder "changed while it was being packed", and exits with 2. It doesn't start again.
- That goes for links and empty folders too, and for packing to /dev/null. New permissions, a new owner or new times count as an edit. Using a pipe doesn't. Nor does making or removing a hard link outside the folder, unless the file ends up with as many links as it had.
- `pack` replaces a file that's already at the archive's path, but refuses a path that leads inside the folder that it packs.
- `pack` writes only to a regular file, and refuses a pipe or a device such as /dev/stdout. The exception is /dev/null, for which it just prints the report.
- If a new archive doesn't read back, `pack` says so, exits with 2 and leaves the old file as it was.
- `unpack` refuses a folder that exists, and leaves nothing if it fails. If it's interrupted, it leaves a hidden folder, `.partial-tree-of-NAME`, until it's run again.
- `pack` refuses, with 2 and saving nothing, if any part of an article's path starts with `.partial-tree-of-`, in any ASCII case. It names the first such path, and says to remove or rename it. A link or an empty folder of that name is no article, so it doesn't count.
- From an archive that has such articles, `unpack` writes and keeps all the others. It then names each one that it left out, in `list`'s order, and exits with 2. It doesn't read a block that only they are in.
- A damaged block spoils only its own articles. `show` prints a long article block by block, so it may print the start of one before it reports damage.
- `show` checks a block's whole checksum, but unpacks it only as far as the article goes. So only `check` and `unpack` notice a block that's been forged past that point, with a checksum to match.
- The lookup table is never searched for far repeats, however large a page is.
- The size limit is for blocks. A page of the lookup table has up to 256 names, whatever the limit.
- `list` replaces control characters in names, and bytes that aren't UTF-8.
- A word starts with a Unicode letter or number, and runs on over letters, numbers and marks. Anything else separates words, even `_`. Each invalid byte is one character, and a separator.
- To compare words, `search` decomposes each character canonically, drops U+0300 to U+036F and applies simple case folding. So `ß` isn't `ss`.
- A match may cross the blocks of a long article, but never runs from a name into a text, or between articles. Only a `*` at the very end of a term is special.
- A match's count is how many of the text's words begin a match of any term. A word that begins several counts once.
- An excerpt starts 30 characters before the text's first match, or at its line's start, and stops after 80 characters, or at the line's end. A line feed or a carriage return ends a line. With a count of 0 it's empty. Characters in names and excerpts are replaced as `list` replaces them.
- Articles whose name has every term come first, the shortest in bytes first. The others follow, the highest count first. Ties go in `list`'s order.
- `search` leaves out every article that has a piece in a damaged block, and counts them all, whether or not they'd have matched. It doesn't then say "no article matches". `--names` reads no block, so it doesn't notice.
- A block whose checksum is wrong, or that can't be unpacked, is a damaged block. An offset or a place that can't be right is damage outside the blocks, so `search` prints nothing.
- `search` warns of damage before it prints any match, so that `| head` can't hide the warning. It doesn't read a block that no article is in, which only a forged archive has.
- A search holds no article's text, but may hold the lookup table, even with tiny blocks. It searches each article on one core.
- A name fits an article if it's the article's path, but for case and accents, whole folders left off the front, and the ending left off. The ending runs from the last dot in the file's own name, unless that dot starts it. An empty name fits nothing.
- `show` compares every character of a name as `search` compares those of a word, so `≠` is `=` with an accent. No space or punctuation is dropped, and an invalid byte equals only itself.
- `show` always opens the article whose path is exactly the name, and says nothing of others that fit. Failing that, it opens the shortest path in bytes that the name fits, with ties in `list`'s order, and first says which on standard error, with how many fit if several do.
- An exact path needs one page of the lookup table. Any other name needs them all, so damage in any page gives 3, even if an article on another fits. If the chosen article's block is damaged, no other is shown in its place.
