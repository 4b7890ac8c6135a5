# Notes

## Open questions
- **What is an article?** SPEC.md doesn't say. Here it's a regular file anywhere below one folder, with any bytes in it, and its name is its path below that folder.
- **Does "the real packed total" include the lookup table?** Here it does: it's the size of the archive file.
- **Which alphabet?** Names are ordered by their UTF-8 bytes, so `Zebra` comes before `ant`.

## Rules that must always hold
1. Every article comes back exactly as it went in.
2. Every article is stored once: none is left out, and none is stored twice.
3. No block unpacks to more than the size limit.
4. Showing an article unpacks just one block, unless the article is larger than the limit.
5. A move or a swap is kept only when the archive really gets smaller.
6. The archive is never larger than grouping the articles alphabetically would make it.
7. A damaged archive is reported as damaged, and isn't shown as wrong text.
