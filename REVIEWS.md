# Reviews

## 2027-01-08, at aee63e2

Two bugs. Everything below was seen with the built program.

### Bugs, worst first

**1. `pack` saves an archive that `unpack` refuses whole, if a file or folder's name starts with `.partial-tree-of-`.** The program leaves such a folder itself when `unpack` is interrupted.

    mkdir -p lib/.partial-tree-of-x
    echo hi > lib/.partial-tree-of-x/a
    echo Mars > lib/mars.txt
    together pack lib lib.tog
    together check lib.tog
    together unpack lib.tog out

- Right: `out` has both articles. Every article returns exactly (SPEC.md, and rule 1), and NOTES.md says that hidden files are articles. At the least, `pack` shouldn't save such an archive without a word (rule 8).
- Seen: `pack` exits with 0 and no warning, and `check` says "no damage in 2 articles". `unpack` exits with 2 and writes nothing, not even `mars.txt`. It says `can't unpack into "out": the path or the operation is invalid`, which blames the target and names no article. `show` still works, one article at a time.
- It also happens at any depth, and with `.Partial-Tree-of-b`. With no name made by hand: press Ctrl-C during `unpack big.tog library/extra`, and then pack `library`. None of that archive's 4,380 articles could be unpacked.

**2. An article that's edited in place while it grows is stored as a mix of versions, with no warning.** This writer adds a record at the end, and then puts the same number at the start, like a file with a count in its header:

    mkdir c; head -c 5000000 /dev/zero > c/f
    python3 -c "
    import os, time
    f = os.open('c/f', os.O_RDWR)
    for n in range(3000):
        v = b'%010d' % n
        os.pwrite(f, v, 5000000 + 10 * n); os.pwrite(f, v, 0); time.sleep(.001)" &
    sleep .3; together pack c c.tog
    together show c.tog f | head -c 10; echo; together show c.tog f | tail -c 10

- Right: the last number equals the first, or is 1 more, since the file is never in any other state. NOTES.md says that an article that changes "is stored as it was at one moment". Giving up with 2 would also be right.
- Seen: `pack` exits with 0 and no warning. In 10 runs of 10 the numbers were 2 or 3 apart, such as 170 and 172.
- The same happens to a file of fixed size that's written through `mmap`. With ordinary writes and a fixed size, `pack` always stored a real state or gave up.

### For the owner to decide
The first four are gaps that README.md or NOTES.md names.
- **Should an article that keeps moving be lost silently?** With one of 10,001 articles moved between folders every 2 ms, 11 runs of 30 left it out, with 0 and no warning. The other 19 gave up. At every 20 ms, none left it out.
- **Should `check` warn that an archive is in an old format?** In both old formats, a mix of two editions of one size showed text that was in neither, and `check` said "no damage". Nothing tells a user which archives need packing again. The new format caught every mix.
- **Is "only from people you trust" enough for school laptops?** A forged archive of 92 bytes made `list`, `show` and `search` take 363 MB. It used a seventieth of the largest page that's allowed.
- **Should search serve more languages?** It says "no article matches" for `火星` (Mars) in `火星是太阳系的第四颗行星。`. By the rules in NOTES.md, it also misses `Łódź` for `lodz`, and Hebrew or Arabic with vowel marks for the same word without them.
- **Should large blocks find far repeats in compressed files?** Two copies of a 1.16 MB gzip file share one block with `-b 16M`, and make an archive of 2.32 MB. The first version made 1.16 MB. README.md says that what a block's articles have in common "is stored once", and that sizes changed "a little". Copies of 3 MB of text, or of 300 KB of random bytes, were stored once.
- **Should tiny blocks be allowed?** `-b 1` on 20 MB took 43 s and 3.7 GB. README.md warns of memory only for large blocks.

### What else was tried, and held
- About 880 random collections with odd Unicode and invalid bytes, in blocks from 1 byte to 64K. Each was unpacked, and 5,000 searches and 7,000 titles agreed with a separate model. One quibble: an invalid byte in a name sorts after valid characters, so `\x80` comes after `é`.
- A small archive in each of the three formats, the old two written by the old programs. It was cut at every byte, had a bit flipped in every byte, and was mixed at every byte with an edition of another size. Nothing crashed or printed wrong text.
- Pipes, links, hard links, an archive inside its folder, other odd names, paths of 6,000 bytes or 1,500 folders, and odd options.
- Two `pack`s or two `unpack`s at once, and a killed `pack`.
- Long runs, periodic text, 50,000 copies of one article and 100,000 tiny ones, in blocks up to 16M.

## 2027-01-08, second review, at 0f57e6a

Two more bugs, both seen with the built program. The code hasn't changed since the review above, so its two still stand.

### Bugs, worst first

**3. If the folder is replaced by a new edition during `pack`, a good archive is replaced by an empty one, with exit code 0.** Here `lib` leads to the same 100 articles at every moment:

    mkdir v1; for n in $(seq 100); do seq $n 400000 > v1/$n; done
    cp -r v1 v2; ln -s v1 lib
    together pack lib lib.tog
    together pack lib lib.tog &
    sleep .1; ln -s v2 next; mv -T next lib; rm -r v1
    wait $!; echo $?; together check lib.tog

- Right: an archive of 100 articles, since none may be left out (SPEC.md, and rule 2). Giving up with 2 and keeping the old archive would also be right.
- Seen: in 10 runs of 10, `pack` exits with 0 and no warning, and the archive has no articles, or just a few. `check` says, for example, "no damage in 0 articles". The old archive is gone, and only the count in the report shows that anything is wrong.
- It needs no link: `mv lib old; mv v2 lib; rm -r old` did the same in 10 runs of 10.
- A plain `rm -r lib` during `pack` also saved an empty archive over the old one, in 5 runs of 5. Then no copy of the articles is left.

**4. An article that's renamed just once during `pack` is silently left out, if a new file takes its old name.** That's how people keep last year's version:

    mkdir lib; for n in $(seq 100); do seq $n 400000 > lib/$n; done
    echo 'Timetable for 2026' > lib/timetable
    together pack lib lib.tog &
    sleep .1; mv lib/timetable lib/timetable-2026; echo 'Timetable for 2027' > lib/timetable
    wait $!; echo $?; together search lib.tog timetable

- Right: the archive has "Timetable for 2026", as `timetable` or as `timetable-2026`. It was in the folder throughout. NOTES.md says that a renamed article "is stored under its old name or its new one", and excepts only one that's renamed twice.
- Seen: in 10 runs of 10, `pack` exits with 0 and no warning, and the archive has only "Timetable for 2027".
- There the two files are of one size. They needn't be if another file is changing too. Among 10,000 articles and a log that grew every 5 ms, one such rename at a random moment lost the article in 18 runs of 100.
- With that log, an article can also be stored twice, against rule 2. After one `mv lib/0 lib/z`, over an older `z`, the archive had the moved text under both names in 7 runs of 100.

### For the owner to decide
Each follows from what README.md or NOTES.md says.
- **Should a private file stay private?** A file of mode 600 in a folder of mode 700 went into an archive that anyone may read (644, with the usual umask), and was unpacked as 644. Nothing warns of it.
- **Should one growing file make `pack` hold everything in memory?** A collection of 5 GB took 31 MB. With a small log growing beside it, it took 5,150 MB.
- **Should search read web pages and Windows text?** It says "no article matches" for `mars` in a UTF-16 file, for `cafe` in a Windows-1252 `café` or in `caf&eacute;`, for `'red planet'` in `<b>red</b> planet`, and for a word with a soft hyphen in it. README.md doesn't warn of any of these.

### What else was tried, and held
- About 600 copies of an archive of 10,000 articles, with up to three stretches of up to 64K overwritten. `check` and `search` always gave 3, and nothing printed wrong text. Where only blocks were hit, `search` left out and counted just their articles.
- An archive that's overwritten, cut short or replaced during a search: the right answer, or 3.
- About 2,300 collections made to strain the coder (skewed bytes, Fibonacci strings, growing prefixes, trailing zeros), at sizes around the block limit. All came back exactly.
- An article of 5 GB, 1,100,000 articles, `-e 65535`, about 2,200 terms, and a term of 100 KB.
- A single rename of a file or a folder to an unused name during `pack`.
- A limit of 64 open files, a limit on file size, closed output streams, and `pack` ended by a signal.
- Reaching the packed folder through links, `..` and /dev/fd, targets with names of 255 bytes, and a link or a user's files at `.partial-tree-of-NAME`.

Unreadable files and a full disk weren't tried.
