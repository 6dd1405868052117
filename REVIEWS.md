# Reviews

Both bugs below have since been mended, and so has the first case for the owner in each review.
README.md no longer consolidates before comparing. The owner decided that the rest stay as built.

## 2027-01-08, at 1e3600c

Two bugs, both in `compare`. None was found in `sort`, `why`, `explain` or `consolidate`.

### What was tried
- All five commands on 13,000 random cases, against a separate model: custom bases, every sign,
  `[before]`, marks, letters of several characters, accents typed apart, glosses, empty headwords and
  three kinds of line ending. The orders, warnings and places all agreed. The output of `sort`,
  `consolidate` and `explain`'s alphabet was also fed back in, and gave the same order.
- By hand: amended proposals, spreadsheet oddities, rules cut short, bad escapes, curly quotes,
  UTF-16, two lists joined with their byte-order marks, empty files and words, and pipes as files.
- Large input: a million entries with glosses (`sort` 2 s, `compare` 5 s), a million homographs, a
  30 MB line, 400,000 accents on one letter, and 20,000 rules (13 s at most).

### Bugs

**1. `compare` lists the letter whose rules are the same, and not the one that the proposal moves.**
The list is `njalla`, `njuolla` and `ŋa`. The old rules are the first line here, and the new are both:

    &n < nj <<< Nj <<< NJ < ŋ <<< Ŋ
    &ŋ < nj <<< Nj <<< NJ

It should list `&ŋ < nj <<< Nj <<< NJ`, and say that njalla and njuolla move. NOTES.md says that when
two letters pass each other, it "prefers to list as changed the one whose rules differ", and only
nj's do. It prints this, so the council sees neither the proposed rule nor the words that it moves:

    Letters that the new rules place differently:
      &n < ŋ <<< Ŋ

    1 of 3 words moves, and 2 more only shift to make room.

    word  old  new  now            because  was
    ŋa      3    1  before njalla  ŋ < nj   nj < ŋ

The answer is right if the first line is `&n < ŋ <<< Ŋ &n < nj <<< Nj <<< NJ`, which gives the same
alphabet. Adding `&đ < dž <<< Dž <<< DŽ` to `&d < dž <<< Dž <<< DŽ < đ <<< Đ` goes wrong too: đ is
listed.

**2. `compare` takes minutes when many words pass one very long entry.** This is rare, since it takes
something like a text pasted into the list as one line.

    : > old; echo '&n < nj' > new
    { seq 0 19999 | sed 's/^/nja/'; printf 'nu%0100000d\n' 0 | tr 0 a; } > words
    alphabet compare old new words

The list is 269 KB, and the report 2 MB, so it should take under a second: `sort` takes 0.03 s, and
`compare` 0.09 s if the last entry is just `nua`. It took 205 s.

### For the owner to decide
README.md or NOTES.md allows each of these, but they could hurt a user.

1. **A line break in a gloss cuts the entry in two, often with no warning.** With a vertical tab or
   U+2028 as the break, `vuovdi<TAB>skog<break>selger` is printed as `selger`, under s, and
   `vuovdi<TAB>skog`. The exit code is 0, and `compare` counts a word too many. A quoted cell with a
   newline is cut too, and its later columns go with the second half. There the only warning is
   about `"`. The ticket says that each gloss is printed with its own headword, exactly as written.
   Should such a gloss be kept whole, or at least get a warning? NOTES.md has this as an open question.
2. **A word can be said to move because of a changed letter that plays no part in the move.** Compare
   README.md's two proposals on `njalla`, `njuolla` and `nuvttá`. Only nuvttá is listed, and the nj
   words "only shift", though the nj rule is the whole reason. With `nuvtta`, the nj words are
   listed. Should the word whose letter decides be the one that moves?
3. **Writing a tie the other way round counts as a change.** `&z < ä = æ` and `&z < æ = ä` sort every
   word alike, but `compare` says that ä is placed differently. From `&z < ä = æ &c < č` to
   `&z < æ = ä &d < č`, it then lists `dä` as moving, and leaves out `ča` and `či`.
4. **A row with an empty headword leaves the entry above it, with no warning.** If a spreadsheet gives
   a second sense as `<TAB>selger` under `vuovdi<TAB>skog`, that row goes to the top of the sorted
   list, and nothing shows whose it was. Should it get a warning?
5. **A line of only zero-width characters is dropped as blank,** as with U+200D or U+2060, even if the
   rules place or skip them. A line of only a skipped soft hyphen is kept. README.md and NOTES.md name
   only spaces and tabs as blank. This is unlikely to matter.

## 2027-01-08, second review, at 6778213

No new bug. The code hasn't changed since the review above, so its two bugs are still open.

### What was tried
- What the reports say, on 10,000 random cases against a separate model: `explain`'s rows, `why`'s
  reasons and cited lines, and `compare`'s counts, reasons and lists of marks. The rules were spread
  over lines, with comments, quotes, escapes and six kinds of line break. All agreed.
- `sort` against ICU 72, which implements CLDR's notation, on 8,982 random sets of rules that ICU
  accepts, without marks. All gave the same order.
- Every Unicode character: in a rule, as a mark, in a headword, in a gloss and, but for NUL, in a
  word for `why`. Nothing panicked, and nothing was lost but the blank lines noted above.
- By hand: slips in quoting, words that look like options, links and folders as files, a full or
  closed output, and amendments that repeat a rule.
- Large input: five million words with marks (`sort` 19 s, `compare --all` 56 s, about 2.5 GB),
  100,000 words that share their first 300 letters, and a base of 20,000 letters.

### Another input for bug 1 above
The old rules are the first two lines here, and the new are all three:

    &z < ä <<< Ä < ö <<< Ö
    &z < å <<< Å
    &z < ä <<< Ä < ö <<< Ö

The added line moves ä and ö before å, and å's rule is the same in both. On `äijih`, `öbbe` and
`åadtjodh`, `compare` should list the added line and its two words. It lists `&ö < å <<< Å`, and
says that only åadtjodh moves.

### For the owner to decide
None of these breaks a rule in README.md or NOTES.md, but they could hurt a user. Each exits with 0.

1. **Two bare apostrophes turn a rule into one long letter, with no warning.** `&n < n' <<< N'` is the
   natural way to write README.md's letter `n'` with its capital. The apostrophes are read as quotes,
   as in CLDR, so the rule defines the one letter `n <<< N`. `sort` leaves `n'a` before `nu`, and
   `compare` says that no word moves. The only sign is that reports spell the letter as
   `n\u0020\<\<\<\u0020N`. `&n < n'` alone is refused, with advice to write `''`. Should a letter with a
   quoted sign between spaces get that advice too?
2. **A forgotten capital gets no warning if it's made of base letters.** With README.md's `&v = w`,
   the order is `wasa`, `vuovdi`, `Wasa`. With `&n < nj`, it's `Njuolla`, `nuorra`, `njuolla`. So
   names end up under another letter than their lower-case forms. Should that get a warning, as a
   forgotten Č does?
3. **Consolidating first, as README.md shows, can make `compare` list the other letter.** Add
   `&w < v <<< V` to samples/current.rules, and compare the two on `vuovdi`, `vuotna` and `watt`. It
   lists that rule and both v words. Join the same rules by `consolidate`, and it lists
   `&u < w <<< W`, which nobody proposed, and only watt. Should README.md say to join a proposal's
   files unchanged for `compare`?
4. **A second accent can take a word out of its letter.** With `&a < á &a << ạ [skip \u0301]`, the
   order is `bạ́n`, `baz`, `bán`, with no warning: the dot below has made á an a. By the first two
   rules, ICU keeps bạ́n next to bán. Will lists have such dots as well as skipped accents?
5. **`consolidate current.rules change.rules > current.rules` loses the current rules.** The shell
   empties the file first, so the program can't save them. But it accepts the empty file, and what it
   writes looks complete while holding only the change. Should `consolidate` warn of an empty file?
6. **Punctuation can crowd a missing letter out of the warning.** It lists the first 20 characters in
   Unicode order. With 20 kinds of undefined ASCII punctuation in the headwords, a missing ŋ is only
   "and 1 more". Should letters be listed first?
