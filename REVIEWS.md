# Reviews

## 2027-01-08, at 4907fd7

### What was tried
All of it went through the built program.
- 9,000 made-up pages with dropped, misread, joined and split words, missed lines and specks, 3,000
  lists of names, and 90 long pages with large omissions. Some had the same content more than once.
  Those that came out with no doubts had the right words, except for a repeated line (see below), but
  not always on the right lines (bug 1).
- 3,000 pages of odd characters, reviewed with random replies. Nothing panicked.
- Readers that run away or print junk, up to `--max-bytes`. Time grew in step with size. The worst was
  111 s, for three readings of 200,000 words, one of them junk.
- `all` over 300 pages: with four clerks at once, killed partway five times, and with a record cut
  short and texts edited by hand. The counts added up, and no saved answer was lost. I found no bug
  in `all`.
- `--jobs 300` with each scan listed twice, odd file names, links, pipes as scans, a text as a scan,
  and reading again after readers had failed.

### Bugs, worst first
Below, a, b and c are the readers in the order listed, and `/` is a line break.

**1. A word or an amount is moved to another row of a list, without a question.**

    printf 'राम मगर गोरखा\nसीता थापा लमजुङ\n' > p
    three-readings read -o o -r "a=sed 's/ गोरखा//;s/^सीता/| सीता/'" -r b=cat -r 'c=sed s/x/x/' p

Reader a misses the first row's last word, and has a speck before the second row. b and c are exact.
- Right: the page as b and c have it. NOTES.md says that line breaks follow the first listed reader
  that has the words on both sides, and a doesn't have गोरखा. No reader has it on Sita's row.
- Seen: `राम मगर / गोरखा सीता थापा लमजुङ`, with 0 doubtful passages.

With a number the clerk is asked, but can't put it right. Let a have `राम मगर / | सीता थापा ७००`, and
b and c `राम मगर ५०० / सीता थापा ७००`. After `B`, or `= ५००`, the text is
`राम मगर / ५०० सीता थापा ७००`, so Ram's amount is on Sita's row. `= ५०० //` puts it on a line by itself.

Words move up, too. With `सूचना / राम बहादुर मगर | / कुमारी थापा` from a, and
`सूचना / राम बहादुर मगर / सीता कुमारी थापा` from b and c, the text is
`सूचना / राम बहादुर मगर सीता / कुमारी थापा`. Of the 9,000 pages, 25 had no doubts and wrong lines.

**2. Some spelled-out numbers are outvoted without a question.** a has `जम्मा छ्यालीस रोपनी जग्गा`
(46), and b and c have `जम्मा छ्यासी रोपनी जग्गा` (86).
- Right: a doubt. SPEC.md sends any disagreement about a number to the clerk, and NOTES.md counts
  spelled-out ones. These are everyday spellings of छयालीस and छयासी, which are on the program's list.
- Seen: the text has छ्यासी, with 0 doubtful passages.

The same happens with छ्यहत्तर against तिरहत्तर (76, 73), एक्काउन्न against छ्यासी (51, 86), and दोस्रा
against तेस्रा (second, third). README.md does warn that no Nepali speaker has checked the list, and
one should check these as well.

**3. A disagreement about a number that's found on a second try is thrown away, with no message.**
Let c fail on both tries, and b have `म्याद १५ दीन भित्र` on both. On the first, a has
`म्याद १५ दिन भित्र`. On the second, as after its settings have been mended, it has `म्याद १६ दिन भित्र`.
- Right: the clerk is asked about १६ against १५. NOTES.md says that when a page is read again, a
  reader's new reading replaces its old one. At the least, the run should say that it found other
  numbers, as it does when a number is dropped for lack of room.
- Seen: the second run only reports c's failure, and १६ is nowhere in the record. The clerk is asked
  about दिन alone. After `A` the page has १५ and 0 doubtful passages, and `read` exits with 0.

### For the owner to decide
These follow README.md or NOTES.md, or have a way round, but could hurt someone.
- **One `all` can end the retries of many pages.** With c failing, I read three pages, and gave
  `all B` for their letterhead. With c mended, `read` skipped all three and exited with 0, with no
  message. They never get their third vote, though the clerk saw only one of them.
- **`all` replaces texts that were corrected by hand, on pages that the clerk isn't looking at.** Even
  `all X` does, which changes no word. The correction is kept in edited/, and a message says so, but
  it's gone from text/. Editing by hand is the only way to finish a passage that's set aside.
- **Reading again can end a dispute about a number.** a has १५, b has १६ and c fails. If b has १५ on
  the next try, the doubt goes, with no message.
- **A line that's on the page twice can be lost.** The page is
  `सीता मगर / हरि थापा / हरि राई / हरि राई`. If a misses the second line, and b and c each miss one copy
  of the last, the text has three lines and no doubts.
- **Three things near numbers are outvoted unasked:** a's `जम्मा छ ।` against `जम्मा त ।`, the sign in
  a's `पाँच %` against `पाँच`, and where a line breaks between numbers. With `१२ / ३४` from a and `१२ ३४`
  from b and c, the text follows a. And if a and b both misread a number, c is never called.
- **A review that's killed while saving can cause a false alarm.** A later reply then says that the
  page's "text had been changed", and makes a copy in edited/, though nobody edited it.
- **A quoted `'|'` in a reader's command is refused** as if it were a pipeline, as in
  `-r "b=tr '|' x"`. Putting the command in a script gets round it.
