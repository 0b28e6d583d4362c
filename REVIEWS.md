# Reviews

## 2027-01-08, at 4907fd7

### What was tried
All of it went through the built program.
- 9,000 made-up pages with dropped, misread, joined and split words, missed lines and specks, 3,000
  lists of names, and 90 long pages with large omissions. Some had the same content more than once.
  Those that came out with no doubts had the right words, except for a repeated line (see below), but
  not always on the right lines (bug 1).
- 3,000 pages of odd characters, reviewed with random replies. Nothing panicked.
- Readers that run away or print junk, up to `--max-bytes`. Time grew in step with size. The worst was
  111 s, for three readings of 200,000 words, one of them junk.
- `all` over 300 pages: with four clerks at once, killed partway five times, and with a record cut
  short and texts edited by hand. The counts added up, and no saved answer was lost. I found no bug
  in `all`.
- `--jobs 300` with each scan listed twice, odd file names, links, pipes as scans, a text as a scan,
  and reading again after readers had failed.

### Bugs, worst first
Below, a, b and c are the readers in the order listed, and `/` is a line break.

**1. A word or an amount is moved to another row of a list, without a question.**

    printf 'राम मगर गोरखा\nसीता थापा लमजुङ\n' > p
    three-readings read -o o -r "a=sed 's/ गोरखा//;s/^सीता/| सीता/'" -r b=cat -r 'c=sed s/x/x/' p

Reader a misses the first row's last word, and has a speck before the second row. b and c are exact.
- Right: the page as b and c have it. NOTES.md says that line breaks follow the first listed reader
  that has the words on both sides, and a doesn't have गोरखा. No reader has it on Sita's row.
- Seen: `राम मगर / गोरखा सीता थापा लमजुङ`, with 0 doubtful passages.

With a number the clerk is asked, but can't put it right. Let a have `राम मगर / | सीता थापा ७००`, and
b and c `राम मगर ५०० / सीता थापा ७००`. After `B`, or `= ५००`, the text is
`राम मगर / ५०० सीता थापा ७००`, so Ram's amount is on Sita's row. `= ५०० //` puts it on a line by itself.

Words move up, too. With `सूचना / राम बहादुर मगर | / कुमारी थापा` from a, and
`सूचना / राम बहादुर मगर / सीता कुमारी थापा` from b and c, the text is
`सूचना / राम बहादुर मगर सीता / कुमारी थापा`. Of the 9,000 pages, 25 had no doubts and wrong lines.

**2. Some spelled-out numbers are outvoted without a question.** a has `जम्मा छ्यालीस रोपनी जग्गा`
(46), and b and c have `जम्मा छ्यासी रोपनी जग्गा` (86).
- Right: a doubt. SPEC.md sends any disagreement about a number to the clerk, and NOTES.md counts
  spelled-out ones. These are everyday spellings of छयालीस and छयासी, which are on the program's list.
- Seen: the text has छ्यासी, with 0 doubtful passages.

The same happens with छ्यहत्तर against तिरहत्तर (76, 73), एक्काउन्न against छ्यासी (51, 86), and दोस्रा
against तेस्रा (second, third). README.md does warn that no Nepali speaker has checked the list, and
one should check these as well.

**3. A disagreement about a number that's found on a second try is thrown away, with no message.**
Let c fail on both tries, and b have `म्याद १५ दीन भित्र` on both. On the first, a has
`म्याद १५ दिन भित्र`. On the second, as after its settings have been mended, it has `म्याद १६ दिन भित्र`.
- Right: the clerk is asked about १६ against १५. NOTES.md says that when a page is read again, a
  reader's new reading replaces its old one. At the least, the run should say that it found other
  numbers, as it does when a number is dropped for lack of room.
- Seen: the second run only reports c's failure, and १६ is nowhere in the record. The clerk is asked
  about दिन alone. After `A` the page has १५ and 0 doubtful passages, and `read` exits with 0.

### For the owner to decide
These follow README.md or NOTES.md, or have a way round, but could hurt someone.
- **One `all` can end the retries of many pages.** With c failing, I read three pages, and gave
  `all B` for their letterhead. With c mended, `read` skipped all three and exited with 0, with no
  message. They never get their third vote, though the clerk saw only one of them.
- **`all` replaces texts that were corrected by hand, on pages that the clerk isn't looking at.** Even
  `all X` does, which changes no word. The correction is kept in edited/, and a message says so, but
  it's gone from text/. Editing by hand is the only way to finish a passage that's set aside.
- **Reading again can end a dispute about a number.** a has १५, b has १६ and c fails. If b has १५ on
  the next try, the doubt goes, with no message.
- **A line that's on the page twice can be lost.** The page is
  `सीता मगर / हरि थापा / हरि राई / हरि राई`. If a misses the second line, and b and c each miss one copy
  of the last, the text has three lines and no doubts.
- **Three things near numbers are outvoted unasked:** a's `जम्मा छ ।` against `जम्मा त ।`, the sign in
  a's `पाँच %` against `पाँच`, and where a line breaks between numbers. With `१२ / ३४` from a and `१२ ३४`
  from b and c, the text follows a. And if a and b both misread a number, c is never called.
- **A review that's killed while saving can cause a false alarm.** A later reply then says that the
  page's "text had been changed", and makes a copy in edited/, though nobody edited it.
- **A quoted `'|'` in a reader's command is refused** as if it were a pipeline, as in
  `-r "b=tr '|' x"`. Putting the command in a script gets round it.

## 2027-01-08, at 1e8baab

The code is the same as in the review above, so this one looked elsewhere.

### What was tried
All of it went through the built program.
- About 56,000 made-up lists whose readers swap, move, repeat or join lines, or read a table by
  columns (bugs 1 and 3).
- Replies through a real terminal (bug 2), and saves that fail partway (bug 4).
- Readers under `nohup`, with their environment, through /dev/stdin, with helper processes, exiting
  with 0 after a timeout, and while the program is suspended. Too few file descriptors, a full
  standard output, and very long, hidden and non-UTF-8 names. No failed reader got a vote.
- 1,800 pages that were read and answered by builds of three earlier releases. Today's build opened
  them all, wrote the same texts again, and took `all` replies on them.
- A folder of 5,000 pages of 400 words. An `all` took about 6 s, and about 20 s when it saved every
  page.

### Bugs, worst first

**1. If readers put lines in different orders, a list gains a row that no reply can remove.**

    printf 'हरि मगर\nकृष्ण तामाङ\nविष्णु राई\nकमला मगर\n' > p
    three-readings read -o o -r "a=sed '1{h;d};2G'" -r "b=sed '3{h;d};4G'" -r c=cat p

Reader a swaps the first two rows, b swaps the last two, and c is exact.
- Right: the four rows, or a question that can be answered with them. Every reader has four rows,
  with मगर twice, and each swap is one reader against two.
- Seen: `हरि मगर / कृष्ण तामाङ / हरि मगर / विष्णु राई / कमला मगर`. The only question is about the third
  row's first word: हरि, कमला or nothing. `B` lists Kamala twice instead. `C`, the exact reader, or `=`
  leaves a row with just मगर. After any of these the page has 0 doubtful passages.

Of 10,863 lists where a reordered something, b made one mistake and c was exact, 183 had a word more
often than any reader did, even with every question answered by `=`. Reading by columns does it too.

If a reader repeats a line, there may be no question at all. On `सीता राई / शिव राई / लक्ष्मी गुरुङ`, with
`a=sed 2p`, `b=sed '1{h;d};2G'` and `c=cat`, the text has शिव राई twice, though only a does.

**2. A long reply at a terminal is cut short, and can be saved that way.** Let the page be one line:
six times `क`, and then 120 times `सूचना कार्यालय राम`. Read it with `a=cat` and `b=false`, so that the
whole page is one passage. In `review`, at a terminal, paste `= ` and that line, as a clerk would to
correct one word in it.
- Right: all 366 words are saved, or the reply is refused as too long.
- Seen: `Saved.`, and the text has only the first 245 words. Nothing says that the rest is gone.

A terminal keeps about 4 KB of a line, which is some 250 Nepali words. Of 16 lengths that I tried, two
were saved like this. The rest were refused for a word that the clerk never typed, as in
`no reader has सूच on this page`. `--again` and `A` bring the lost words back, if someone notices.

**3. A speck at the end of a line makes two rows into one.**

    printf 'राम मगर\nसीता थापा\n' > p
    three-readings read -o o -r "a=sed '1s/$/ |/'" -r 'b=paste -s' -r c=cat p

- Right: two lines. NOTES.md says that line breaks follow the first listed reader that has the words
  on both sides. That's a, which breaks the line there, and so does c.
- Seen: `राम मगर सीता थापा` on one line, as only b has it, with 0 doubtful passages.

On `राम मगर ५०० / ७ सीता थापा` the clerk is asked about the speck, and `C` gives
`राम मगर ५०० ७ सीता थापा`. Unlike in the last review's bug 1, no reader has missed a word.

**4. A changed answer that fails to save stays in the text, on a page that counts as finished.** On
`म्याद १५ दिन भित्र`, with `a=cat`, `b=sed s/१५/१६/` and `c=cat -`, answer `A`. Then change the answer
with room for the text but not for the record, as on a nearly full disk:

    (trap '' XFSZ; echo B | prlimit --fsize=300 three-readings review --again o) 2>&1 | cat

It reports the error, and doesn't say `Saved.`
- Right: the text has the saved answer, १५, at least after the next `read`. README.md says that the
  star marks the reading that's in the text.
- Seen: the text has १६, while `review --again` stars १५. `read` says 0 doubtful passages, exits with
  0, and leaves the text as it is.

Deleting doubts/ before the second review has the same result.

### For the owner to decide
- **With four readers, reading again can drop a line that two readers found.** On the first try, a and
  b have `राम मगर / सीता थापा / हरि राई`, but for one spelling, and c and d fail. On the second, a and b
  fail, and c and d both miss Sita's row. It's then gone from the text and the record, with 0
  doubtful passages and no message about it. NOTES.md only protects numbers here.
- **An empty cell in a table is lost.** If a puts an amount in the second column, by tabs, and b puts
  it in the third, they agree, and the text has one space before it.
- **One page's file can stop a whole review.** `review` exits with 2 on a reply for a page whose text
  has been moved elsewhere and linked back, or whose text was edited by hand and whose name has 243
  to 250 bytes (about 82 Devanagari characters). The same happens for every page if text/ has been moved
  away, or is a link to a folder outside. For links, the message says to change package.stet.
