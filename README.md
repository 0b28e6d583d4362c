# Three Readings of One Page

Pipes each scanned page to two text recognition commands, and to a third if they differ. It lines up
what they return, votes on each stretch, and asks a clerk only about what the vote can't settle. It
runs on Linux.

## Using it
Build it with `stet release -o out/three-readings`, and put out/ on your PATH.

A reader is any command that takes a scan on its standard input and prints UTF-8 text, as in
`-r 'tess=tesseract stdin stdout -l nep'`. List the best first. Any after the third stand in for
those that fail. There's no shell, so put a pipeline in a script, with `set -o pipefail`.

To try it without any, let a text file be the scan, and `sed` make the mistakes:

    printf 'जिल्ला प्रशासन कार्यालय\n१५ दिन भित्र निवेदन दिनुहोला\n' > notice
    three-readings read -o typed -r 'one=sed s/दिन/दीन/' -r 'two=sed 1d' -r 'three=sed s/१५/१६/' notice
    cat typed/text/notice.txt typed/doubts/notice.txt

The vote mends the misspelling and the missing line, but the number is for the clerk:

    जिल्ला प्रशासन कार्यालय
    १५ दिन भित्र निवेदन दिनुहोला
    1 doubtful passage, read by one, two, three

    Line 2: the readers disagree about a number
      जिल्ला प्रशासन कार्यालय [?] दिन भित्र निवेदन दिनुहोला
      *A) one: १५
       B) two: १५
       C) three: १६

The star marks the reading that's in the text for now. To go through the list:

    three-readings review typed

Answer with A, B or C (or क, ख or ग). Each answer is saved at once, and updates the text and the
list. If no reading is right, there are two other replies:
- `=` types the passage as it should read, as in `= राम मगर // सीता मगर`. `//` is a line break, and `=`
  alone means that nothing is there. Each word has to be a whole word that some reader found on that
  page, and one with a digit has to be from that passage. The invisible joiners needn't be typed.
- `X` sets aside a passage whose right word no reader gave. The text has the vote's version, and the
  passage stays on the list and in the count, but `review` stops asking about it.

A reply that would leave the page with no letter or digit is refused.

To answer a repeated question once, put `all` or `सबै` and a space before the reply: `all B`,
`all = मालपोत` or `all X`. It then also goes for every waiting passage where the same readers, in the
same order, have the same words, and `review` says how many took it, as in `Saved: 4 passages.`
- A passage is waiting if it's doubtful and has been neither answered nor set aside. It may have been
  skipped, and may be on any page of the folder, or any that `--page` names.
- One with a number stays waiting, since the same misreadings can hide different numbers. Only `all X`
  reaches it.
- One that would refuse the reply stays waiting, as when no reader has a typed word on its page.
- Each is then an ordinary answer, which `--again` can change by itself. Nothing is remembered for
  pages that are read later.

`--again` also asks about the passages that have been answered or set aside. `--page NAME`, which can
be repeated, asks about and counts only those pages. A page's name is its scan's file name.

`read` takes any number of scans, and skips those that are finished, so run it again after an
interruption. `--jobs` reads several pages at once. A reader that takes over `--timeout` (10
minutes) or prints over `--max-bytes` (4 MiB) has failed. A clerk can review while pages are being
read.

A page that lacks a vote is read again by the next run. If a reader's numbers have changed, `read`
says so on standard error. Check those against the scan, since only one try gets a vote.

Run `read` after a review that was cut short, too. It makes each text and list match the saved
answers, but leaves a text that was corrected by hand. It tells them apart by the checksums in sums/.

The exit code is 1 if some page couldn't be read, or lacks a vote because a reader failed, or has a
damaged record. It's 2 for a mistake in the command line or a folder that can't be used, and 101 if
`read` couldn't print its summary. Doubts aren't errors.

Upgrade everyone who shares a folder. The last release takes a record for damaged if it has a typed
answer or a passage that's set aside, and older ones take any of today's for damaged. They say to
remove it, which would lose its answers.

## How sure it is
A page's readings are lined up and cut into *stretches*, each of which gets its own vote. A doubtful
passage is a stretch that goes to the clerk.

**Proved:**
- *Words.* Each text in text/ is written with the typed or chosen version of every stretch, in order.
  Each of its words was printed by one of that page's readers, or is such a word with its gaps closed
  (`सूचन ा` becomes `सूचना`). Closing changes nothing but spaces. Which gaps close, and finding the
  spaces in a reader's output, are only tested. Nothing is proved about which line a word is on.
- *Typing.* A typed word with a digit was read in that very passage.
- *Setting aside.* A passage that's set aside is still doubtful. Reading its page again only forgets
  that it was set aside if the readings have changed.
- *Numbers.* If the page's saved readings differ in a stretch, and one of them has a number there,
  the stretch is doubtful until the clerk answers. Any word with a digit, 0 to 9 or ० to ९, is a
  number. Other scripts' digits, number words, and signs next to digits (%, +, -, − or a currency's,
  even across lines) count once they're recognized. Recognizing them is only tested. No list of
  number words is complete, so a spelling that isn't on this one can be outvoted without a question.
- *Agreement.* Two words agree just when Unicode holds them to be the same spelling (canonically
  equivalent). That this never makes two different digits the same is only tested. A stretch is only
  settled without the clerk if two readers agree on the version that's used. It's never doubtful if
  the page has two or more readers and they all agree on it.
- *Marks.* In a new reading, no word but the first begins with a mark, and votes are on whole words.
  Which characters are marks, and that no gap is left after a letter, are only tested.
- *Failed readers.* Every reading that votes has words in it, and output is only made into a reading
  if its command exited with 0 and all of it arrived.
- *Reading again.* A saved page is only replaced if each of its readers still has a vote, or had the
  same numbers as one that does. That the two tries' readings are put together, and that new
  ones are used if no vote is lost, are only tested. If one reader gives different numbers on two
  tries, only one try is kept. That `read` then says so is only tested too.
- *Answers.* The page's record is safely on disk before the clerk is told that an answer is saved, or
  that a passage is set aside. Saving one passage's answer changes no other, and a page with a typed
  or chosen answer isn't replaced by a new reading. If a record from this release opens, it has the
  answers that it was saved with, on the same words. That it does open is only tested.
- *Repeated questions.* `all` first saves the reply for the passage that's shown. After that it only
  changes waiting passages that have the same readers and words, so none that has been answered or
  set aside. It settles none of them in which a reader has a number. It counts the one that's shown,
  and each other whose reply was saved. Which pages it goes through, that it gives the reply to every
  passage that can take it, that it types no number into them, and printing the count, are only
  tested.
- *Blank pages.* No page is saved with a reply that would leave its text blank. What counts as blank
  is only tested.

The proofs about replies start from the answer as the program understood it. That a letter picks the
reading shown beside it, that the words saved are the ones that the clerk typed, and that a refused
word changes nothing, are only tested.

**Checked on every call,** which the proofs rely on: that a reading's words add up to its reader's
output, that the stretches cover every reading from end to end, and that each answer is one that its
stretch allows. A record that fails any of these counts as damaged, and a new page or answer that did
would stop the program.

**Only tested,** besides what's named above:
- That other punctuation beside digits, on their line, is part of the number, that a word or a mark
  which only one reader found is asked about, and that the list and `review` show every open doubt
  with every reading.
- That a line which two readers have isn't overruled in both without a question (see below).
- That line breaks follow the first listed reader with the words on both sides, and that a speck which
  is left out moves no word. They aren't voted on, so that reader's wrong break stays, unasked.
- Which readers are called, which output counts as nothing, and stopping readers with all that they
  started.
- That saved answers survive crashes and power cuts, and other clerks and runs at the same time.
- That `read` mends a text and a list after a reply that failed, and leaves a correction by hand.
- That records from earlier releases still open with their answers.
- How good the alignment is. On made-up pages with about 6% of the words and 2% of the lines damaged
  by each reader, the result has a quarter of the best reader's errors, and one doubt for every 50
  words. It hasn't been tried with real recognition programs.

A mistake that the first two readers both make isn't noticed, even in a number. And where different
readers leave out neighboring words, a word that's repeated there, or a punctuation mark, can be lost
without a question.

छ means both "six" and "is". Directly before a danda (।) on its line it's taken as "is", so a six that
ends a sentence can be outvoted without a question, unless another reader has a number there. No
Nepali speaker has checked the number words or their lookalikes, which are in src/numbers.stet.

A missed line can be taken for a misreading of one that resembles it, as in a list of names. If two
readers have the line word for word, and the vote would overrule both, the clerk is asked. It can
still be lost without a question if no two readers have it word for word as a whole line, if a
whole line that all agree on stands between the two copies, or if the page has that line twice.
