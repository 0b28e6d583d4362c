# Three Readings of One Page

This program helps an office to type up old printed notices in Nepali, using several imperfect text
recognition commands, which it calls *readers*. It pipes each scanned page to two readers, and to a
third if they differ. It lines up what they return, cuts that into short *stretches*, and votes on
each. A stretch that the vote can't settle is a *doubtful passage*, and so is any disagreement about
a number. The office gets a combined text, and a clerk checks only those passages against the scan.

The program runs on Linux. Read [its limits](#limits) before you rely on a text.

## A first example
Build the program, and put it on your PATH:

    stet release -o out/three-readings
    PATH="$PWD/out:$PATH"

You can try it without any recognition software, if you let a text file be the scan and let `sed`
make the mistakes. Run these commands in an empty folder:

    printf 'जिल्ला प्रशासन कार्यालय\n१५ दिन भित्र निवेदन दिनुहोला\n' > notice
    three-readings read -o typed -r 'one=sed s/दिन/दीन/' -r 'two=sed 1d' -r 'three=sed s/१५/१६/' notice
    cat typed/text/notice.txt

The vote mends the misspelling and the missing line, but it leaves one doubt:

    notice: 1 doubtful passage, read by one, two, three
    जिल्ला प्रशासन कार्यालय
    १५ दिन भित्र निवेदन दिनुहोला

Now take the clerk's part, and reply `A` to the question:

    three-readings review typed

`[?]` stands for the passage, and the star marks the reading that's in the text for now:

    notice
    Line 2: the readers disagree about a number
      जिल्ला प्रशासन कार्यालय [?] दिन भित्र निवेदन दिनुहोला
      *A) one: १५
       B) two: १५
       C) three: १६
    Which is on the page? (A, B, C; = to type; X to set aside; Enter to skip; Q to quit) A
    Saved.

    0 doubtful passages left

## Reading pages
A reader is any command that takes a scan on its standard input and prints UTF-8 text, as in
`-r 'tess=tesseract stdin stdout -l nep'`. List at least two, with the best first. Any after the
third stand in for those that fail. There's no shell, so put a pipeline in a script, with
`set -o pipefail`.

`read` takes any number of scans, and skips those that are finished, so you can run it again after an
interruption. `--jobs` reads several pages at once. A reader has no vote if it crashes, prints no
text, takes longer than `--timeout` (10 minutes) or prints more than `--max-bytes` (4 MiB).

If that leaves a page short of a vote, the next run reads the page again, unless the clerk has chosen
or typed an answer on it. If a reader's numbers have changed since its last try, `read` says so on
standard error. Check those against the scan, since only one of the tries gets a vote.

## Reviewing pages
`review` shows each doubtful passage with every reading of it. Each reply is saved at once, and
updates the page's text and its list of doubts. Several clerks can review at the same time, even
while pages are being read.

- `A`, `B` or `C` (or `क`, `ख` or `ग`) chooses that reading.
- `=` types the passage as it should read, as in `= राम मगर // सीता मगर`. `//` is a line break, and `=`
  alone means that nothing is there. Each word has to be a whole word that some reader found on that
  page, and one with a digit has to be from that passage. The invisible joiners needn't be typed.
- `X` sets aside a passage whose right word no reader gave. The text has the vote's version, and the
  passage stays on the list and in the count, but `review` stops asking about it.
- Enter skips the passage for now, and `Q` quits.

A reply that would leave the page with no letter or digit is refused.

`--again` also asks about the passages that have been answered or set aside. `--page NAME`, which can
be repeated, asks about and counts only those pages. A page's name is its scan's file name.

### Answering a repeated question once
Put `all` or `सबै` and a space before the reply, as in `all B`, `all = मालपोत` or `all X`. The reply then
also goes to every waiting passage where the same readers, in the same order, have the same words.
`review` says how many took it, as in `Saved: 4 passages.`

- A passage is waiting if it's doubtful and has been neither answered nor set aside. It may have been
  skipped, and may be on any page of the folder, or any that `--page` names.
- A passage with a number stays waiting, since the same misreadings can hide different numbers. Only
  `all X` reaches it.
- A passage that would refuse the reply stays waiting, as when no reader has a typed word on its page.
- Each passage gets an ordinary answer, which `--again` can change by itself. Nothing is remembered
  for pages that are read later.

## The output folder
For a scan whose file is called NAME, the folder holds these files:

| File | What it holds |
|-|-|
| text/NAME.txt | This is the combined text, with the clerk's answers so far. |
| doubts/NAME.txt | This lists the passages that are still doubtful, with every reading of each. |
| records/NAME.json | This has the readings, how they line up, and the clerk's answers. The text and the list are made from it. If you remove it, `read` starts the page afresh, and its answers are lost. |
| sums/NAME.txt | This has checksums, by which the program tells its own texts from corrections by hand. |
| edited/NAME.CHECKSUM.txt | This is a copy of a text that had been corrected by hand, and was then replaced. |

You can correct a text in an editor, and `read` leaves it alone when it skips that page. But a later
reply or a new reading replaces it, after copying it to edited/ and saying so. So correct by hand last.

If a review was cut short, run `read` again, which makes each text and list match the saved answers.

Upgrade everyone who shares a folder. A release that lacks the `=` and `X` replies takes a record for
damaged if it has either. One so old that it leaves the gap in `सूचन ा` open takes any of today's records
for damaged. They say to remove the record, which would lose its answers.

## Exit codes
Doubts aren't errors. The exit code is 1 if some page couldn't be read, or lacks a vote because a
reader failed, or has a damaged record. It's 2 for a mistake in the command line or a folder that
can't be used, and 101 if `read` couldn't print its summary.

## Limits
The program hasn't been tried with real recognition programs.

**Words and rows**
- A mistake that the first two readers both make isn't noticed, even in a number.
- Where different readers leave out neighboring words, a word that's repeated there, or a punctuation
  mark, can be lost without a question.
- A missed line can be taken for a misreading of one that resembles it, as in a list of names. If two
  readers have the line word for word, and the vote would overrule both, the clerk is asked. It can
  still be lost without a question if no two readers have it word for word as a whole line, if a
  whole line that all agree on stands between the two copies, or if the page has that line twice.
- If two readers each reorder or repeat rows, the text can gain a row that no reply removes, sometimes
  without a question.

**Layout**
- Line breaks aren't voted on. They follow the first listed reader that has the words on both sides,
  so that reader's wrong break stays, without a question.
- Inside one passage, breaks follow the reading that's used. So a speck, which is a stray letter, digit
  or bit of punctuation, can still move a word to another line, though that's rare.
- Columns and empty cells aren't kept.

**Numbers**
- No list of number words is complete, so a spelling that isn't on the program's list can be outvoted
  without a question. No Nepali speaker has checked those words or their lookalikes, which are in
  src/numbers.stet.
- छ means both "six" and "is". Directly before a danda (।) on its line it's taken as "is", so a six that
  ends a sentence can be outvoted without a question, unless another reader has a number there.
- A sign is only part of a number beside digits, so the sign in `पाँच %` can be outvoted.

**Reading**
- With four readers, reading a page again can drop a line that two of them had found.
- A quoted `|` in a reader's command, as in `tr '|' x`, is refused as if it were a pipeline. Put such
  a command in a script.

**Reviewing**
- A terminal cuts a reply at about 4 KB, which is some 250 Nepali words, and the cut reply can be
  saved. Check the text after typing a long passage.
- An answer by `all` ends the retries of every page that it reaches, so a page that lacked a vote never
  gets it.
- `all`, even `all X`, moves the corrections by hand on the pages that it reaches to edited/.
- `review` stops at a reply if text/ has been moved away.

## What is proved
`stet prove` shows that these statements hold for every input. Those about replies start from the
answer as the program understood it. The next section says where each proof stops.

- *Words.* Each text in text/ is written with the typed or chosen version of every stretch, in order.
  Each of its words was printed by one of that page's readers, or is such a word with its gaps closed
  (`सूचन ा` becomes `सूचना`). Closing changes nothing but spaces.
- *Marks.* In a new reading, no word but the first begins with a mark, such as a vowel sign, and votes
  are on whole words.
- *Agreement.* Two words agree just when Unicode holds them to be the same spelling (canonically
  equivalent). A stretch is only settled without the clerk if two readers agree on the version that's
  used. It's never doubtful if the page has two or more readers and they all agree on it.
- *Numbers.* If the page's saved readings differ in a stretch, and one of them has a number there,
  the stretch is doubtful until the clerk answers. Any word with a digit, 0 to 9 or ० to ९, is a
  number. Other scripts' digits, number words, and signs next to digits (%, +, -, − or a currency's,
  even across lines) count once they're recognized.
- *Failed readers.* Every reading that votes has words in it, and output is only made into a reading
  if its command exited with 0 and all of it arrived.
- *Reading again.* A saved page is only replaced if each of its readers still has a vote, or had the
  same numbers as one that does. A page with a typed or chosen answer isn't replaced.
- *Answers.* The page's record is safely on disk before the clerk is told that an answer is saved, or
  that a passage is set aside. Saving one passage's answer changes no other. If a record from this
  release opens, it has the answers that it was saved with, on the same words.
- *Typing.* A typed word with a digit was read in that very passage.
- *Setting aside.* A passage that's set aside is still doubtful. Reading its page again only forgets
  that it was set aside if the readings have changed.
- *Repeated questions.* `all` first saves the reply for the passage that's shown. After that it only
  changes waiting passages that have the same readers and words, so none that has been answered or
  set aside. It settles none of them in which a reader has a number. It counts the one that's shown,
  and each other whose reply was saved.
- *Blank pages.* No page is saved with a reply that would leave its text blank.

The proofs rely on three things that are checked on every call. A reading's words have to add up to
its reader's output, the stretches have to cover every reading from end to end, and each answer has
to be one that its stretch allows. A record that fails any of these counts as damaged, and a new page
or answer that did would stop the program.

## What is only tested
`stet test --scripts` tries the rest on examples, on generated pages and with simulated failures.

- *Words and marks.* Tests check where a reader's output is split into words, which characters are
  marks, which gaps close, and that no gap is left after a letter.
- *Lines.* Nothing is proved about which line a word is on. Tests check that breaks follow the first
  listed reader with the words on both sides, and that a speck which is left out between stretches
  moves no word. They also check that the clerk is asked before a line is overruled in two readers.
- *Numbers.* Tests check that other scripts' digits, number words and signs are recognized, that other
  punctuation beside digits on their line is part of the number, and that two different digits never
  count as the same spelling.
- *Questions.* Tests check that the clerk is asked about a word or a mark which only one reader found,
  and that the list and `review` show every open doubt with every reading.
- *Readers.* Tests check which readers are called, which output or text counts as blank, and that a
  reader is stopped along with all that it started.
- *Reading again.* Tests check that the two tries' readings are put together, that new ones are used
  if no vote is lost, and that `read` says when a reader's numbers have changed.
- *Replies.* Tests check that a letter picks the reading shown beside it, that the words saved are the
  ones that the clerk typed, and that a refused word changes nothing.
- *Repeated questions.* Tests check which pages `all` goes through, that it gives the reply to every
  passage that can take it, that it types no number into them, and that it prints the count.
- *Saving.* Tests check that saved answers survive crashes, power cuts, and other clerks and runs at
  the same time. They check that `read` mends a text and a list after a reply that failed, and leaves
  a correction by hand. They also check that records from this release and older ones open with their
  answers.
- *Alignment.* On made-up pages with about 6% of the words and 2% of the lines damaged by each reader,
  the result has a quarter of the best reader's errors, and one doubt for every 50 words.
