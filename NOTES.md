# Notes

## Rules that must always hold
1. Every word in a transcription was read on that page by at least one reader. Closing a gap before
   a mark is the only change ever made to a reader's word, and the clerk can't put in another. A
   typed word with a digit was read in that very passage.
2. If the readers disagree about a number, the clerk is asked, even when it's two against one.
3. A reader that crashes or returns nothing has no vote. A page that nobody could read is reported,
   and is never written out as a blank page. Nor is a reply saved that would leave a page blank.
4. The clerk isn't asked about what two or more readers all agree on, and sees every reading of what
   is asked.
5. A letter is never parted from its marks by a vote, or written apart from them on a newly read
   page.
6. Once the clerk has been told that an answer is saved, it isn't lost to a crash, to another run,
   to another clerk or to a later release, whether it was typed or chosen. A refused reply changes
   nothing.
7. On a newly read page, a line that two readers have word for word is never overruled in both
   without a question, unless a line that all agree on stands between them.
8. A passage that's set aside is never counted as settled.
9. Outside the passage that's shown, no reply settles a number, or changes a passage that has been
   answered or set aside. The count that `all` prints is of the passages whose reply has been saved.
10. After `read` reports a page, its text has the saved answers, unless someone has corrected it by
    hand.
11. A speck that's left out of the text never moves a word to another line. README.md gives the one
    known exception, inside a passage.

## Other rules
These are the ones that neither SPEC.md nor README.md gives.

### Readers and scans
- With just two readers listed, every difference goes to the clerk. If only one reader could read a
  page, the whole page is one doubt. The same command can't be listed twice.
- Output with no letter or digit counts as nothing, so a page that really is blank is reported as
  unread. Those in a terminal's escape sequences don't count. Output that isn't UTF-8 is a failure,
  and so is leaving a process running.
- A scan is refused if the folder has a different one of the same name.

### Words and the vote
- Words are compared in Unicode's NFC form, but written as their reader encoded them.
- A mark that follows a space or a line break joins the word before it, on that word's line. After a
  letter or a mark, the gap is closed, and the closed word is what's compared, written and shown.
  Invisible characters in the gap stay, and don't keep it open. After anything else, one space stays.
- Two readers outvote one on anything but a number. But if two have nothing where the third has
  words, the words are left out for now and the clerk is asked. A lone letter or mark counts as a
  word there, and stray punctuation is just dropped.
- With no majority, the text has the version of the first listed reader that has any words there.
- If two readers would each be outvoted on the same word, with nothing that all agree on in between,
  the clerk is asked about that whole passage.
- For rule 7, a line is overruled if the vote changes, drops or adds a word in it unasked. A word
  that's added at either end counts, unless the other readers break the line there. The clerk gets
  one passage, with the whole of both copies. A line that all agree on has to be a whole line for
  every reader.

### Numbers
- ५ and 5 differ. Names of months, and Roman numerals in ordinary letters, aren't numbers.
- A run of punctuation beside digits, on their line, is part of the number. Across lines, only a run
  of signs is. A sign is a word with no letters that holds %, +, -, − or a currency sign.
- A number that's spelled out, in Nepali or English, is a number. So is a word that has one in it,
  such as तीनमहिने, unless it's a listed lookalike such as छलफल. छ and the English numbers only count at
  the start of a word, or after punctuation in it. Neither `छ।` nor `छ ।` counts.
- Where a number word has छय, बय, त्रि or एका, its spelling with छ्य or छिय, ब्य, तिर or एक्का counts too.
  Other words that begin so, such as ब्याज and तिर, don't.
- Number words are looked for in the closed word, and don't count if a mark changes their last letter
  (छोरा), except as in सातौँ and सातै. But one that a strayed ि follows still counts, as in `पाँच िदन`,
  since that sign may belong to the next letter.

### Line breaks
- Inside a stretch, the breaks are those of the version that's used. Between two, a reader has a say
  if it has the words on both sides, whatever specks it has between them. A speck is punctuation, or
  a word of one letter or digit.
  - The first listed reader with a say decides. But if it misread either word, or has whole words
    between them, it can't overrule two that have just those words.
  - A reader that has a speck in place of either word has no say, unless it's one digit for another,
    or the word was typed and no reader has more there.
  - A line that's all left out leaves a blank one only if each reader with a say has a line there too,
    and either one of those is blank or all the readers have a say. So `=` alone, for what every
    reader has as a whole line, leaves a blank line, though `= //` leaves none.
- A typed `//` is always a line break, even if a reader has it as a word. Two or more make one blank
  line. At a passage's end they replace the readers' break, and if two passages both type one where
  they meet, the larger is used.
- Runs of spaces, and of blank lines, become one. A page never begins or ends with a blank line.

### Replies
- A typed passage is split into words as a reader's output is, and they're compared as in the vote.
  Only if no reading has a word will one do that differs by the joiners U+200C and U+200D. The text
  gets the first match in the first listed reading that has one, as that reader encoded it.
- Setting aside withdraws any earlier answer, and is saved as safely as an answer. The passage is then
  doubtful even if today's rules wouldn't ask about it. Like any other reply, it's refused if the text
  would then have no letter or digit, counted as in a reader's output.
- If two clerks answer or set aside the same passage at once, the first reply stands and the second
  clerk is told.
- `review --page` takes its pages in the folder's order, and each only once.
- `all`, followed by any run of spaces or tabs, holds each passage to the rules for a reply of its own.
  So typed words are written as they were read on that passage's page.
  - It reaches the pages that are in the folder when the reply is given, even those that were read
    since the review began, and passes over a damaged record.
  - It also leaves a passage waiting if the typed words would make a number there, as पाँच does anywhere
    and % does beside digits. If the reply would leave a page blank, that page's last such passage
    stays waiting, or all of them if that isn't enough. None that stays waiting gets a message.
  - If a file can't be read or written, it prints the count so far, and the review stops with that
    error.
  - `review --again` goes on to show the passages that it has just answered.

### Reading a page again
- A reader's new reading replaces its old one. Other readers' old readings still vote, with their gaps
  closed, if they differ from the new ones and that makes at most three. But the saved page stays:
  - if a number would be dropped for lack of room, and then the run says so
  - if the try neither finishes the page nor gains it a vote, and either would lose a vote or has only
    the same output, even under another reader's name.
- A reader's changed numbers are reported whichever reading is kept, and don't change the exit code.
- What was set aside is asked about afresh once the page's readings change.

### Saved pages
- A saved page keeps the words, gaps and stretches that it was read with, so a word that was saved with
  a gap is typed with that gap. Its doubts and line breaks follow today's rules, and a `read` that
  skips it brings its list up to date, and its text unless that was corrected by hand.
- An answer stands even if its passage would no longer be asked about, and `--again` still offers it.
- A reply that fails puts the text and the list back as they were saved. If it can't, or is killed,
  the next `read` of that scan does. Until then, a text that's exactly the one from before or after
  that reply isn't taken for a correction by hand.
- If a reply failed in a release that had no sums/, the text that it left can't be told from a
  correction by hand. Remove it, and `read` writes it again.
