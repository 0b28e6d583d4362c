# Notes

## Rules that must always hold
1. Every word in a transcription was read on that page by at least one reader. Closing a gap before
   a mark is the only change ever made to a reader's word, and the clerk can't put in another. A
   typed word with a digit was read in that very passage.
2. If the readers disagree about a number, the clerk is asked, even when it's two against one.
3. A reader that crashes or returns nothing has no vote. A page that nobody could read is reported,
   and is never written out as a blank page. Nor is a reply saved that would leave a page blank.
4. The clerk isn't asked about what two or more readers all agree on, and sees every reading of what
   is asked.
5. A letter is never parted from its marks by a vote, or written apart from them on a newly read
   page.
6. Once the clerk has been told that an answer is saved, it isn't lost to a crash, to another run,
   to another clerk or to a later release, whether it was typed or chosen. A refused reply changes
   nothing.
7. On a newly read page, a line that two readers have word for word is never overruled in both
   without a question, unless a line that all agree on stands between them.
8. A passage that's set aside is never counted as settled.
9. Apart from the passage that's shown, `all` never changes one that has been answered or set aside.
10. The count that `all` prints is of the passages whose reply has been saved.
11. No reply settles a number in a passage that isn't shown.
12. After `read` reports a page, its text has the saved answers, unless someone has corrected it by
    hand.
13. A speck that's left out of the text never moves a word to another line.

## Other rules
- Two readers outvote one on anything but a number. But if two have nothing where the third has
  words, the words are left out for now and the clerk is asked. Stray punctuation is just dropped.
  A mark with no letter counts as a word there.
- If two readers would each be outvoted on the same word, with nothing that all agree on in between,
  the clerk is asked about that whole passage.
- A line is overruled if the vote changes, drops or adds a word in it unasked. A word that's added at
  either end counts, unless the other readers break the line there. The clerk gets one passage, with
  the whole of both copies. A line that all agree on has to be a whole line for every reader.
- With no majority, the text has the version of the first listed reader that has any words there.
- A typed passage is split into words as a reader's output is, and they're compared as in the vote.
  Only if no reading has a word will one do that differs by the joiners U+200C and U+200D. The text
  gets the first match in the first listed reading that has one, as that reader encoded it.
- A typed `//` is always a line break, even if a reader has it as a word. Two or more make one blank
  line. At a passage's end they replace the readers' break, and if two passages both type one where
  they meet, the larger is used. A page never begins or ends with a blank line.
- `=` alone, for what every reader has as a whole line, leaves a blank line. `= //` leaves none.
- `X` is refused like any other reply if the text would then have no letter or digit. Those are
  counted as in a reader's output.
- Setting aside withdraws any earlier answer, and is saved as safely as an answer. The passage is then
  doubtful even if today's rules wouldn't ask about it.
- `all` holds each passage to the rules for a reply of its own, so typed words have to have been read
  on that passage's page, and are written as they were there. A passage that can't take the reply
  stays waiting, with no message, and isn't counted. If the reply would leave a page blank, that
  page's last such passage stays waiting, or all of them if that isn't enough.
- `all` leaves a passage waiting, and out of the count, if any reader has a number in it, or if the
  typed words would make one there, as पाँच does anywhere and % does beside digits. `all X` reaches it.
- `review --again` shows the passages that an `all` has just answered, like any other answers.
- `all` reaches the pages that are in the folder when the reply is given, even those that were read
  since the review began. It passes over a damaged record. If a file can't be read or written, it
  prints the count so far, and the review stops with that error.
- Any run of spaces or tabs will do after `all`.
- `review --page` takes its pages in the folder's order, and each only once.
- If only one reader could read a page, the whole page is one doubt.
- Output with no letter or digit counts as nothing, so a page that really is blank is reported as
  unread. Those in a terminal's escape sequences don't count. Output that isn't UTF-8 is a failure,
  and so is leaving a process running.
- Words are compared in Unicode's NFC form, and written as the reader encoded them. ५ and 5 differ.
- A run of punctuation that stands beside digits, on their line, is part of the number. Names of
  months, and Roman numerals in ordinary letters, aren't numbers.
- A word with no letters that holds %, +, -, − or a currency sign is a sign. It's part of a number
  when only other signs stand between it and the digits, even across lines. Other punctuation on
  another line isn't.
- A number that's spelled out, in Nepali or English, is a number. So is a word that has one in it,
  such as तीनमहिने, unless it's a listed lookalike such as छलफल. But छ directly before a danda on its
  line, with or without a space, means "is", and isn't one.
- Where a number word has छय, बय, त्रि or एका, its spelling with छ्य or छिय, ब्य, तिर or एक्का counts too.
  Other words that begin so, such as ब्याज and तिर, don't.
- छ and the English numbers only count at the start of a word, or after punctuation in it. A number
  word doesn't count if a mark changes its last letter (छोरा), except as in सातौँ and सातै.
- A mark that follows a space or a line break joins the word before it, on that word's line. After a
  letter or a mark, the gap is closed, and the closed word is what's compared, written and shown.
  Invisible characters in the gap stay, and don't keep it open. After anything else, one space stays.
- Number words are looked for in the closed word. But one that a strayed ि follows still counts, as in
  `पाँच िदन`, since that sign may belong to the next letter.
- Line breaks aren't voted on or asked about. They follow the first listed reader that has the words
  on both sides, whatever specks it has between them. Inside one stretch, they're those of the version
  that's used. Runs of spaces, and of blank lines, become one.
- A speck is punctuation, or a word of one letter or digit. A reader that has one in place of either
  word has no say in that break, unless it's one digit for another, or the word was typed and no
  reader has more there. One that misread either word, or has whole words between them, has its say,
  but can't overrule two that have just those words.
- A line that's all left out leaves a blank one only if each reader with a say has a line there too,
  and either one of those is blank or all the readers have a say.
- Two readers may be listed alone, and then every difference goes to the clerk. The same command
  can't be listed twice.
- A page is known by its scan's file name. A different scan of the same name is refused.
- A page that lacks a vote is read again by the next run, unless the clerk has answered any of it.
  Setting aside doesn't count as answering, and is forgotten if the page's readings change. To read
  any other page again, remove its file from records/.
- When a page is read again, a reader's new reading replaces its old one. Other readers' old readings
  still vote, if they differ from the new ones and that makes at most three. If a number would be
  dropped for lack of room, the saved page stays, and the run says so.
- A try that neither finishes a page nor gains it a vote still replaces its readings, unless it would
  lose a vote, or has only the same output under another reader's name.
- If a reader's numbers differ from those in its saved reading, the run says so on standard error,
  whichever reading is kept. That doesn't change the exit code.
- A saved page keeps the words, gaps and stretches that it was read with. Its doubts and line
  breaks follow today's rules, and a `read` that skips it brings its list up to date, and its text
  unless that was edited by hand. If it's read again, the old readings that still vote have their gaps
  closed. A word that was saved with a gap is typed with that gap.
- An answer stands even if its passage would no longer be asked about, and `--again` still offers it.
- If two clerks answer or set aside the same passage at once, the first reply stands and the second
  clerk is told.
- If a text was edited by hand, it's copied to edited/ before an answer or a new reading replaces it.
- A reply that fails puts the text and the list back as they were saved. If it can't, or is killed,
  the next `read` of that scan does. Until then, a text that's exactly the one from before or after
  that reply isn't taken as edited by hand.
- A text that an earlier release's failed reply left can't be told from one that was edited by hand.
  Remove it, and `read` writes it again.
