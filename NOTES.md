# Notes

## Open questions
- **May the clerk type a word that no reader gave?** The spec says that every word comes from a
  reader, so for now the clerk only chooses among the readings. If none is right, the passage stays
  on the list.
- **Is a number that's spelled out a number?** For now it is, in Nepali and in English. That
  includes छ, which means both "six" and "is", since a needless question costs less than a wrong sum.

## Rules that must always hold
1. Every word in a transcription was read on that page by at least one reader.
2. If the readers disagree about a number, the clerk is asked, even when it's two against one.
3. A reader that crashes or returns nothing has no vote. A page that nobody could read is reported,
   and is never written out as a blank page.
4. The clerk isn't asked about what two or more readers all agree on, and sees every reading of what
   is asked.
5. A letter is never parted from its marks.
6. Once the clerk has been told that an answer is saved, it isn't lost to a crash, to another run or
   to another clerk.
