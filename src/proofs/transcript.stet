// Why writing words out with spaces between them neither joins nor splits any.
part of transcript

spec fn is_between_words(text: [u8]) -> Bool { text.size == 0 or text[text.size - 1] is ' ' | '\n' }

proof fn adding_a_word(text: [u8], word: [u8], gap: [u8]) {
  require is_between_words(text), gap == " " or gap == "\n" or gap == "\n\n"
  claim (text + word + gap).word_list() == text.word_list() + word.word_list()

  if text.last() is some(space) {
    before = text[..text.size - 1]
    space_separates(before, space, word)
    space_separates(before, space, [])
    prove before + [space] == text
  }

  space_separates(text + word, gap[0], gap[1..])
  prove text + word + [gap[0]] + gap[1..] == text + word + gap
  prove gap[1..].word_list() == []
}

proof fn space_separates(left: [u8], space: u8, right: [u8]) {
  require space is ' ' | '\n'
  claim (left + [space] + right).word_list() == left.word_list() + right.word_list()
  decreases left.size

  whole = left + [space] + right
  start = left.word_start(0)
  if start < left.size {
    end = left.word_end(start + 1)
    prove whole.word_start(0) == start
    prove whole.word_end(start + 1) == end
    prove whole[start..end] == left[start..end]
    prove whole[end..] == left[end..] + [space] + right
    space_separates(left[end..], space, right)
  } else {
    shift = left.size + 1
    next = right.word_start(0)
    prove whole.word_start(0) == shift + next
    if next < right.size {
      end = right.word_end(next + 1)
      prove whole.word_end(shift + next + 1) == shift + end
      prove whole[shift + next..shift + end] == right[next..end]
      prove whole[shift + end..] == right[end..]
    }
  }
}
