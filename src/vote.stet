// The vote on one stretch. It takes each reader's version, in the order that they were listed.
import ./readings { Word, agree, same_words }

// Why the clerk is asked.
pub table Doubt | explanation: Str {
  unchecked     | "only one reader could read this page"
  number        | "the readers disagree about a number"
  no_majority   | "no reading has a majority"
  left_out      | "only one reader found these words"
  asked_before  | "this was asked about before"
}

// Claims use these two to check `is_agreed` and `involves_number`, so they mustn't be merged.
pub spec fn is_unanimous(versions: [List<Word>]) -> Bool {
  every a in versions {
    every b in versions { same_words(a, b) }
  }
}

pub spec fn has_number(versions: [List<Word>]) -> Bool {
  any version in versions {
    any word in version { word.is_number }
  }
}

pub fn is_agreed(versions: [List<Word>]) -> Bool {
  versions.all(version => agree(version, versions[0]))
}

pub fn involves_number(versions: [List<Word>]) -> Bool {
  versions.any(version => version.any(word => word.is_number))
}

pub fn doubt(versions: [List<Word>]) -> Doubt? {
  claim if versions.size >= 2 and is_unanimous(versions) { result is none }
  claim if has_number(versions) and not is_unanimous(versions) { result == :number }

  // Nothing goes in, and nothing is left out, on one reader's word alone.
  claim if result is none {
    versions.count(other => agree(other, versions[best(versions)])) >= 2
  }

  if versions.size < 2 { return :unchecked }
  if is_agreed(versions) { return none }
  if involves_number(versions) { return :number }
  winner = majority(versions) else return :no_majority

  // Two readers often miss the same faint line, so their silence only outvotes punctuation.
  has_content = versions.any(version => version.any(word => word.has_content()))
  if versions[winner].is_empty() and has_content { :left_out } else { none }
}

// The reader whose version is used, unless the clerk chooses another. With no majority, it's the
// first that has any words.
pub fn best(versions: [List<Word>]) -> Size {
  require versions.size > 0
  claim result < versions.size

  // If they were all empty, they'd be a majority.
  majority(versions)
    else versions.find_where(version => not version.is_empty())
    else panic("a stretch with no majority has words")
}

// The reader whose version the other two overrule without the clerk being asked.
pub fn outvoted(versions: [List<Word>]) -> Size? {
  if doubt(versions) is not none { return none }
  used = versions[best(versions)]
  versions.find_where(version => not agree(version, used))
}

fn majority(versions: [List<Word>]) -> Size? {
  for reader, version in versions {
    if versions.count(other => agree(other, version)) * 2 > versions.size { return reader }
  }

  none
}
