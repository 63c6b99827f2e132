// Finds a recording's identifiers inside a longer text, such as a URL or a body.

import ./fields { Id }
import ./prefix_tree { PrefixTree }

// Both maps are by kind. `encoded` has the percent-encoded spelling of each identifier that needs
// one.
pub type IdSearch { known: Set<Id>, plain: Map<Text, PrefixTree>, encoded: Map<Text, PrefixTree> }

pub fn IdSearch.new(ids: [Id]) -> IdSearch {
  claim every id: Id { result.has(id) == (not id.text.is_empty() and ids.has(id)) }

  var known = Set<Id>(), plain = Map<Text, PrefixTree>(), encoded = Map<Text, PrefixTree>()
  for id in ids {
    if id.text.is_empty() { continue }  // It would be found everywhere.

    known.add(id)
    plain.get_or_insert_by(id.kind, PrefixTree.new).add(id.text)
    spelling = id.text.percent_encode()
    if spelling != id.text {
      encoded.get_or_insert_by(id.kind, PrefixTree.new).add(spelling)
    }
  }

  IdSearch { known, plain, encoded }
}

// Whether this is one of the recording's identifiers. An encoded spelling of one isn't.
pub fn IdSearch.has(self, id: Id) -> Bool { @known.has(id) }

// Returns the text with each identifier of these kinds replaced, and encoded if it was found that
// way. If one is of several kinds, the first kind that changes it wins.
pub fn IdSearch.replace_all(self, text: Str, kinds: [Text], fresh_for: fn(Id) -> Text) -> Text {
  var output = "", copied: Size = 0
  for (start, end) in @find_all(text, kinds) {
    word = text[start..end]
    choices = @ids_for(word, kinds).map(id => {
      if id.text == word { fresh_for(id) } else { fresh_for(id).percent_encode() }
    })

    output.add(text[copied..start])
    output.add(choices.first_where(choice => choice != word) else word)
    copied = end
  }

  output.add(text[copied..])
  output
}

// Returns the identifiers that `replace_all` would replace.
pub fn IdSearch.ids_in(self, text: Str, kinds: [Text]) -> List<Id> {
  @find_all(text, kinds).flat_map(((start, end)) => @ids_for(text[start..end], kinds))
}

// Returns the identifiers that a word from `find_all` stands for, in the order of their kinds. It's
// only decoded if none of the kinds has it as it stands.
fn IdSearch.ids_for(self, word: Str, kinds: [Text]) -> List<Id> {
  as_written = @ids_with_text(word, kinds)
  if not as_written.is_empty() { return as_written }

  decoded = word.percent_decode() else panic("a word that isn't an id is the encoding of one")
  @ids_with_text(decoded, kinds)
}

fn IdSearch.ids_with_text(self, text: Str, kinds: [Text]) -> List<Id> {
  kinds.filter_map(kind => {
    id = Id { text, kind }
    if @has(id) { id } else { none }
  })
}

// Returns the start and the end of each identifier of these kinds, unless it's part of a longer run
// of ASCII letters and digits, or would split a percent escape. The longest wins where several
// start together, and none overlap.
fn IdSearch.find_all(self, text: Str, kinds: [Text]) -> List<(Size, Size)> {
  claim every span in result {
    splits_no_escape(text, span.0) and splits_no_escape(text, span.1)
  }

  var wanted: List<read PrefixTree> = kinds.filter_map(kind => @plain.get(kind))
  if text.has('%') { wanted.append(kinds.filter_map(kind => @encoded.get(kind))) }

  var found = List<(Size, Size)>(), end: Size = 0
  for at in 0..text.size {
    if at < end or not can_start_at(text, at) { continue }

    for words in wanted {
      invariant splits_no_escape(text, end)

      if longest_at(words, text, at) is some(size) { end = max(end, at + size) }
    }

    if end > at { found.push((at, end)) }
  }

  found
}

// Returns the size of the longest word that's at `start`, and ends where an identifier can.
fn longest_at(words: PrefixTree, text: Str, start: Size) -> Size? {
  claim if result is some(size) { splits_no_escape(text, start + size) }

  words.prefix_sizes(text.bytes[start..]).last_where(size => can_end_at(text, start + size))
}

fn can_start_at(text: Str, at: Size) -> Bool {
  (not is_inside_word(text, at) or ends_with_escape(text.bytes[..at]))
    and not is_inside_percent_escape(text, at)
}

fn can_end_at(text: Str, at: Size) -> Bool {
  not is_inside_word(text, at) and not is_inside_percent_escape(text, at)
}

fn is_inside_percent_escape(text: Str, at: Size) -> Bool {
  has_percent_escape_at(text, at - 1) or has_percent_escape_at(text, at - 2)
}

fn has_percent_escape_at(text: [u8], at: Int) -> Bool {
  0 <= at < text.size - 2
    and text[at] == '%'
    and is_hex_digit(text[at + 1])
    and is_hex_digit(text[at + 2])
}

fn is_hex_digit(byte: u8) -> Bool { byte.to_digit(16) is not none }

fn is_inside_word(text: Str, at: Int) -> Bool {
  0 < at < text.size and is_word_byte(text[at - 1]) and is_word_byte(text[at])
}

fn is_word_byte(byte: u8) -> Bool { byte.is_letter() or byte.is_digit() }

// An escape such as %2F, \n or \u003c ends with a letter or a digit, but doesn't begin a word.
fn ends_with_escape(text: [u8]) -> Bool {
  text.last_items(2) is ['\\', 'b' | 'f' | 'n' | 'r' | 't']
    or has_percent_escape_at(text, text.size - 3)
    or (text.last_items(6) is ['\\', 'u', _, _, _, _] and text.last_items(4).all(is_hex_digit))
}

// Whether cutting the text at this position leaves each percent escape in one piece.
spec fn splits_no_escape(text: Str, cut: Int) -> Bool {
  every at in 0..text.size - 2 {
    if text[at] == '%' and is_hex(text[at + 1]) and is_hex(text[at + 2]) {
      cut <= at or cut >= at + 3
    }
  }
}

spec fn is_hex(byte: u8) -> Bool { byte is '0'..='9' | 'a'..='f' | 'A'..='F' }
