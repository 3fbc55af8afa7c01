// Divides an essay into words, sentences and paragraphs.
import unicode
import ./essay { Passage }

const opening_words = 6

pub data Word {
  key index: Int,
  text: Text,
  passage: Passage,
  // This is a space, or nothing if the next word follows at once, as it may after a dash.
  gap: Text,
  paragraph: Int,
  sentence: Int,
}

// Each line that isn't blank is a paragraph.
pub fn words(text: Str) -> List<Word> {
  var found = List<Word>(), paragraph = 0, sentence = 0
  for index, passage in word_passages(text) {
    word = quote(text, passage)
    if edit found.last() is some(previous) {
      between = text[previous.passage.end..passage.start]
      if not between.is_empty() { previous.gap = " " }
      if between.has('\n') { paragraph += 1 }
      if between.has('\n') or is_sentence_break(previous.text, word) { sentence += 1 }
    }

    found.push(Word { index, text: word, passage, gap: "", paragraph, sentence })
  }

  found
}

// A passage from a file that was edited by hand may not fit its essay, and then quotes nothing.
pub fn quote(text: Str, passage: Passage) -> Text { text.slice(passage.start, passage.end) else "" }

pub fn word_count(text: Str) -> Int { word_passages(text).size }

// The first few words, by which the teacher can know an essay.
pub fn opening(text: Str) -> Text {
  passages = word_passages(text)
  if passages.size <= opening_words { text } else { "{text[..passages[opening_words - 1].end]}…" }
}

fn word_passages(text: Str) -> List<Passage> {
  var found = List<Passage>(), start = 0, at = 0
  for letter in text.chars {
    next = at + letter.utf8_size()
    if letter.is_space() or ends_word(letter) {
      end = if letter.is_space() { at } else { next }
      if start < end { found.push(Passage { start, end }) }
      start = next
    }

    at = next
  }

  if start < at { found.push(Passage { start, end: at }) }
  found
}

// Chinese and Japanese have no spaces, so each of their characters can be highlighted by itself.
fn ends_word(letter: Char) -> Bool {
  letter is '—' | '\u{3001}'..='\u{9fff}' | '\u{ff01}'..='\u{ff1f}'
}

const abbreviations: List<Text> = [
  "mr.", "mrs.", "ms.", "dr.", "st.", "vs.", "e.g.", "i.e.", "p.", "pp.",
]

fn is_sentence_break(word: Str, next: Str) -> Bool {
  ends_with_stop(word)
    and not starts_in_lower_case(next)
    and not abbreviations.has(word.trim_prefix("(").lower_ascii())
}

// The first and last code of each range of stops, in every script.
const stops = unicode.property_ranges("Sentence_Terminal") else panic("Unicode defines it")

pub fn ends_with_stop(text: Str) -> Bool {
  last = text.char_list().last_where(letter => not may_follow_stop(letter)) else return false
  last == '…' or stops.chunks(2).any(range => range[0] <= Int(last) <= range[1])
}

// German closes a quotation with the mark that opens one in English.
fn may_follow_stop(letter: Char) -> Bool {
  letter is '"' | '\''
    or unicode.category(letter) is :close_punctuation | :final_punctuation | :initial_punctuation
    or unicode.is_default_ignorable(letter)
}

pub fn starts_in_lower_case(text: Str) -> Bool {
  text.char_list().first() is some(letter) and unicode.is_lower(letter)
}

// These are the blocks that Unicode keeps for scripts such as Arabic and Hebrew.
pub fn has_right_to_left(text: Str) -> Bool {
  for letter in text.chars {
    match letter {
      '\u{590}'..='\u{8ff}' | '\u{fb1d}'..='\u{fdff}' | '\u{fe70}'..='\u{fefc}' => return true
      '\u{10800}'..='\u{10fff}' | '\u{1e800}'..='\u{1efff}' => return true
      else => {}
    }
  }

  false
}
