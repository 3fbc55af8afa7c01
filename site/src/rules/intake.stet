// Reads a stack of essays that were pasted together. A line of dashes comes between two essays, and
// each begins with its student's name.
import unicode
import ./essay { Essay }
import ./prose

pub data Submission { student: Text, text: Text }

pub const unnamed = "Unnamed student"

// A longer first line is taken for the start of the essay.
const max_name_words = 6

pub fn split(pasted: Str) -> List<Submission> {
  trimmed_lines(pasted).split_where(is_divider).filter_map(read_one)
}

// Leaves out an essay that's already in the stack under the same name, or was pasted twice.
pub fn without_repeats(found: [Submission], essays: [Essay]) -> List<Submission> {
  var fresh = List<Submission>()
  for submission in found {
    is_known = essays.any(it => it.student == submission.student and it.text == submission.text)
    if not is_known and not fresh.has(submission) { fresh.push(submission) }
  }

  fresh
}

// Adds a file's essay to the stack, and names its student after the file.
pub fn with_file(pasted: Str, file_name: Str, contents: Str) -> Text {
  stem = trimmed_lines(file_name.cut_last('.').0.replace("_", " ")).join(" ")
  student: Text = if has_words(stem) { stem } else { unnamed }

  // A rule inside the file mustn't cut its essay in two.
  lines: List<Text> =
    trimmed_lines(contents).map(line => if is_divider(line) { "* * *" } else { "{line}" })
  before = if pasted.is_blank() { "" } else { "{pasted.trim_end()}\n---\n" }
  "{before}Name: {student}\n{lines.join("\n")}"
}

// Word and Pages have line breaks of their own, and an old Mac file has only carriage returns.
fn trimmed_lines(text: Str) -> List<Text> {
  var plain: Text = text
  for ending in ["\r\n", "\r", "\u{b}", "\u{c}", "\u{85}", "\u{2028}", "\u{2029}"] {
    plain = plain.replace(ending, "\n")
  }

  plain.lines().map(line => trimmed(line))
}

// Other unseen characters stay at the end of a line, where they may be part of an emoji.
fn trimmed(line: Str) -> Text {
  rest = unicode.split_prefix_where(line, is_unseen).1
  unicode.trim_where(rest, letter => letter.is_space() or letter is '\u{200b}' | '\u{feff}')
}

fn is_unseen(letter: Char) -> Bool { letter.is_space() or unicode.is_default_ignorable(letter) }

// What can't be seen mustn't hide a divider, or two students' essays would become one. Word, a Mac
// or a phone may turn hyphens into a long dash, and a PDF or a Chinese keyboard has its own.
fn is_divider(line: Str) -> Bool {
  spelled_out = unicode.trim_where(line, is_unseen).replace("—", "---").replace("–", "--")
  seen = spelled_out.char_list().filter(letter => not unicode.is_default_ignorable(letter))
  seen.size >= 3 and seen.all(letter => letter is '-' | '\u{2010}' | '\u{2011}' | '\u{ff0d}')
}

fn read_one(part: [Text]) -> Submission? {
  lines = part[try part.find_where(has_words)..]
  body = unwrapped(lines[1..])
  if name_in(lines[0]) is some(student) and not body.is_empty() {
    return Submission { student, text: body }
  }

  Submission { student: unnamed, text: unwrapped(lines) }
}

fn has_words(line: Str) -> Bool { not line.is_blank() }

fn name_in(line: Str) -> Text? {
  if line.cut(':') is (label, some(name)) and label.equals_no_case_ascii("Name") {
    return if has_words(name) { trimmed(name) } else { none }
  }

  // A name may end in an initial, "Jr." or "Sr.", but so may a sentence, as in "So am I."
  words = prose.words(line)
  last = words[words.size - 1].text
  may_have_stop = (is_initial(last) or last is "Jr." | "Sr.")
    and not words.any(word => prose.starts_in_lower_case(word.text))
  is_sentence = prose.ends_with_stop(line) and not may_have_stop
  if words.size > max_name_words or is_sentence { none } else { line }
}

// An accent may be a character of its own.
fn is_initial(word: Str) -> Bool {
  letter = word.strip_suffix(".") else return false
  unicode.grapheme_count(letter) == 1 and unicode.is_upper(letter.char_list()[0])
}

// Text that's copied from a PDF has a break after every line. This mends those in mid-sentence.
fn unwrapped(lines: [Text]) -> Text {
  var paragraphs = List<Text>(), is_unfinished = false
  for line in lines {
    if is_unfinished and prose.starts_in_lower_case(line) {
      paragraphs[paragraphs.size - 1].add(" {line}")
    } else if has_words(line) {
      paragraphs.push(line)
    }

    is_unfinished = has_words(line) and not prose.ends_with_stop(line)
  }

  paragraphs.join("\n")
}
