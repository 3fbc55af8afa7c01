// Reads a stack of essays that were pasted together. A line of dashes comes between two essays, and
// each begins with its student's name.
import ./essay { Essay }
import ./prose

pub data Submission { student: Text, text: Text }

pub const unnamed = "Unnamed student"

// A longer first line is taken for the start of the essay.
const max_name_words = 6

pub fn split(pasted: Str) -> List<Submission> {
  pasted.lines().split_where(is_divider).filter_map(read_one)
}

// Leaves out an essay that's already in the stack under the same name, or was pasted twice.
pub fn without_repeats(found: [Submission], essays: [Essay]) -> List<Submission> {
  var fresh = List<Submission>()
  for submission in found {
    is_known = essays.any(it => it.student == submission.student and it.text == submission.text)
    if not is_known and not fresh.has(submission) { fresh.push(submission) }
  }

  fresh
}

// Adds a file's essay to the stack, and names its student after the file.
pub fn with_file(pasted: Str, file_name: Str, contents: Str) -> Text {
  student = file_name.cut_last('.').0.replace("_", " ")

  // A rule inside the file mustn't cut its essay in two.
  lines: List<Text> =
    contents.lines().map(line => if is_divider(line) { "* * *" } else { "{line}" })
  before = if pasted.is_blank() { "" } else { "{pasted.trim_end()}\n---\n" }
  "{before}Name: {student}\n{lines.join("\n")}"
}

// A Mac or a phone may turn hyphens into a long dash as they're typed.
fn is_divider(line: Str) -> Bool {
  dashes = line.trim().replace("—", "---")
  dashes.size >= 3 and dashes.bytes.all(byte => byte == '-')
}

fn read_one(part: [Str]) -> Submission? {
  lines = part[try part.find_where(has_words)..]
  body = unwrapped(lines[1..])
  if name_in(lines[0].trim()) is some(student) and not body.is_empty() {
    return Submission { student, text: body }
  }

  Submission { student: unnamed, text: unwrapped(lines) }
}

fn has_words(line: Str) -> Bool { prose.word_count(line) > 0 }

fn name_in(line: Str) -> Text? {
  if line.strip_prefix("Name:") is some(name) and has_words(name) { return name.trim() }

  // A name may end in an initial or in "Jr.", but any other stop makes it a sentence.
  words = prose.words(line)
  last = words[words.size - 1].text
  is_sentence = prose.ends_with_stop(last) and (last.size > 3 or prose.starts_in_lower_case(last))
  if words.size > max_name_words or is_sentence { none } else { line }
}

// Text that's copied from a PDF has a break after every line. This mends those in mid-sentence.
fn unwrapped(lines: [Str]) -> Text {
  var paragraphs = List<Text>(), is_unfinished = false
  for untrimmed in lines {
    line = untrimmed.trim()
    if is_unfinished and prose.starts_in_lower_case(line) {
      paragraphs[paragraphs.size - 1].add(" {line}")
    } else if has_words(line) {
      paragraphs.push(line)
    }

    is_unfinished = has_words(line) and not prose.ends_with_stop(line)
  }

  paragraphs.join("\n")
}
