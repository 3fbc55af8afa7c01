import ./essay { EssayId }

fn read_back(pasted: Str) -> List<Text> { split(pasted).map(it => "{it.student}|{it.text}") }

test "a stack is divided at lines of dashes, and empty parts are skipped" {
  pasted =
    "---\r\n\r\nAda King\r\nOne.\r\n\r\nTwo --- three.\r\n ----- \n\n---\nName: Ben\nFour.\n---"
  expect read_back(pasted) == ["Ada King|One.\nTwo --- three.", "Ben|Four."]
  expect read_back(" \n\u{a0}\n---\n").is_empty()
}

test "a first line that isn't a name stays in the essay" {
  text = each(
    "Dogs are loyal.\nCats too.",
    "So am i.\nYes.",
    "a b c d e f g\nMore.",
    "Only a line",
    "No!\nNever.",
    "我爱狗。\n它们很好。",
    "“我爱狗。”\n它们很好。",
    "هل تحب الكلاب؟\nنعم.",
    "मुझे कुत्ते पसंद हैं।\nहाँ।",
    "«J'aime les chiens.»\nOui.",
    "Name:\nOne.",
  )
  expect read_back(text) == ["{unnamed}|{text}"]
}

expect read_back("Ada\nOne.\n—-\nBen\nTwo.") == ["Ada|One.", "Ben|Two."]
expect read_back("Ada K.\nOne.") == ["Ada K.|One."]

test "a divider parts two students' essays, however it was spaced or typed" {
  divider = each("\n---\u{a0}\n", "\n\u{feff}---\n\u{200b}\n", "\u{2028}---\u{2029}", "\n–-\n")
  expect read_back("Ada\nOne.{divider}Ben\nTwo.") == ["Ada|One.", "Ben|Two."]
}

test "a divider that was copied from a PDF, or from right-to-left text, still parts two essays" {
  divider = each("\u{200e}---", "\u{2010}\u{2010}\u{2010}", "-\u{ad}-\u{ad}-")
  expect read_back("Ada\nOne.\n{divider}\nBen\nTwo.") == ["Ada|One.", "Ben|Two."]
}

expect read_back("Ada\nOne.\n--\nTwo.") == ["Ada|One.\n--\nTwo."]

test "lines that were broken in mid-sentence are joined" {
  expect read_back("Ada\nA Title\nIt was\na day.\nthen\n\nnight")
    == ["Ada|A Title\nIt was a day.\nthen\nnight"]
  expect read_back("Ada\nIl est allé\nà Paris.") == ["Ada|Il est allé à Paris."]
}

test "a file is one essay, whatever is in it" {
  pasted = with_file("Ada\nOne.", "Ben_Okri.txt", "Two.\n---\nThree.")
  expect read_back(pasted) == ["Ada|One.", "Ben Okri|Two.\n* * *\nThree."]
}

test "a file is one essay, whatever it's called" {
  expect read_back(with_file("", "_.txt", "Two.")) == ["{unnamed}|Two."]
  expect read_back(with_file("", "Ben\n---\nCy.txt", "Two.")) == ["Ben --- Cy|Two."]
}

test "whatever is pasted, each essay has a name and some words" (lines: List<Text>) {
  expect split(lines.join("\n")).all(it => has_words(it.student) and prose.word_count(it.text) > 0)
}

// What word processors and web pages leave at the ends of a line, where it can't be seen.
table Padding      | text: Str {
  nothing          | ""
  spaces           | " \t"
  no_break_space   | "\u{a0}"
  wide_space       | "\u{3000}"
  zero_width_space | "\u{200b}"
  byte_order_mark  | "\u{feff}"
}

table Ending    | text: Str {
  unix          | "\n"
  windows       | "\r\n"
  old_mac       | "\r"
  soft_in_pages | "\u{2028}"
  soft_in_word  | "\u{b}"
  page_break    | "\u{c}"
  next_line     | "\u{85}"
}

table Divider | text: Str {
  hyphens     | "---"
  long_rule   | "----------"
  em_dash     | "—-"
  en_dash     | "–-"
}

table Token | text: Str {
  lower     | "dog"
  upper     | "Dog"
  stop      | "end."
  quoted    | "“Why?”"
  label     | "Name:"
  dashed    | "café—naïve"
  ruled     | "--- so ---"
  chinese   | "你好。"
}

table Student | text: Str {
  plain       | "Ada King"
  initial     | "Ben Ö."
  junior      | "Cy Young, Jr."
  chinese     | "王芳"
}

// How a line is set out, apart from its words.
data Layout { before: Padding, after: Padding, ending: Ending, blank_line: Padding? }

data Line { first: Token, rest: List<Token>, layout: Layout }

type Heading = bare(Student) | labeled(Student) | missing

data Drawn { heading: Heading, first: Line, rest: List<Line>, divider: Divider, layout: Layout }

const opening = "Nobody signed this."

fn Layout.of(self, words: Str) -> Text {
  blank = @blank_line.map(padding => "{padding.text}{@ending.text}") else ""
  "{@before.text}{words}{@after.text}{@ending.text}{blank}"
}

fn Line.words(self) -> Text { ([@first] + @rest).map(token => token.text).join(" ") }

fn Drawn.words(self) -> Text { ([@first] + @rest).map(line => line.words()).join(" ") }

fn Drawn.body(self) -> Text {
  ([@first] + @rest).map(line => line.layout.of(line.words())).join("")
}

fn Drawn.pasted(self) -> Text {
  heading: Text = match @heading {
    :bare(student) => student.text
    :labeled(student) => "Name:{@layout.before.text}{student.text}"
    :missing => opening
  }

  "{@layout.of(@divider.text)}{@layout.of(heading)}{@body()}"
}

fn Drawn.expected(self) -> Text {
  match @heading {
    :bare(student) | :labeled(student) => "{student.text}|{@words()}"
    :missing => "{unnamed}|{opening} {@words()}"
  }
}

fn words_read_back(pasted: Str) -> List<Text> { read_back(pasted).map(it => it.replace("\n", " ")) }

test "pasting keeps every word of every essay, in order and under its own student" (
  stack: List<Drawn>,
) {
  pasted = stack.map(essay => essay.pasted()).join("")
  expect words_read_back(pasted) == stack.map(essay => essay.expected())
}

test "a dropped file keeps every word, and leaves the essays before it as they were" (
  stack: List<Drawn>,
  file: Drawn,
) {
  contents = "{file.body()}{file.layout.of(file.divider.text)}{file.body()}"
  pasted = with_file(stack.map(essay => essay.pasted()).join(""), "Di_Ng.txt", contents)
  expect words_read_back(pasted)
    == stack.map(essay => essay.expected()) + ["Di Ng|{file.words()} * * * {file.words()}"]
}

test "only an essay with the same name and the same words is left out as a repeat" (
  pasted: List<(Student, Bool)>,
  known: List<(Student, Bool)>,
) {
  essays =
    known.map(((student, text)) => Essay { id: EssayId(0), student: student.text, text: "{text}" })
  fresh = Set.of(pasted).keys().filter(it => not known.has(it))
  expect without_repeats(pasted.map(submitted), essays) == fresh.map(submitted)
}

fn submitted(drawn: (Student, Bool)) -> Submission {
  Submission { student: drawn.0.text, text: "{drawn.1}" }
}

// This asks Unicode, so that a test doesn't depend on which characters its author had heard of.
fn characters_where(is_wanted: fn(Char) -> Bool) -> List<Char> {
  List.filled_by(0x110000, code => Char.of(u32(code))).filter_map(it => it).filter(is_wanted)
}

test "no character that can't be seen changes whose essay is whose" {
  for unseen in characters_where(it => it.is_space() or unicode.is_default_ignorable(it)) {
    pasted = "{unseen}Name: Ada\nOne.\n{unseen}---{unseen}\n{unseen}\nBen\nTwo.\n---\n{unseen}"
    expect read_back(pasted) == ["Ada|One.", "Ben|Two."]
  }
}

test "a short opening sentence stays in its essay, whichever script's stop and quotes end it" {
  ranges = unicode.property_ranges("Sentence_Terminal") else panic("Unicode defines it")
  for code in ranges {
    stop = Char.of(u32(code)) else panic("a range begins and ends with a character")
    for closer in ["", "\"", "”", "“", "»", "」", ")", "）"] {
      text = "Dogs bark{stop}{closer}\nCats don't."
      expect read_back(text) == ["{unnamed}|{text}"]
    }
  }
}

fn previewed_under(first_line: Str) -> List<Text> {
  split("{first_line}\nI am tired every day.").map(it => "{it.student}|{prose.word_count(it.text)}")
}

test "a short first line that ends in a stop stays in the essay, unless it's written like a name" {
  for line in ["I am 16.", "So am I."] { expect previewed_under(line) == ["{unnamed}|8"] }
  expect previewed_under("Ana de la C.") == ["{unnamed}|9"]
  for name in ["Sam B.", "Cy Young, Jr.", "Ana de la Cruz"] {
    expect previewed_under(name) == ["{name}|5"]
  }
}

test "“Name:” is a label in any case of letters" {
  expect previewed_under("NAME: Ben Ng") == ["Ben Ng|5"]
  expect previewed_under("name: Al Wu") == ["Al Wu|5"]
  expect previewed_under("Name: Ana de la C.") == ["Ana de la C.|5"]
}

// A word of a first line. `ends_name` says whether a name that has no label may end with it.
table Part    | text: Str   | is_lower: Bool | has_stop: Bool | ends_name: Bool {
  capital     | "Ana"       | false          | false          | true
  small       | "de"        | true           | false          | true
  accented    | "été"       | true           | false          | true
  initial     | "B."        | false          | true           | true
  wide        | "Ễ."        | false          | true           | true
  decomposed  | "O\u{308}." | false          | true           | true
  junior      | "Jr."       | false          | true           | true
  senior      | "Sr."       | false          | true           | true
  small_i     | "i."        | true           | true           | false
  short_word  | "No."       | false          | true           | false
  two_letters | "OK."       | false          | true           | false
  number      | "16."       | false          | true           | false
  digit       | "7."        | false          | true           | false
  no_case     | "\u{5d0}."  | false          | true           | false
  lone_stop   | "."         | false          | true           | false
  question    | "I?"        | false          | true           | false
}

test "a first line is either the student's name or the start of the essay, by the README's rule" (
  before: List<Part>,
  last: Part,
  capitals: [Bool; 4],
) {
  parts = before.last_items(6) + [last]
  line = parts.map(part => part.text).join(" ")
  is_name =
    parts.size <= 6 and last.ends_name and not (last.has_stop and parts.any(it => it.is_lower))
  expect read_back("{line}\nOne.")
    == [if is_name { "{line}|One." } else { "{unnamed}|{line}\nOne." }]

  label = List.filled_by(4, at => (if capitals[at] { "NAME" } else { "name" })[at..at + 1]).join("")
  expect read_back("{label}: {line}\nOne.") == ["{line}|One."]
  expect read_back("{label}:\nOne.") == ["{unnamed}|{label}:\nOne."]
}
