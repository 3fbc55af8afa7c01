fn joined(part: [Word]) -> Text { part.map(word => word.text + word.gap).join("").trim() }

fn sentences(text: Str) -> List<Text> { words(text).chunks_by(word => word.sentence).map(joined) }

test "words end at spaces and dashes, and know where they are" {
  found = words("  café—naïve\u{a0}plan 你好")
  expect found.map(word => word.text) == ["café—", "naïve", "plan", "你", "好"]
  expect found.map(word => word.gap) == ["", " ", " ", "", ""]
  expect found[1].passage == Passage { start: 10, end: 16 }
}

test "any number of line breaks starts one paragraph" {
  expect words("a b\nc\r\n\r\n d").map(word => word.paragraph) == [0, 0, 1, 2]
}

test "a sentence doesn't end at an abbreviation, or where the text runs on" {
  expect sentences("Dr. Lee wakes at 6 a.m. daily (p. 4). “Why?” she asks. “Stop!” Title\nNext")
    == ["Dr. Lee wakes at 6 a.m. daily (p. 4).", "“Why?” she asks.", "“Stop!”", "Title", "Next"]
}

test "nothing but whitespace is lost" (text: Text) {
  kept = words(text).flat_map(word => word.text.char_list())
  expect kept == text.char_list().filter(letter => not letter.is_space())
}
