fn read_back(pasted: Str) -> List<Text> { split(pasted).map(it => "{it.student}|{it.text}") }

test "a stack is divided at lines of dashes, and empty parts are skipped" {
  pasted =
    "---\r\n\r\nAda King\r\nOne.\r\n\r\nTwo --- three.\r\n ----- \n\n---\nName: Ben\nFour.\n---"
  expect read_back(pasted) == ["Ada King|One.\nTwo --- three.", "Ben|Four."]
  expect read_back(" \n\u{a0}\n---\n").is_empty()
}

test "a first line that isn't a name stays in the essay" {
  text = each("Dogs are loyal.\nCats too.", "So am i.\nYes.", "a b c d e f g\nMore.", "Only a line")
  expect read_back(text) == ["{unnamed}|{text}"]
}

expect read_back("Ada\nOne.\n—-\nBen\nTwo.") == ["Ada|One.", "Ben|Two."]
expect read_back("Ada K.\nOne.") == ["Ada K.|One."]

test "lines that were broken in mid-sentence are joined" {
  expect read_back("Ada\nA Title\nIt was\na day.\nthen\n\nnight")
    == ["Ada|A Title\nIt was a day.\nthen\nnight"]
}

test "a file is one essay, whatever is in it" {
  pasted = with_file("Ada\nOne.", "Ben_Okri.txt", "Two.\n---\nThree.")
  expect read_back(pasted) == ["Ada|One.", "Ben Okri|Two.\n* * *\nThree."]
}

test "whatever is pasted, each essay has a name and some words" (lines: List<Text>) {
  expect split(lines.join("\n")).all(it => has_words(it.student) and has_words(it.text))
}
