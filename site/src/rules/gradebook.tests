import ./classes { marked_class, with_unread_first_draft }

test "a comma or a quote in a name doesn't move its grade to another column" {
  expect csv.rows(grades_csv(marked_class()), ',')[1..].map(row => row.join("|")) == [
    "Ada|In progress|12.5|63|12.5|Thesis; Splice; Source",
    "Okri, \"Ben\"|In progress|19.5|98|19.5|Vague",
  ]
}

test "a cell about a draft that's unread is blank" {
  (is_second_done, expected) =
    each((true, "Ada|Done|18|90|18|Splice|2|"), (false, "Ada|Waiting||||||"))
  rows = csv.rows(grades_csv(with_unread_first_draft(is_second_done)), ',')
  expect rows[1..].map(row => row.join("|")) == [expected]
}
