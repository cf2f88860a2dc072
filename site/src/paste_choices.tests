test "a chosen layout applies to any text of as many columns, and is set aside for another" {
  choice = LayoutChoice.of(:commas, "1,nurse")
  (same, wider) = (choice.read("2,cook\n3"), choice.read("1;nurse,RN,NHS\n2;cook"))
  expect same.layout == :commas and not are_set_aside(choice, ColumnChoices(), same)
  expect wider.layout == :semicolons and are_set_aside(choice, ColumnChoices(), wider)
  expect not are_set_aside(:unchosen, ColumnChoices(), wider)
}

test "a layout that finds no rows is for the first text in which it finds some" {
  rowless = each("1,\"nurse", ",,")
  var choice = LayoutChoice.of(:commas, rowless)
  expect choice.read(rowless).layout == :commas
  for text in ["", "1,nurse", "1,nurse,York"] { choice = choice.after_edit(text) }
  expect choice == :for_width(:commas, 2)
}

test "columns that are chosen for a second width hide the warning, unless they lose an id" {
  (narrow, wide) = (read_sheet("a,b", :commas), read_sheet("a,b,c", :commas))
  (first_id, second_id) = (each(none, some(0)), each(none, some(1)))
  var choices = ColumnChoices()
  choices.choose(Columns { has_header: false, id: first_id, answers: [1] }, narrow)
  expect are_set_aside(:unchosen, choices, wide) and not are_set_aside(:unchosen, choices, narrow)
  choices.choose(Columns { has_header: false, id: second_id, answers: [2] }, wide)
  expect choices.columns_of(narrow).answers == [1] and choices.columns_of(wide).answers == [2]
  expect are_set_aside(:unchosen, choices, wide) == (first_id is not none and second_id is none)
}
