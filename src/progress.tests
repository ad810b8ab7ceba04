import ./samples { hall_of_mirrors, id_of, projects }

fn totals(outline: Outline) -> List<Text> {
  ["", "House", "Garden", "Errands"].map(title => "{of(outline, id_of(outline, title))}")
}

test "a shared task counts once in each branch that has it" {
  var outline = projects()
  expect totals(outline) == ["0/4", "0/3", "0/3", "0/2"]
  toggle(edit outline, id_of(outline, "Bags"))
  expect totals(outline) == ["1/4", "1/3", "1/3", "1/2"]
}

test "a branch that's partly done is finished, and one that's finished is cleared" {
  var outline = projects()
  toggle(edit outline, id_of(outline, "Bags"))
  toggle(edit outline, id_of(outline, "Garden"))
  expect totals(outline) == ["3/4", "2/3", "3/3", "2/2"]
  toggle(edit outline, id_of(outline, "Errands"))
  expect totals(outline) == ["1/4", "0/3", "1/3", "0/2"]
}

expect of(Outline.new(), root) == Progress { done: 0, total: 0 }
expect of(hall_of_mirrors(100), root) == Progress { done: 0, total: 1 }
