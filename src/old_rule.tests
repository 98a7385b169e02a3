import ./plan { FailedCheck }
import ./samples { file_of_three, transition_of }

test "the last player gets the spot that's left" {
  expect nearest_free_spots(transition_of(file_of_three())).spot_of == [1, 2, 0]
}

test "a pinned spot isn't free" {
  var entries = file_of_three()
  entries[1].is_pinned = true
  expect nearest_free_spots(transition_of(entries)).spot_of == [0, 1, 2]
}

test "another section's spot isn't free" {
  var entries = file_of_three()
  entries[2].section = "tuba"
  expect nearest_free_spots(transition_of(entries)).spot_of == [1, 0, 2]
}

test "a wrong answer from the C module is refused" {
  answers: List<List<Size>> = [[0, 0, 1], [0, 1], [0, 1, 3], [0, 1, 2, 0]]
  Drill.nearest_free_spots.answer_next(answers[each(0..4)])
  expect nearest_free_spots(transition_of(file_of_three())) fails FailedCheck.invalid_plan
}
