import ./helpers { snap }

fn traced(marks: [Size], bare: [Size] = [10]) -> Size {
  trace_back(marks.map(mark => snap(:floor, mark)), bare)
}

test "the parting is the bare place nearest the last break, and a tie goes to the first bank" {
  expect [9, 10, 11].map(mark => nearest([7, 8, 12], snap(:floor, mark))) == [8, 8, 12]
}

test "a break belongs if it's two metres or less from any bare place" {
  expect [1, 2, 18, 19].map(mark => traced([mark, 10], bare: [6, 14])) == [1, 0, 0, 1]
}

test "a break near a later one belongs, though it's far from the bare place" {
  expect [5, 6].map(mark => traced([mark, 10], bare: [14])) == [1, 0]
}

test "a break two metres off belongs, on either side, and one further off doesn't" {
  expect [5, 6, 14, 15].map(mark => traced([mark, 10])) == [1, 0, 0, 1]
}

test "a collapse is followed back through any later break that belongs, past those that don't" {
  expect traced([40, 2, 18, 30, 6, 14, 10]) == 1
}

test "a break that's only near an earlier one doesn't carry the collapse further" {
  expect traced([22, 14, 18, 10]) == 1
}

test "the other cable's breaks neither begin a collapse nor link it up" {
  expect trace_back([snap(:floor, 2), snap(:handrail, 6), snap(:floor, 10)], [10]) == 2
}
