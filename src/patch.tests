fn passage(before: (Size, Size), after: (Size, Size)) -> Passage {
  Passage {
    before: Span { start: before.0, end: before.1 },
    after: Span { start: after.0, end: after.1 },
  }
}

const hat = passage((2, 5), (2, 6))
const ending = passage((9, 9), (10, 11))

fn hats(passages: [Passage]) -> Patch? {
  Patch.checked(copy "a red hat".bytes, copy "a blue hat!".bytes, copy passages)
}

test "each passage is applied by itself" {
  patch = try hats([hat, ending])
  expect patch.apply([false, false]) == "a red hat"
  expect patch.apply([true, false]) == "a blue hat"
  expect patch.apply([false, true]) == "a red hat!"
  expect patch.apply([true, true]) == "a blue hat!"
}

test "passages that don't account for the differences are refused" {
  expect hats([]) is none
  expect hats([hat]) is none
  expect hats([ending]) is none
  expect hats([ending, hat]) is none
  expect hats([hat, hat, ending]) is none
  expect hats([hat, passage((9, 10), (10, 11))]) is none
}
