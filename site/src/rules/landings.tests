fn doors(landings: Landings) -> List<Int> {
  List.filled_by(8, i => i + 1).filter(floor => landings.opens_on(floor))
}

test "a car opens from its lowest landing to its highest, on the floors of its parity" {
  expect doors(Landings {}) == [1, 2, 3, 4, 5, 6, 7, 8]
  expect doors(Landings { highest: 3 }) == [1, 2, 3]
  expect doors(Landings { lowest: 3, parity: :odd }) == [3, 5, 7]
  expect doors(Landings { lowest: 3, highest: 6, parity: :even }) == [4, 6]
  expect doors(Landings { lowest: 4, highest: 4, parity: :odd }) == []
}

test "a later entry is added to the landings, and replaces an end that it would cross" {
  had = Landings { lowest: 30, parity: :odd }
  expect had.with_entries(Landings {}, Landings { highest: 35 })
    == Landings { lowest: 30, highest: 35, parity: :odd }
  expect had.with_entries(Landings {}, Landings { highest: 20 })
    == Landings { highest: 20, parity: :odd }
}
