test "a sparse list has the same items, whether they're listed or keyed" (changes: List<u8>) {
  var sparse = SparseList<Int>.new(7, 256, each(0, 256)), plain = List.filled(256, 7)
  for index in changes {
    sparse.change(index) += 1
    plain[index] += 1
  }

  doubled = sparse.map(item => 2 * item)
  for index, item in plain {
    expect sparse.get(index) == item and doubled.get(index) == 2 * item
  }
}

test "a sparse list takes no room for the items that stay blank" {
  var sparse = SparseList<Int>.new(0, Int.max_value(), 1)
  sparse.change(1 << 60) = 5
  expect sparse.get(1 << 60) == 5 and sparse.get(0) == 0
}
