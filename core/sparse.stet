// A list whose items all start out blank, and whose cost goes by how many of them are changed.

// Either every item is `listed`, or just the changed ones are `keyed`.
pub type SparseList<Item: Owned + Copy> { blank: Item, listed: List<Item>, keyed: Map<Int, Item> }

// A list is several times as fast as a map, but takes time for the items that stay blank.
const max_listed_per_change = 8

// `size` and `change_count` only choose how the items are kept.
pub fn SparseList.new(take blank: Item, size: Int, change_count: Size) -> SparseList<Item> {
  require size >= 0
  claim every index: Int { identical(result.get(index), old blank) }

  listed_count = if size / max_listed_per_change <= change_count { size } else { 0 }
  SparseList { listed: List.filled(listed_count, blank), keyed: Map(), blank }
}

pub fn SparseList.get(self, index: Int) -> read Item {
  if 0 <= index < @listed.size { @listed[index] } else { @keyed.get(index) else @blank }
}

pub inline fn SparseList.change(edit self, index: Int) -> edit Item {
  if 0 <= index < @listed.size { @listed[index] } else { @keyed.get_or_insert(index, @blank) }
}

pub fn SparseList.map<Item: Owned + Copy, Other: Owned + Copy>(
  self,
  f: pure fn(Item) -> Other,
) -> SparseList<Other> {
  claim every index: Int { identical(result.get(index), f(@get(index))) }

  var keyed = Map<Int, Other>()
  keyed.reserve(@keyed.size)
  for index, item in @keyed { keyed[index] = f(item) }
  SparseList { blank: f(@blank), listed: @listed.map(item => f(item)), keyed }
}
