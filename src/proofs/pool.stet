// Why sorting a pool loses and repeats nothing.
part of pool

spec fn positions(count: Size) -> [Size] { range_list(0, count).map(at => Size(at)) }

spec fn is_order_of(order: [Size], count: Size) -> Bool {
  order.size == count
    and (every at in order { at < count })
    and is_permutation(order, positions(count))
}

spec fn picked<T: Exact>(items: [T], chosen: [Size]) -> [T] {
  if items.is_empty() { [] } else { chosen.map(at => items[min(at, items.size - 1)]) }
}

proof fn picks_each_once<T: Exact>(items: [T], order: [Size]) {
  require items.size < 1 << 56, is_order_of(order, items.size)

  claim is_permutation(picked(items, order), items)

  if items.size > 0 { prove identical(picked(items, positions(items.size)), items) }
}

// A list that has all of its own positions has no room for one twice.
proof fn has_each_once(order: [Size]) {
  require order.size < 1 << 56, every at in 0..order.size { order.has(at) }
  decreases order.size

  claim is_order_of(order, order.size)

  if order.size > 0 and order.find(order.size - 1) is some(found) {
    has_each_once(order[..found] + order[found + 1..])
    prove positions(order.size) == positions(order.size - 1) + [order[found]]
  }
}

spec fn equal_before(sizes: [u8], size: Int, end: Int) -> Int {
  claim result >= 0

  if end <= 0 {
    0
  } else {
    equal_before(sizes, size, end - 1) + Int(end <= sizes.size and sizes[end - 1] == size)
  }
}

spec fn larger_before(sizes: [u8], size: Int, end: Int) -> Int {
  claim result >= 0 and (size < 255 or result == 0)

  if end <= 0 {
    0
  } else {
    larger_before(sizes, size, end - 1) + Int(end <= sizes.size and sizes[end - 1] > size)
  }
}

// Where an item of this size goes, if it's found at this position.
spec fn rank(sizes: [u8], size: Int, at: Int) -> Int {
  larger_before(sizes, size, sizes.size) + equal_before(sizes, size, at)
}

proof fn ranks_differ(sizes: [u8], a: Int, b: Int) {
  require 0 <= a < b < sizes.size

  claim rank(sizes, sizes[a], a) != rank(sizes, sizes[b], b)
}
