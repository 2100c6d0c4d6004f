// Facts about lists that the proofs need, and that std doesn't have.

pub proof fn filter_twice<T: Exact>(
  items: [T],
  first: fn(T) -> Bool,
  second: fn(T) -> Bool,
  both: fn(T) -> Bool,
) {
  require every item in items { both(item) == (first(item) and second(item)) }
  claim identical(items.filter(first).filter(second), items.filter(both))

  if items.size > 0 { filter_twice(items[..items.size - 1], first, second, both) }
}

pub proof fn filters_swap<T: Exact>(items: [T], first: fn(T) -> Bool, second: fn(T) -> Bool) {
  claim items.filter(first).count(second) == items.filter(second).count(first)

  if items.size > 0 { filters_swap(items[..items.size - 1], first, second) }
}
