// Facts about lists that the proofs need, and that std doesn't have.

pub proof fn filter_keeps_distinct<T: Exact, K: Exact>(
  items: [T],
  is_wanted: fn(T) -> Bool,
  key: fn(T) -> K,
) {
  require items.all_distinct(key)
  claim items.filter(is_wanted).all_distinct(key)

  if items.size > 0 {
    filter_keeps_distinct(items[..items.size - 1], is_wanted, key)
  }
}

pub proof fn filter_twice<T: Exact>(
  items: [T],
  first: fn(T) -> Bool,
  second: fn(T) -> Bool,
  both: fn(T) -> Bool,
) {
  require every item in items { both(item) == (first(item) and second(item)) }
  claim identical(items.filter(first).filter(second), items.filter(both))

  if items.size > 0 { filter_twice(items[..items.size - 1], first, second, both) }
}

pub proof fn filters_swap<T: Exact>(items: [T], first: fn(T) -> Bool, second: fn(T) -> Bool) {
  claim items.filter(first).count(second) == items.filter(second).count(first)

  if items.size > 0 { filters_swap(items[..items.size - 1], first, second) }
}
