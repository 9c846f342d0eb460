// Facts about leaving items out of a list. Only proofs use this.

// `part` is `whole` with some items left out, and the rest in the same order.
pub spec fn is_part<T: Exact>(part: [T], whole: [T]) -> Bool {
  part == whole.filter(item => part.has(item))
}

pub proof fn filter_keeps_part<T: Exact>(part: [T], whole: [T], keeps: fn(T) -> Bool) {
  require is_part(part, whole), every item in part { keeps(item) }
  claim is_part(part, whole.filter(keeps))

  narrower_filter_wins(whole, keeps, item => part.has(item))
}

pub proof fn part_of_part<T: Exact>(inner: [T], part: [T], whole: [T]) {
  require is_part(inner, part), is_part(part, whole)
  claim is_part(inner, whole)

  narrower_filter_wins(whole, item => part.has(item), item => inner.has(item))
}

pub proof fn narrower_filter_wins<T: Exact>(
  items: [T],
  wide: fn(T) -> Bool,
  narrow: fn(T) -> Bool,
) {
  require every item in items {
    if narrow(item) { wide(item) }
  }

  claim items.filter(wide).filter(narrow) == items.filter(narrow)

  if items.size > 0 { narrower_filter_wins(items[..items.size - 1], wide, narrow) }
}
