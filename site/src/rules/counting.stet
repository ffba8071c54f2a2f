// Facts about counts, which several of the proofs use.

// A count can't fall when its test is loosened.
pub proof fn count_grows<T: Exact>(items: [T], strict: fn(T) -> Bool, loose: fn(T) -> Bool) {
  require every item in items {
    if strict(item) { loose(item) }
  }

  claim items.count(strict) <= items.count(loose)
}

pub proof fn count_shrinks<T: Exact>(
  items: [T],
  extra: T,
  strict: fn(T) -> Bool,
  loose: fn(T) -> Bool,
) {
  require every item in items {
    if strict(item) { loose(item) }
  }

  require any item in items { identical(item, extra) }
  require loose(extra), not strict(extra)
  claim items.count(strict) < items.count(loose)
}

// If the items that pass one test have different keys, and each key belongs to an item of another
// list that passes its own test, then at least as many pass there.
pub proof fn count_fits<A: Exact, B: Exact>(
  few: [A],
  is_few: fn(A) -> Bool,
  few_key: fn(A) -> Int,
  many: [B],
  is_many: fn(B) -> Bool,
  many_key: fn(B) -> Int,
) {
  require every later in 0..few.size {
    every earlier in 0..later {
      if is_few(few[earlier]) and is_few(few[later]) {
        few_key(few[earlier]) != few_key(few[later])
      }
    }
  }

  require every item in few {
    if is_few(item) {
      any other in many { is_many(other) and many_key(other) == few_key(item) }
    }
  }

  claim few.count(is_few) <= many.count(is_many)

  filter_is_distinct(few, is_few, few_key)
  prove every item in few.filter(is_few) { many.filter(is_many).map(many_key).has(few_key(item)) }
  pigeonhole(few.filter(is_few), few_key, many.filter(is_many).map(many_key))
}

pub proof fn filter_is_distinct<T: Exact, K: Exact>(
  items: [T],
  test: fn(T) -> Bool,
  key_of: fn(T) -> K,
) {
  require every later in 0..items.size {
    every earlier in 0..later {
      if test(items[earlier]) and test(items[later]) {
        key_of(items[earlier]) != key_of(items[later])
      }
    }
  }

  claim items.filter(test).all_distinct(key_of)

  if not items.is_empty() { filter_is_distinct(items[..items.size - 1], test, key_of) }
}

// Two lists that have the same numbers in them have the same largest.
pub proof fn same_max(some_numbers: [Int], others: [Int]) {
  require every number in some_numbers { others.has(number) }
  require every number in others { some_numbers.has(number) }
  claim some_numbers.max() == others.max()
}

// A count can be split between two tests, if each item that's counted passes just one of them.
pub proof fn count_splits<T: Exact>(
  items: [T],
  whole: fn(T) -> Bool,
  one: fn(T) -> Bool,
  other: fn(T) -> Bool,
) {
  require every item in items { Int(whole(item)) == Int(one(item)) + Int(other(item)) }
  claim items.count(whole) == items.count(one) + items.count(other)
}

// Two filters in a row are one filter by both tests.
pub proof fn filter_twice<T: Exact>(
  items: [T],
  first: fn(T) -> Bool,
  second: fn(T) -> Bool,
  both: fn(T) -> Bool,
) {
  require every item in items { both(item) == (first(item) and second(item)) }
  claim identical(items.filter(first).filter(second), items.filter(both))
}
