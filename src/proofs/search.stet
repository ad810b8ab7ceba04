// The lemmas behind the count of To do's lines.
part of search

proof fn lines_are_counted(lines: [Int], size: Int) {
  require lines.all_distinct(id => id) and every id in lines { 0 <= id < size }
  decreases lines.size

  spec ids = range_list(0, size)
  claim lines.size == ids.count(id => lines.has(id))

  if lines.last() is some(last) {
    rest = lines[..lines.size - 1]
    lines_are_counted(rest, size)
    count_differs_at(ids, last, id => rest.has(id), id => lines.has(id))
  }
}

proof fn count_splits(
  ids: [Int],
  whole: fn(Int) -> Bool,
  first: fn(Int) -> Bool,
  second: fn(Int) -> Bool,
) {
  require every id in ids { Int(whole(id)) == Int(first(id)) + Int(second(id)) }
  decreases ids.size

  claim ids.count(whole) == ids.count(first) + ids.count(second)

  if not ids.is_empty() { count_splits(ids[..ids.size - 1], whole, first, second) }
}
