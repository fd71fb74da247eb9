type Count = Int where 0 <= it <= 3 * max_page_size
data Splice { from: Count, more_removed: Count, added: Count }
type Splices = List<Splice> where it.size <= 6

test "it holds what a plain list would, and a copy doesn't see later changes" (splices: Splices) {
  original = List.filled_by(4 * max_page_size, n => n)
  first = PagedList.of(original)
  var plain = copy original, paged = copy first
  for step, splice in splices {
    from = splice.from % plain.size
    to = min(from + 1 + splice.more_removed, plain.size)
    added = List.filled_by(1 + splice.added, n => 10_000 * (step + 1) + n)
    plain.replace_range(from, to, added)
    paged.replace_range(from, to, added)
    expect paged.list() == plain
    expect paged.find_where(n => n % 1000 == from) == plain.find_where(n => n % 1000 == from)
    expect List.filled_by(paged.size, index => paged.at(index)) == plain
    expect paged.pages.all(page => page.value.size <= max_page_size)
  }

  expect first.list() == original
}

test "adding items one at a time doesn't leave many small pages" {
  is_at_end = each(false, true)
  var paged = PagedList.of([0])
  for n in 0..4 * max_page_size {
    at = if is_at_end { n } else { 0 }
    paged.replace_range(at, at + 1, [0, 0])
  }

  expect paged.pages.all(page => page.value.size >= max_page_size / 2)
}
