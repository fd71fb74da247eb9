// A long list that's cheap to copy and then change. It's kept in pages, which copies share, and a
// change replaces only the pages that it touches.

// A change costs as much as a page, and a copy as much as the number of pages.
const max_page_size = 256

pub type PagedList<T: Copy + Owned> { pages: List<Frozen<List<T>>>, pub readonly size: Size }
  claim @size == items_in(@pages).size

spec fn items_in<T: Copy + Owned>(pages: [Frozen<List<T>>]) -> [T] {
  pages.flat_map(page => page.value)
}

pub spec fn PagedList.items(self) -> [T] { items_in(@pages) }

pub fn PagedList.of<T: Copy + Owned>(items: [T]) -> PagedList<T> {
  claim identical(result.items(), items)

  PagedList { pages: paginate(items), size: items.size }
}

// Halving leaves each page room to grow.
fn paginate<T: Copy + Owned>(take items: List<T>) -> List<Frozen<List<T>>> {
  decreases items.size
  claim identical(items_in(result), old items)

  if items.size <= max_page_size { return [Frozen.of(items)] }
  rest = items.split_off(items.size / 2)
  paginate(items) + paginate(rest)
}

pub fn PagedList.list(self) -> List<T> {
  claim identical(result, @items())

  @pages.flat_map(page => page.value)
}

pub fn PagedList.at(self, index: Size) -> T {
  require index < @size
  claim identical(result, @items()[index])

  slot = @find(index)
  @pages[slot.page].value[slot.offset]
}

pub fn PagedList.find_where(self, is_wanted: fn(T) -> Bool) -> Size? {
  claim result == @items().find_where(is_wanted)

  var passed: Size = 0
  for at, page in @pages {
    invariant passed == items_in(@pages[..at]).size
    invariant items_in(@pages[..at]).find_where(is_wanted) is none

    if page.value.find_where(is_wanted) is some(offset) { return passed + offset }
    passed += page.value.size
  }

  none
}

// Replaces one or more items.
pub fn PagedList.replace_range(edit self, from: Size, to: Size, added: [T]) {
  require from < to <= @size
  claim identical(@items(), (old self).items()[..from] + added + (old self).items()[to..])

  first = @find(from)
  last = @find(to - 1)
  var items = @pages[first.page].value[..first.offset].list()
  items.extend(added)
  items.extend(@pages[last.page].value[last.offset + 1..])
  @pages.replace_range(first.page, last.page + 1, paginate(items))
  @size = @size - (to - from) + added.size
}

data Slot { page: Size, offset: Size }

fn PagedList.find(self, index: Size) -> Slot {
  claim result.page < @pages.size and result.offset < @pages[result.page].value.size
  claim items_in(@pages[..result.page]).size + result.offset == index

  var page = 0, offset = index
  while offset >= @pages[page].value.size {
    offset -= @pages[page].value.size
    page += 1
  }

  Slot { page, offset }
}
