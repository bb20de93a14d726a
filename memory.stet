const page_size = 4096
const bytes_per_mapping = 4 << 20

// The system only maps a page of zeros when it's first written, which would make the first ticks a
// hundred times longer than the rest. So this writes to every page of the list, on all cores.
pub fn mapped_list<T: Plain>(size: Size, zero: T, item_size: Size) -> List<T> {
  claim result.size == size and every item in result { identical(item, zero) }

  var items = List.filled(size, zero)
  items.parallel_chunks(bytes_per_mapping / item_size, (_, edit part) => {
    for at in 0..part.size by page_size / item_size { part[at] = zero }
  })

  items
}
