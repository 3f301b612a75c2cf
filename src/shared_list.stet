// A list that's cheap to copy. Its items are kept in chunks that the copies share, and a write
// copies only the chunk that it changes.

const chunk_size = 256

pub type SharedList<T: Copy + Owned> {
  chunks: Frozen<List<Frozen<List<T>>>>,
  pub readonly size: Size,
  pub readonly items: ProofOnly<List<T>>,
}
  claim @items.size == @size and @chunks.size == (@size + chunk_size - 1) / chunk_size
  claim every at, chunk in @chunks { chunk.size == min(chunk_size, @size - at * chunk_size) }
  claim every at, item in @items { identical(@chunks[at / chunk_size][at % chunk_size], item) }

pub fn SharedList.new() -> SharedList<T> {
  claim result.items.is_empty()

  SharedList { chunks: Frozen.of(List<Frozen<List<T>>>()), size: 0, items: proof_only([]) }
}

pub fn SharedList.at(self, at: Size) -> read T {
  require at < @size
  claim identical(result, @items[at])

  @chunks[at / chunk_size][at % chunk_size]
}

pub fn SharedList.push(edit self, take item: T) {
  claim identical(@items, old @items + [old item])

  @items = proof_only(@items + [item])
  @chunks.edit_value(chunks => {
    if @size % chunk_size == 0 { chunks.push(Frozen.of(List<T>())) }
    chunks[@size / chunk_size].edit_value(chunk => chunk.push(item))
  })

  @size += 1
}

pub fn SharedList.put(edit self, at: Size, take item: T) {
  require at < @size
  claim identical(@items, (old @items).with_item_at(at, old item))

  @items = proof_only(@items.with_item_at(at, item))
  @chunks.edit_value(chunks => {
    chunks[at / chunk_size].edit_value(chunk => chunk[at % chunk_size] = item)
  })
}

pub fn SharedList.list(self) -> List<T> {
  claim identical(result, @items)

  List.filled_by(@size, at => @at(at))
}
