// The order in which a memory forgets its entries, which is oldest first.
//
// Until the memory is full, its map has them in order of age. After that, the oldest is removed for
// each new one, and a removal moves the map's last entry into the gap. So the last entry is always
// the newest, and the others form a ring that's in order of age if it's read from `oldest`.

part of memory

// Makes room for one entry, which turns the ring by a step.
fn Memory.forget_oldest(edit self) {
  proved require @entries.size == @capacity > 0

  @entries.swap_remove(@entries.key_at(@oldest))
  @oldest = if @oldest + 1 < @entries.size { @oldest + 1 } else { 0 }
}

// A ring only works in a full memory, so it's undone before any entries are removed.
fn Memory.remove_empty_entries(edit self) {
  if not @entries.any((_, entry) => entry.is_empty()) { return }
  @put_oldest_first()
  @entries.retain((_, entry) => not entry.is_empty())
}

fn Memory.put_oldest_first(edit self) {
  if @oldest == 0 { return }
  last = @entries.size - 1
  var older = List<(Place<P>, Entry<P.Move>)>(), newer = List<(Place<P>, Entry<P.Move>)>()
  for at, pair in take replace(edit @entries, Map()).into_list() {
    invariant older.size + newer.size == at
    invariant every kept in older + newer { is_true_of(kept.1, kept.0.position, @limits) }

    if @oldest <= at < last { older.push(pair) } else { newer.push(pair) }
  }

  @entries = Map.of_pairs(older + newer)
  @oldest = 0
}
