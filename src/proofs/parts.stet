part of parts

spec fn tally_in(ends: [[Height; 4]], totals: [Int], slot: Int) -> Tally? {
  total = try totals.get(slot)
  if total & max_points == 0 { none } else { tally_of(try ends.get(slot), total) }
}

spec fn summary_in(ends: [[Height; 4]], totals: [Int], slot: Int, limit: Tolerance) -> Summary {
  if tally_in(ends, totals, slot) is some(tally) { tally.summary(limit) } else { Summary.empty() }
}

spec fn are_sound(ends: [[Height; 4]], totals: [Int]) -> Bool {
  ends.size == totals.size and every slot in 0..totals.size {
    if tally_in(ends, totals, slot) is some(tally) {
      tally.is_sound()
    } else {
      totals[slot] == 0 and ends[slot] == [max_height; 4]
    }
  }
}

// It has the slots before `end`, apart from those of the last 16 that have a bit in `waiting`.
spec fn is_packed_up_to(
  packed: Cells,
  ends: [[Height; 4]],
  totals: [Int],
  limit: Tolerance,
  end: Int,
  waiting: u64,
) -> Bool {
  packed.size() == totals.size and packed.spike_limit == limit and every slot: Slot {
    packed.summary_at(slot)
      == if slot < end and not has_bit(waiting, slot - (end - lanes)) {
        summary_in(ends, totals, slot, limit)
      } else {
        Summary.empty()
      }
  }
}
