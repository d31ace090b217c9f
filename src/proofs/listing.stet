// Why sorting patches into listed and small ones changes no total.
part of listing

proof fn shares_split(
  kind: Kind,
  comparison: Comparison,
  indexes: [Int],
  difference: Difference,
  cell_size: CellSize,
  min_area: Area,
) {
  spec listed = indexes.filter(i => not is_small(comparison, i, cell_size, min_area))
  spec small = indexes.filter(i => is_small(comparison, i, cell_size, min_area))
  claim indexes.filter(i => not is_small(comparison, i, cell_size, none)) == indexes
  claim indexes.sum(i => share_of(kind, comparison, i, difference).patches)
    == listed.sum(i => share_of(kind, comparison, i, difference).patches)
      + small.sum(i => share_of(kind, comparison, i, difference).patches)
  claim indexes.sum(i => share_of(kind, comparison, i, difference).cells)
    == listed.sum(i => share_of(kind, comparison, i, difference).cells)
      + small.sum(i => share_of(kind, comparison, i, difference).cells)
  claim indexes.sum(i => share_of(kind, comparison, i, difference).depth)
    == listed.sum(i => share_of(kind, comparison, i, difference).depth)
      + small.sum(i => share_of(kind, comparison, i, difference).depth)

  prove is_permutation(listed + small, indexes)
}
