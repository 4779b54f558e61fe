// Where a row's things of one kind are, from left to right, in hundredths of a pixel.
pub fn places(row: Row, kind: Kind) -> List<Int> {
  row.things.filter(thing => thing.kind == kind).map(thing => thing.x)
}
