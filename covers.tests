// Eight bad rows and eight good ones, each a bit.
type Bits { bad: u8, good: u8 }
type Limit = Int where 0 <= it <= 4

fn rows_of(bits: u8) -> List<Int> { List.filled_by(8, i => i).filter(i => (bits >> i) & 1 == 1) }

fn piece_of(bits: Bits) -> Piece {
  Piece { hit_indexes: rows_of(bits.bad), misses: rows_of(bits.good) }
}

fn wrong_about(target: u8, shapes: [Bits], taken: [Int]) -> Int {
  var bad: u8 = 0, good: u8 = 0
  for at in taken { (bad, good) = (bad | shapes[at].bad, good | shapes[at].good) }
  rows_of(target & ~bad).size + rows_of(good).size
}

fn first_found(target: u8, shapes: [Bits], max_pieces: Int, max_wrong: Int) -> List<Int>? {
  wanted = List.filled_by(8, i => rows_of(target).has(i))
  find(wanted, shapes.map(piece_of), max_pieces, max_wrong, (taken, _) => some(taken.sorted()))
}

test "a set is found whenever trying them all would find one" (
  unwanted: u8,
  shapes: [Bits; 8],
  max_pieces: Limit,
  max_wrong: Limit,
) {
  target = ~unwanted
  sets = List.filled_by(255, i => rows_of(u8(i + 1))).filter(set => {
    set.size <= max_pieces
      and wrong_about(target, shapes, set) <= max_wrong
      and set.all(at => shapes[at].bad & target != 0)
  })

  if first_found(target, shapes, max_pieces, max_wrong) is some(found) {
    expect sets.has(found)
  } else {
    expect sets.is_empty()
  }
}

test "the largest piece is passed over if two others cover more" {
  shapes = [0b0111_1110, 0b1111_0000, 0b0000_1111].map(bad => Bits { bad: u8(bad), good: 0 })
  expect first_found(255, shapes, each(2, 3), 0) == some([1, 2])
}

test "a good row that two pieces take in is wrong once" {
  shapes = [Bits { bad: 0b1111_0000, good: 0b11 }, Bits { bad: 0b0000_1111, good: 0b11 }]
  expect first_found(255, shapes, 2, 2) == some([0, 1])
  expect first_found(255, shapes, 2, 1) is none
}

// Pieces that each have one of the bad rows.
fn singles(count: Size) -> List<Piece> {
  List.filled_by(count, row => Piece { hit_indexes: [row], misses: [] })
}

test "every set of three is offered, out of 18 pieces" {
  var offered = Set<List<Int>>()
  expect find<Bool>(List.filled(18, true), singles(18), 3, 18, (taken, _) => {
    offered.add(taken.sorted())
    none
  }) is none

  expect offered.size == 18 + 153 + 816
}

test "the search gives up among too many sets" {
  expect find<Bool>(List.filled(60, true), singles(60), 30, 30, (_, _) => none) is none
}
