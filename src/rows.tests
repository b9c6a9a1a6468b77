// A name is made of pieces, and each piece has spellings that a reader takes for the same.
type Piece = apostrophe | oe | ae | accented_ae | fi | space | s | e

table spellings(piece: Piece) -> List<Text> {
  :apostrophe  => ["'", "`", "\u{b4}", "\u{2bc}", "\u{2018}", "\u{2019}", "\u{2032}"]
  :oe          => ["oe", "OE", "œ", "Œ"]
  :ae          => ["ae", "Ae", "æ", "Æ"]
  :accented_ae => ["aé", "ǽ", "Æ\u{301}"]
  :fi          => ["fi", "\u{fb01}"]
  :space       => [" x", "\u{a0}x", "  X"]
  :s           => ["s", "S", "s\u{ad}"]
  :e           => ["e", "E"]
}

// Each piece comes with a number, which chooses its spelling.
fn spelled(pieces: [(Piece, u8)]) -> Text {
  chosen = pieces.map(((piece, number)) => spellings(piece)[Int(number) % spellings(piece).size])
  "b{chosen.join("")}"
}

fn plainly(pieces: [(Piece, u8)]) -> Text { spelled(pieces.map(it => (it.0, u8(0)))) }

test "a name has the same look however it's spelled" (pieces: List<(Piece, u8)>) {
  expect look_of(spelled(pieces)) == look_of(plainly(pieces))
}

test "names have the same look just when their plain spellings are the same" {
  all = Piece.all.flat_map(piece => List.filled_by(spellings(piece).size, i => (piece, u8(i))))
  names: List<List<(Piece, u8)>> = [[]] + all.map(it => [it])
  for one in names {
    for other in names {
      expect (look_of(spelled(one)) == look_of(spelled(other))) == (plainly(one) == plainly(other))
    }
  }
}
