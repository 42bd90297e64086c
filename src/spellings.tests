// Pieces of text, each with the ways that an editor or a spreadsheet may write it. No two pieces
// are the same text, though some look alike.

pub type Piece =
  | nothing
  | space
  | two_spaces
  | no_break_space
  | line_separator
  | e
  | capital_e
  | e_acute
  | e_with_two_marks
  | a_ring
  | korean_syllable
  | f_and_i
  | fi_ligature

pub fn Piece.spellings(self) -> List<Text> {
  match self {
    :nothing => [""]
    :space => [" ", "\t", "\n", "\r\n", "\r"]
    :two_spaces => ["  ", " \t", "\n\n", "\r\n\r\n", "\r\r", "\n\r", "\r\r\n"]
    :no_break_space => ["\u{a0}"]
    :line_separator => ["\u{2028}"]
    :e => ["e"]
    :capital_e => ["E"]
    :e_acute => ["\u{e9}", "e\u{301}", "e\u{341}"]
    :e_with_two_marks => ["\u{1ec7}", "e\u{323}\u{302}", "e\u{302}\u{323}", "\u{ea}\u{323}"]
    :a_ring => ["\u{c5}", "\u{212b}", "A\u{30a}"]
    :korean_syllable => ["\u{ac00}", "\u{1100}\u{1161}"]
    :f_and_i => ["fi"]
    :fi_ligature => ["\u{fb01}"]
  }
}

pub data Spelled { piece: Piece, choice: u8 }

pub fn Spelled.text(self) -> Text {
  ways = @piece.spellings()
  ways[@choice % ways.size]
}

// The hyphens keep one piece's CR from pairing with the next one's LF.
pub fn text_of(pieces: [Spelled]) -> Text { pieces.map(spelled => spelled.text()).join("-") }
