import ./vector { Vector }

// What the printer has type for. Punctuation counts as letters.
pub type Letter = u8 where ' ' <= it <= 'z'
pub type Word = Text where it.bytes.all(byte => ' ' <= byte <= 'z')

// Everything that can end up in a ring is a grain of ice or a letter.
pub type Matter = ice | letter(Letter)

pub fn letters_of(word: Word) -> List<Letter> {
  claim result == word.bytes

  word.bytes.map(byte => Letter(byte))
}

pub fn spelled(letters: [u8]) -> Text { letters.utf8_lossy() }

// Where a piece of matter is on the page, and how it's turned.
pub data Pose { position: Vector, tilt: F64 = 0.0 }

// Something that the claims keep count of.
pub type Kind = ice | letter(u8) | any_letter

pub spec fn Kind.covers(self, matter: Matter) -> Bool {
  if matter is :letter(letter) { @covers_letter(letter) } else { self == :ice }
}

pub spec fn Kind.covers_letter(self, letter: u8) -> Bool {
  self == :any_letter or self == :letter(letter)
}

pub spec fn amount_in(word: [u8], kind: Kind) -> Int {
  word.count(letter => kind.covers_letter(letter))
}

// A number from 0 to 1 that looks random, and is always the same for the same seed.
pub fn scatter(seed: F64) -> F64 { ((seed * 12.9898 + 1.0).sin() * 43758.5453).floor_mod(1.0) }
