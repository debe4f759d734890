// A new moon tries to spell "moon" from the letters that it's made of, and never manages.
import ./rudeness { is_rude }

// For each place in the name, the letters that it would like, and then those that would do.
const wishes: List<(Text, Text)> = [
  ("Mm", "bcdfghjklnprstvwBCDFGHLNPRSTW"),
  ("ouOU", "aeiAEI"),
  ("oaeiuw", "yrhl"),
  ("nmN", "bdfgklprst"),
]

// A moon with plenty of letters shows off with one of these at the end.
const flourishes = "ehgnzsk"
const plenty = 40

pub const usual_size = 4

// Only the pupil gives a name as long as this.
pub const longest_size = 8

pub fn name_size(letter_count: Int) -> Int {
  if letter_count >= plenty { usual_size + 1 } else { usual_size }
}

// How much a letter is wanted after those in `so_far`. It's 0 for one that can't be used.
pub fn appeal(letter: u8, so_far: [u8]) -> Int {
  if letter is not 'a'..='z' | 'A'..='Z' { return 0 }
  if so_far is ['m' | 'M', 'o' | 'O', 'o' | 'O'] and letter is 'n' | 'N' { return 0 }
  if so_far.size + 1 >= rudeness.shortest_word and is_rude(so_far + [letter]) { return 0 }
  (liked, tolerated) = wishes.get(so_far.size)
    else return if flourishes.has(letter) { 2 } else { 1 }
  if liked.has(letter) { 3 } else if tolerated.has(letter) { 2 } else { 1 }
}

pub fn other_case(letter: u8) -> u8 {
  if letter is 'a'..='z' { letter.upper_ascii() } else { letter.lower_ascii() }
}

// Not even the pupil may give a name that a moon couldn't take for itself.
pub fn is_forbidden(name: [u8]) -> Bool { name.equals_no_case_ascii("moon") or is_rude(name) }

pub spec fn is_correct(name: [u8]) -> Bool {
  name.size == 4 and every i in 0..4 { name[i] == "moon".bytes[i] or name[i] == "MOON".bytes[i] }
}
