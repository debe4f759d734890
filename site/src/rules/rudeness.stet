// The slurs and obscenities that no moon's name, misprinted word or gramophone's line may contain.
// No such list can be complete.

pub const shortest_word = 3

type RudeWord = Text where it.size >= shortest_word and it.bytes.all(byte => byte is 'a'..='z')

// A word that contains one of these needn't be listed.
const rude_words: List<RudeWord> = [
  "abo", "anal", "anus", "arse", "ass", "bitch", "boob", "boong", "chink", "clit", "cock", "coon",
  "crap", "cum", "cunt", "dago", "darky", "dick", "dike", "dildo", "dyke", "fag", "fuc", "fuk",
  "gook", "gyp", "homo", "honky", "jap", "jiz", "kike", "kkk", "kraut", "kyke", "mong", "nazi",
  "negro", "nig", "paki", "penis", "piss", "poof", "poon", "porn", "prick", "pussy", "quim", "rape",
  "shit", "slut", "spaz", "spic", "spik", "tard", "tit", "turd", "twat", "wank", "whore", "wog",
  "wop", "yid",
]

pub fn is_rude(letters: [u8]) -> Bool {
  claim if letters.size < shortest_word { not result }

  lowered = letters.lower_ascii()
  rude_words.any(word => lowered.contains(word))
}
