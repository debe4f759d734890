import ./matter { Pose, spelled }
import ./moon { Moon }
import ./vector { Vector }

expect ["coon", "gook", "porn", "fag", "wog", "cum", "ass"].all(word => is_rude(word))
expect not ["", "q", "coo", "moan", "muen", "coosn"].any(word => is_rude(word))

// The bits of `capitals` say which letters are.
fn with_capitals(word: Str, capitals: Int) -> List<u8> {
  upper = word.upper_ascii()
  List.filled_by(word.size, i => if (capitals >> i) & 1 == 1 { upper[i] } else { word[i] })
}

test "a listed word is found anywhere in a name, in any mix of capitals" {
  for word in rude_words {
    for capitals in 0..32 {
      for (before, after) in [("", ""), ("x", ""), ("", "s"), ("x", "s")] {
        expect is_rude(concat([before, with_capitals(word, capitals), after]))
      }
    }
  }
}

test "a moon with the letters of any listed word gets a name that has none of them" {
  set_time_limit(120s)
  others = each("", "s", "x".repeat(40))
  for word in rude_words {
    for capitals in 0..1 << word.size {
      var moon = Moon.seed(Vector {})
      for letter in concat([with_capitals(word, capitals), others]) {
        moon.gather(:letter(letter), Pose { position: Vector {} })
      }

      moon.christen()
      name = spelled(moon.name).lower_ascii()
      expect name.size >= 2
      for listed in rude_words { expect not name.contains(listed) }
    }
  }
}
