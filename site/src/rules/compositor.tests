import random

import ./lesson { Lesson }
import ./matter { letters_of, spelled }

fn blanks_in(prose: Str) -> List<Blank> {
  words = prose.words().list()
  List.filled_by(words.size, word => Blank { sentence: 0, word, right: letters_of(words[word]) })
}

fn loose(text: Str) -> List<Letter> { blanks_in(text).flat_map(it => it.right) }

// The words that a moon with these letters would print, and then its spare letters.
fn outcome(prose: Str, letters: Str) -> (Text, Text) {
  reprint = compose(blanks_in(prose), loose(letters))
  (reprint.fillings.map(it => spelled(it.letters)).join(" "), spelled(reprint.spare.sorted()))
}

expect outcome("The small, cold and", "4. The smell, colt") == ("The smell, colt", ".4")
expect outcome("The small, cold and", "Thw small,") == ("Thw small,", "")
expect outcome("The small, a", "no") == ("", "no")
expect outcome("The small, a", "Theaa") == ("The", "aa")
expect outcome("The", "") == ("", "") and outcome("", "The") == ("", "Teh")

test "a stand-in is the other case, or else the same sort, or else anything" {
  expect outcome("t", "4exT") == ("T", "4ex")
  expect outcome("t", "4ex") == ("x", "4e")
  expect outcome("A", "4xye") == ("e", "4xy")
  expect outcome("a", "4") == ("4", "")
  expect outcome(",", "x4") == ("4", "x")
}

test "an early place doesn't take a letter that suits a later one better" {
  expect outcome("b t", "Tx") == ("x T", "")
  expect outcome("b a", "e4") == ("4 e", "")
  expect outcome("it it", "itxo") == ("it ox", "")
}

test "a misprint that would be rude is spelled another way" {
  expect outcome("cold", each("coon", "nooc", "ocno")) == ("cono", "")
  expect outcome("Moon.", "Coon.x") == ("xoon.", "C")
}

test "a word that can only be rude is left empty, and its letters go to the next" {
  expect outcome("The publishers", each("kkk", "KkK")).0 == ""
  expect outcome("The is", "kkk") == ("kk", "k")
  expect outcome("quantity of tin", "xuantity") == ("ux tin", "aty")
}

expect outcome("quantity about,", "about, quantity") == ("quantity about,", "")

// The right letters that go out in reading order, before any stand-in, with a space for each that's
// lacking. It's written apart from the compositor, so that a slip there is noticed.
fn first_pass(blanks: [Blank], letters: [Letter]) -> List<Letter> {
  wanted = blanks.flat_map(it => it.right)
  List.filled_by(wanted.size, i => {
    is_left = wanted[..i].count(it => it == wanted[i]) < letters.count(it => it == wanted[i])
    if is_left { wanted[i] } else { ' ' }
  })
}

test "any share of a page's letters prints all that it can, and puts right letters first" {
  set_time_limit(120s)
  prose = each(Lesson.all).prose()
  var rng = random.new(each(0..30)), letters = loose("Moon {prose}")
  rng.shuffle(edit letters)
  letters.truncate(rng.below(letters.size))
  blanks = blanks_in(prose)
  Reprint { fillings, spare } = compose(blanks, letters)
  printed = fillings.flat_map(it => it.letters)
  expect (printed + spare).sorted() == letters.sorted()
  for it in fillings {
    expect it.letters.size == it.blank.right.size
    expect it.letters == it.blank.right or not is_rude(it.letters)
  }

  // It goes on as far as it can, and hardly any words have to be left empty.
  next = fillings.last().map(it => it.blank.word + 1) else 0
  expect fillings.map(it => it.blank.word).is_sorted() and next - fillings.size <= 2
  expect spare.size < (blanks.get(next)?.right.size else 5) or is_rude(blanks[next].right)

  wanted = fillings.flat_map(it => it.blank.right)
  for i, right in first_pass(fillings.map(it => it.blank), letters) {
    expect if right == ' ' { printed[i] != wanted[i] } else { printed[i] == right }
  }
}

test "the letters of a listed word never print it, whatever word they're nearly right for" {
  set_time_limit(120s)
  rude = each("coon", "Porn", "ASS", "tit", "abo", "rape", "nig", "kkK")
  for lesson in Lesson.all {
    for blank in blanks_in(lesson.prose()) {
      for at in 0..=blank.right.size - rude.size {
        letters = blank.right[..at] + loose(rude) + blank.right[at + rude.size..]
        for it in compose([blank], letters).fillings {
          expect it.letters == blank.right
            or not spelled(it.letters).lower_ascii().contains(rude.lower_ascii())
        }
      }
    }
  }
}
