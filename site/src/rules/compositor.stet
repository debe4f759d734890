// Chooses which empty words a moon's letters will fill, and how each will be spelled.
import ./matter { Kind, Letter, amount_in }
import ./rudeness { is_rude }

// A word that's missing from the page. `right` is how the author spelled it.
pub data Blank { sentence: Int, word: Int, right: List<Letter> }

pub spec fn Blank.comes_before(self, other: Blank) -> Bool {
  @sentence < other.sentence or (@sentence == other.sentence and @word < other.word)
}

pub spec fn are_in_reading_order(blanks: [Blank]) -> Bool {
  every later in 0..blanks.size {
    every earlier in 0..later { blanks[earlier].comes_before(blanks[later]) }
  }
}

pub data Filling { blank: Blank, letters: List<Letter> }

// The words that would be printed, in reading order, and the letters that would be left over.
pub data Reprint { fillings: List<Filling>, spare: List<Letter> }

pub spec fn Reprint.is_in_reading_order(self) -> Bool {
  every later in 0..@fillings.size {
    every earlier in 0..later {
      @fillings[earlier].blank.comes_before(@fillings[later].blank)
    }
  }
}

pub spec fn Reprint.amount(self, kind: Kind) -> Int {
  @fillings.sum(it => amount_in(it.letters, kind)) + amount_in(@spare, kind)
}

// What may be printed where the author wrote `right`.
pub spec fn may_stand_for(word: [u8], right: [u8]) -> Bool {
  word.size == right.size and (word == right or not is_rude(word))
}

// How near a letter is to the one that's wanted, best first.
type Likeness = same | other_case | same_sort | unlike

type Sort = vowel | consonant | mark

table sort_of(letter: Letter) -> Sort {
  'a' or 'e' or 'i' or 'o' or 'u' => :vowel
  'A' or 'E' or 'I' or 'O' or 'U' => :vowel
  'a'..='z' or 'A'..='Z'          => :consonant
  else                            => :mark
}

fn likeness(letter: Letter, wanted: Letter) -> Likeness {
  if letter == wanted { return :same }
  sort = sort_of(letter)
  if sort != sort_of(wanted) { return :unlike }
  if letter.lower_ascii() == wanted.lower_ascii() { :other_case } else { :same_sort }
}

// A word that's being set. Some of its places may not have a letter yet.
type Draft { blank: Blank, places: List<Letter?> } where places.size == blank.right.size
  claim is_decent(@places, @blank.right)

fn Draft.new(blank: Blank) -> Draft { Draft { blank, places: blank.right.map(_ => none) } }

spec fn Draft.amount(self, kind: Kind) -> Int {
  @places.count(place => place is some(letter) and kind.covers_letter(letter))
}

fn with_gaps(places: [Letter?]) -> List<Letter> { places.map(place => place else ' ') }

// The author's own spelling is always allowed.
fn is_decent(places: [Letter?], right: [Letter]) -> Bool {
  require places.size == right.size

  for i, place in places {
    if place is some(letter) and letter != right[i] { return not is_rude(with_gaps(places)) }
  }

  true
}

fn Draft.can_take(self, letter: Letter, at: Int) -> Bool {
  require 0 <= at < @places.size

  var places = copy @places
  places[at] = letter
  is_decent(places, @blank.right)
}

// Gives each open place a letter that's this much like its own, if one is spare.
fn Draft.fill(edit self, wanted: Likeness, edit spare: List<Letter>) {
  claim @blank == old @blank
  claim every kind: Kind {
    @amount(kind) + amount_in(spare, kind) == old @amount(kind) + amount_in(old spare, kind)
  }

  for at in 0..@places.size {
    if @places[at] is not none { continue }
    right = @blank.right[at]
    found =
      spare.find_where(it => likeness(it, right) == wanted and @can_take(it, at)) else continue
    @places[at] = spare.swap_remove(found)
  }
}

fn Draft.finish(self) -> Filling {
  proved require not @places.has(none)
  claim result.blank == @blank and may_stand_for(result.letters, @blank.right)
  claim every kind: Kind { amount_in(result.letters, kind) == @amount(kind) }

  Filling { blank: @blank, letters: with_gaps(@places) }
}

// It stops at the first word for which too few letters are left.
fn drafts_for(blanks: [Blank], letter_count: Size) -> List<Draft> {
  claim result.size <= blanks.size and every i, it in result { it.blank == blanks[i] }
  claim every it in result { it.places.all(place => place is none) }

  var drafts = List<Draft>(), left = letter_count
  for blank in blanks {
    if blank.right.size > left { break }
    left -= blank.right.size
    drafts.push(Draft(blank))
  }

  drafts
}

// Every place gets the chance of its right letter before any gets a stand-in, and so on down.
fn share_out(edit drafts: List<Draft>, edit spare: List<Letter>) {
  claim drafts.size == old drafts.size
    and every i, it in drafts { it.blank == (old drafts)[i].blank }
  claim every kind: Kind {
    drafts.sum(it => it.amount(kind)) + amount_in(spare, kind)
      == (old drafts).sum(it => it.amount(kind)) + amount_in(old spare, kind)
  }

  for wanted in Likeness.all {
    for edit draft in drafts { draft.fill(wanted, edit spare) }
  }
}

pub fn compose(take blanks: List<Blank>, letters: [Letter]) -> Reprint {
  claim every it in result.fillings { (old blanks).has(it.blank) }
  claim if are_in_reading_order(old blanks) { result.is_in_reading_order() }
  claim every it in result.fillings { may_stand_for(it.letters, it.blank.right) }
  claim every kind: Kind { result.amount(kind) == amount_in(letters, kind) }

  loop {
    decreases blanks.size
    invariant every it in blanks { (old blanks).has(it) }
    invariant if are_in_reading_order(old blanks) { are_in_reading_order(blanks) }

    var drafts = drafts_for(blanks, letters.size), spare = letters.list()
    prove every kind: Kind { drafts.sum(it => it.amount(kind)) == 0 }
    share_out(edit drafts, edit spare)

    // There were letters enough, so a word is unfinished only if they'd all have made it rude. Then
    // it's left empty, and they're shared out afresh among the others.
    rude = drafts.find_where(it => it.places.has(none))
      else return Reprint { fillings: drafts.map(it => it.finish()), spare }
    blanks.remove(rude)
  }
}
