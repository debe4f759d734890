// Sets prose in a justified column. The rules need to know where every letter is, so this uses the
// widths of Times and doesn't ask the browser.
import ./matter { Letter, Word, letters_of }
import ./paper { Paper }
import ./vector { Vector }
import ./wording { Reading, reading_of, sentences_in }

// These are in ems.
pub const leading = 1.34
const indent = 1.4
const word_space = 0.25

// The widths of the printable ASCII characters, from the space to "z", in thousandths of an em.
const times_widths = [
  250, 333, 408, 500, 500, 833, 778, 180, 333, 333, 500, 564, 250, 333, 250, 278, 500, 500, 500,
  500, 500, 500, 500, 500, 500, 500, 278, 278, 564, 564, 564, 444, 921, 722, 667, 667, 722, 611,
  556, 722, 722, 333, 389, 722, 611, 889, 722, 722, 556, 722, 667, 556, 611, 722, 722, 944, 722,
  722, 611, 333, 278, 333, 469, 500, 333, 444, 500, 444, 500, 444, 333, 500, 500, 278, 278, 500,
  278, 778, 500, 500, 500, 500, 333, 389, 278, 500, 500, 722, 500, 500, 444,
]

pub type Prose = Text where it.bytes.all(byte => byte is '\n' | ' '..='z')

// Where a word was printed. `start` is how far into its sentence it begins, as if the sentence's
// lines were laid end to end.
pub data Slot { word: Word, left: Vector, start: F64, width: F64 }

pub fn Slot.end(self) -> F64 { @start + @width }

// Where a sentence was printed.
pub data Setting { slots: List<Slot>, length: F64, type_size: F64 } where slots.size > 0

pub fn letter_width(letter: Letter, size: F64) -> F64 {
  F64(times_widths[letter - ' ']) * size / 1000.0
}

pub fn word_width(word: [Letter], size: F64) -> F64 {
  word.sum(letter => letter_width(letter, size))
}

pub spec fn words_at(slots: [Slot]) -> List<List<u8>> { slots.map(slot => slot.word.bytes) }

// Each line of `prose` is a paragraph, and a word that ends in a full stop ends its sentence.
pub fn set(prose: Prose, paper: Paper) -> List<Setting> {
  claim result.map(setting => words_at(setting.slots)) == sentences_in(prose)

  var places = List<Place>(), y = paper.column.y
  paragraphs = prose.lines()
  for i, paragraph in paragraphs {
    invariant words_of(places) == paragraphs[..i].flat_map(it => it.bytes.parts(' '))

    places += place_words(break_lines(paragraph, paper), paper, edit y)
  }

  divide(places, paper.type_size)
}

// A word on the page. `gap` is the space between the words of its line.
type Place { word: Word, left: Vector, width: F64, gap: F64 }

spec fn words_of(places: [Place]) -> List<List<u8>> { places.map(place => place.word.bytes) }

// Leaves `y` at the line after the last.
fn place_words(lines: [Line], paper: Paper, edit y: F64) -> List<Place> {
  claim words_of(result) == words_on(lines)

  var places = List<Place>()
  for line in lines {
    var x = paper.column.x + line.indent
    for word in line.words {
      width = word_width(letters_of(word), paper.type_size)
      places.push(Place { word, left: Vector(x, y), width, gap: line.gap })
      x += width + line.gap
    }

    y += leading * paper.type_size
  }

  places
}

fn divide(places: [Place], type_size: F64) -> List<Setting> {
  claim result.map(setting => words_at(setting.slots)) == reading_of(words_of(places)).finished()

  var settings = List<Setting>(), slots = List<Slot>(), length = 0.0
  for i, place in places {
    invariant reading_of(words_of(places[..i])) == Reading {
      sentences: settings.map(setting => words_at(setting.slots)),
      rest: words_at(slots),
    }

    start = if slots.is_empty() { 0.0 } else { length + place.gap }
    slots.push(Slot { word: place.word, left: place.left, start, width: place.width })
    length = start + place.width
    if place.word.ends_with(".") {
      settings.push(Setting { slots: replace(edit slots, []), length, type_size })
    }
  }

  if not slots.is_empty() { settings.push(Setting { slots, length, type_size }) }
  settings
}

type Line { words: List<Word> = [], indent: F64 = 0.0, gap: F64 }

spec fn words_on(lines: [Line]) -> List<List<u8>> {
  lines.flat_map(line => line.words.map(word => word.bytes))
}

fn break_lines(paragraph: Str, paper: Paper) -> List<Line> {
  require paragraph.bytes.all(byte => ' ' <= byte <= 'z')
  claim words_on(result) == paragraph.bytes.parts(' ')

  gap = word_space * paper.type_size
  var lines = List<Line>(), line = Line { indent: indent * paper.type_size, gap }
  var room = paper.column_width - line.indent
  for word in paragraph.split(' ') {
    width = word_width(letters_of(word), paper.type_size)
    if width > room {
      // Justifying shares out the room that's left, along with the last word's gap.
      line.gap += (room + gap) / F64(max(line.words.size - 1, 1))
      lines.push(replace(edit line, Line { gap }))
      room = paper.column_width
    }

    line.words.push(word)
    room -= width + gap
  }

  lines.push(line)
  lines
}

// The place on the page that's `along` from the start of the sentence.
pub fn Setting.point_at(self, along: F64) -> Vector {
  slot = @slots[max(@slots.partition_point(it => it.start <= along) - 1, 0)]
  slot.left + Vector(along - slot.start, 0.0)
}

pub fn Setting.end(self) -> Vector { @point_at(@length) }

// How far into the sentence a word begins, once the `last` has been pulled this far. A word comes
// down to the next line only when there's room for all of it, so the lines above lag behind.
pub fn Setting.start_when_pulled(self, word: Int, last: Int, pulled: F64) -> F64 {
  require 0 <= word < @slots.size and last < @slots.size

  var slid = pulled
  for first in reverse word + 1..=last {
    if @slots[first].left.y == @slots[first - 1].left.y { continue }
    at_margin = @slots[first].start - slid
    if @slots[word].start >= at_margin { break }
    slid = slide_above(@slots[..first], at_margin)
  }

  @slots[word].start + slid
}

// How far the words before a line break have slid, when the part of the sentence that was printed
// `at_margin` from its start would be beginning the line below. Each word reaches the end of its
// line just as there's room for it there.
fn slide_above(slots: [Slot], at_margin: F64) -> F64 {
  require slots.size > 0

  next = max(slots.partition_point(it => it.start < at_margin) - 1, 0)
  (coming, some(gone)) = (slots[next], slots.get(next + 1)) else return 0.0
  share = (gone.start - at_margin) / (gone.start - coming.start)
  slots[slots.size - 1].end() - gone.end() + share * (gone.end() - coming.end())
}

pub fn Slot.covers(self, point: Vector, type_size: F64) -> Bool {
  (offset, reach) = (point - @left, leading * type_size / 2.0)
  offset.y.abs() < reach and -reach / 2.0 < offset.x < @width + reach / 2.0
}
