// Sets prose in a justified column. The rules need to know where every letter is, so this uses the
// widths of Times and doesn't ask the browser.
import ./paper { Paper }
import ./vector { Vector }

// These are in ems.
pub const leading = 1.34
const indent = 1.4
const word_space = 0.25

// The widths of the printable ASCII characters, from the space to "z", in thousandths of an em.
const times_widths = [
  250, 333, 408, 500, 500, 833, 778, 180, 333, 333, 500, 564, 250, 333, 250, 278, 500, 500, 500,
  500, 500, 500, 500, 500, 500, 500, 278, 278, 564, 564, 564, 444, 921, 722, 667, 667, 722, 611,
  556, 722, 722, 333, 389, 722, 611, 889, 722, 722, 556, 722, 667, 556, 611, 722, 722, 944, 722,
  722, 611, 333, 278, 333, 469, 500, 333, 444, 500, 444, 500, 444, 333, 500, 500, 278, 278, 500,
  278, 778, 500, 500, 500, 500, 333, 389, 278, 500, 500, 722, 500, 500, 444,
]

// Where a word was printed. `start` is how far into its sentence it begins, as if the sentence's
// lines were laid end to end.
pub data Slot { word: Text, left: Vector, start: F64, width: F64 }

// Where a sentence was printed.
pub data Setting { slots: List<Slot> = [], length: F64 = 0.0, type_size: F64 }

pub fn letter_width(letter: u8, size: F64) -> F64 {
  F64(times_widths[letter - ' ']) * size / 1000.0
}

pub fn word_width(word: [u8], size: F64) -> F64 { word.sum(letter => letter_width(letter, size)) }

// Each line of `prose` is a paragraph, and a word that ends in a full stop ends its sentence.
pub fn set(prose: Str, paper: Paper) -> List<Setting> {
  var settings = List<Setting>()
  var sentence = Setting { type_size: paper.type_size }
  var y = paper.column.y
  for paragraph in prose.lines() {
    for line in break_lines(paragraph, paper) {
      var x = paper.column.x + line.indent
      for word in line.words {
        width = word_width(word, paper.type_size)
        start = if sentence.slots.is_empty() { 0.0 } else { sentence.length + line.gap }
        sentence.slots.push(Slot { word, left: Vector(x, y), start, width })
        sentence.length = start + width
        x += width + line.gap
        if word.ends_with(".") {
          settings.push(replace(edit sentence, Setting { type_size: paper.type_size }))
        }
      }

      y += leading * paper.type_size
    }
  }

  if not sentence.slots.is_empty() { settings.push(sentence) }
  settings
}

type Line { words: List<Text> = [], indent: F64 = 0.0, gap: F64 }

fn break_lines(paragraph: Str, paper: Paper) -> List<Line> {
  gap = word_space * paper.type_size
  var lines = List<Line>(), line = Line { indent: indent * paper.type_size, gap }
  var room = paper.column_width - line.indent
  for word in paragraph.split(' ') {
    width = word_width(word, paper.type_size)
    if width > room {
      // Justifying shares out the room that's left, along with the last word's gap.
      line.gap += (room + gap) / F64(max(line.words.size - 1, 1))
      lines.push(replace(edit line, Line { gap }))
      room = paper.column_width
    }

    line.words.push(word)
    room -= width + gap
  }

  lines.push(line)
  lines
}

// The place on the page that's `along` from the start of the sentence.
pub fn Setting.point_at(self, along: F64) -> Vector {
  slot = @slots[max(@slots.partition_point(it => it.start <= along) - 1, 0)]
  slot.left + Vector(along - slot.start, 0.0)
}

pub fn Setting.end(self) -> Vector { @point_at(@length) }

pub fn Setting.covers(self, point: Vector) -> Bool {
  reach = leading * @type_size / 2.0
  @slots.any(slot => {
    offset = point - slot.left
    offset.y.abs() < reach and -reach / 2.0 < offset.x < slot.width + reach / 2.0
  })
}
