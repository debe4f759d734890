// What a passage says, whatever paper it's set on. The typesetter is proved against this.
import ./matter { Kind, amount_in }

// The sentences that have ended so far, and the words since the last full stop.
pub spec data Reading { sentences: List<List<List<u8>>>, rest: List<List<u8>> }

pub spec fn words_in(prose: Str) -> List<List<u8>> {
  prose.lines().flat_map(paragraph => paragraph.bytes.parts(' '))
}

pub spec fn reading_of(words: List<List<u8>>) -> Reading {
  word = words.last() else return Reading { sentences: [], rest: [] }
  so_far = reading_of(words[..words.size - 1])
  if word.ends_with(".") {
    Reading { sentences: so_far.sentences + [so_far.rest + [word]], rest: [] }
  } else {
    Reading { ..so_far, rest: so_far.rest + [word] }
  }
}

pub spec fn Reading.finished(self) -> List<List<List<u8>>> {
  if @rest.is_empty() { @sentences } else { @sentences + [@rest] }
}

pub spec fn sentences_in(prose: Str) -> List<List<List<u8>>> {
  opaque

  reading_of(words_in(prose)).finished()
}

// The spaces and line breaks aren't matter.
pub spec fn amount_printed(prose: [u8], kind: Kind) -> Int {
  prose.count(byte => byte is not ' ' | '\n' and kind.covers_letter(byte))
}

spec fn amount_in_words(words: List<List<u8>>, kind: Kind) -> Int {
  words.sum(word => amount_in(word, kind))
}

pub proof fn sentences_have_every_letter(prose: Str, kind: Kind) {
  require prose.bytes.all(byte => byte is '\n' | ' '..='z')
  claim sentences_in(prose).sum(words => amount_in_words(words, kind))
    == amount_printed(prose, kind)

  reading_keeps_letters(words_in(prose), kind)
  lines_keep_letters(prose, kind)
  prove prose.lines() == prose.bytes.line_list()
  paragraphs_keep_letters(prose.lines(), kind)
}

proof fn paragraphs_keep_letters(paragraphs: [Str], kind: Kind) {
  require every paragraph in paragraphs { not paragraph.has('\n') }
  claim amount_in_words(paragraphs.flat_map(it => it.bytes.parts(' ')), kind)
    == paragraphs.sum(it => amount_printed(it, kind))

  if paragraphs.last() is some(last) {
    paragraphs_keep_letters(paragraphs[..paragraphs.size - 1], kind)
    words_keep_letters(last, kind)
  }
}

proof fn lines_keep_letters(text: [u8], kind: Kind) {
  require not text.has('\r')
  decreases text.size
  claim text.line_list().sum(line => amount_printed(line, kind)) == amount_printed(text, kind)

  if text.find('\n') is some(end) { lines_keep_letters(text[end + 1..], kind) }
}

proof fn words_keep_letters(line: [u8], kind: Kind) {
  require not line.has('\n')
  decreases line.size
  claim amount_in_words(line.parts(' '), kind) == amount_printed(line, kind)

  if line.find(' ') is some(end) {
    words_keep_letters(line[end + 1..], kind)
    prove line == line[..end] + [' '] + line[end + 1..]
  }
}

proof fn reading_keeps_letters(words: List<List<u8>>, kind: Kind) {
  spec reading = reading_of(words)
  claim reading.sentences.sum(it => amount_in_words(it, kind)) + amount_in_words(reading.rest, kind)
    == amount_in_words(words, kind)

  if words.size > 0 { reading_keeps_letters(words[..words.size - 1], kind) }
}
