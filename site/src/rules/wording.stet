// What a passage says, whatever paper it's set on. The typesetter is proved against this.

// The sentences that have ended so far, and the words since the last full stop.
pub spec data Reading { sentences: List<List<List<u8>>>, rest: List<List<u8>> }

pub spec fn words_in(prose: Str) -> List<List<u8>> {
  prose.lines().flat_map(paragraph => paragraph.bytes.parts(' '))
}

pub spec fn reading_of(words: List<List<u8>>) -> Reading {
  word = words.last() else return Reading { sentences: [], rest: [] }
  so_far = reading_of(words[..words.size - 1])
  if word.ends_with(".") {
    Reading { sentences: so_far.sentences + [so_far.rest + [word]], rest: [] }
  } else {
    Reading { ..so_far, rest: so_far.rest + [word] }
  }
}

pub spec fn Reading.finished(self) -> List<List<List<u8>>> {
  if @rest.is_empty() { @sentences } else { @sentences + [@rest] }
}

pub spec fn sentences_in(prose: Str) -> List<List<List<u8>>> {
  opaque

  reading_of(words_in(prose)).finished()
}
