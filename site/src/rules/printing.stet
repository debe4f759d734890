// Finds a page's empty words, and prints in them what the compositor has set.
import ./compositor { Blank, Reprint, are_in_reading_order, may_stand_for }
import ./matter { Kind, amount_in, letters_of }
import ./sentence { Sentence }
import ./vector { Vector }

pub spec fn is_open(blank: Blank, sentences: [Sentence]) -> Bool {
  0 <= blank.sentence < sentences.size
    and sentences[blank.sentence].thread is none
    and 0 <= blank.word < sentences[blank.sentence].words.size
    and sentences[blank.sentence].words[blank.word].is_empty()
    and blank.right == sentences[blank.sentence].setting.slots[blank.word].word.bytes
}

// The empty words, except in sentences that are still on a thread.
pub fn blanks_in(sentences: [Sentence]) -> List<Blank> {
  claim are_in_reading_order(result) and every it in result { is_open(it, sentences) }

  var blanks = List<Blank>()
  for i, sentence in sentences {
    if sentence.thread is not none { continue }
    for word, slot in sentence.setting.slots {
      invariant every it in blanks {
        is_open(it, sentences) and (it.sentence < i or (it.sentence == i and it.word < word))
      }

      if sentence.words[word].is_empty() {
        blanks.push(Blank { sentence: i, word, right: letters_of(slot.word) })
      }
    }
  }

  blanks
}

pub spec fn fits(reprint: Reprint, sentences: [Sentence]) -> Bool {
  reprint.is_in_reading_order() and every it in reprint.fillings {
    is_open(it.blank, sentences) and may_stand_for(it.letters, it.blank.right)
  }
}

// No word has changed but empty ones, and none of those in a sentence that was on a thread.
pub spec fn has_only_filled_blanks(before: [Sentence], after: [Sentence]) -> Bool {
  after.size == before.size and every i, was in before {
    after[i].words.size == was.words.size and every j, word in was.words {
      after[i].words[j] == word or (word.is_empty() and was.thread is none)
    }
  }
}

pub fn print(edit sentences: List<Sentence>, reprint: Reprint, from: Vector) {
  proved require fits(reprint, sentences)
  claim has_only_filled_blanks(old sentences, sentences)
  claim every i, it in sentences {
    identical(it, (old sentences)[i])
      or (it.is_reprinted()
        and (old sentences)[i].thread is none
        and identical(it.setting, (old sentences)[i].setting))
  }

  claim every kind: Kind {
    sentences.sum(it => it.amount(kind)) + amount_in(reprint.spare, kind)
      == (old sentences).sum(it => it.amount(kind)) + reprint.amount(kind)
  }

  for at, filling in reprint.fillings {
    // The fillings are in reading order, so printing one leaves the later ones open.
    invariant every later in at..reprint.fillings.size {
      is_open(reprint.fillings[later].blank, sentences)
    }

    invariant every kind: Kind {
      sentences.sum(it => it.amount(kind))
        == (old sentences).sum(it => it.amount(kind))
          + reprint.fillings[..at].sum(it => amount_in(it.letters, kind))
    }

    sentences[filling.blank.sentence].reprint(filling.blank.word, filling.letters, from)
  }
}
