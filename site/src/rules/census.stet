// The count that's printed above the figure.
import ./matter { amount_in }
import ./stock { Stock }

pub data Count { in_print: Size = 0, in_ring: Size = 0, in_moons: Size = 0 }
pub data Census { ice: Count, letters: Count }

pub fn Count.total(self) -> Int { @in_print + @in_ring + @in_moons }
pub fn Census.total(self) -> Int { @ice.total() + @letters.total() }

// A label counts as print, wherever it is.
pub fn Census.new(stock: Stock) -> Census {
  proved require stock.amount(:ice) + stock.amount(:any_letter) <= Size.largest()
  claim result.ice.total() == stock.amount(:ice)
  claim result.letters.total() == stock.amount(:any_letter)

  prove every sentence in stock.sentences {
    sentence.amount(:ice) == 0 and sentence.amount(:any_letter) >= 0
  }

  prove 0 <= stock.sentences.sum(it => it.amount(:any_letter)) <= stock.amount(:any_letter)
  prove 0 <= stock.moons.sum(it => it.amount(:any_letter)) <= stock.amount(:any_letter)
  prove 0 <= stock.moons.sum(it => it.amount(:ice)) <= stock.amount(:ice)
  prove every moon in stock.moons { 0 <= moon.letter_count() <= moon.amount(:any_letter) }
  prove stock.moons.sum(it => it.letter_count()) <= stock.moons.sum(it => it.amount(:any_letter))

  in_prose = stock.sentences.sum(sentence => sentence.letter_count())
  in_moons = stock.moons.sum(moon => moon.letter_count())
  on_labels = stock.moons.sum(moon => Int(moon.name.size))
  on_tags = stock.tags.sum(tag => Int(tag.letters.size))
  grains = stock.moons.sum(moon => Int(moon.grains.size))
  prove in_prose == stock.sentences.sum(it => it.amount(:any_letter))
  prove in_moons + on_labels == stock.moons.sum(it => it.amount(:any_letter))
  prove on_tags == stock.tags.sum(it => amount_in(it.letters, :any_letter))
  prove grains - in_moons == stock.moons.sum(it => it.amount(:ice))
  in_ring = stock.ring.letter_count()
  Census {
    ice: Count { in_ring: stock.ring.fragments.size - in_ring, in_moons: grains - in_moons },
    letters: Count { in_print: in_prose + on_labels + on_tags, in_ring, in_moons },
  }
}
