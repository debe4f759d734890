// The count that's printed above the figure.
import ./stock { Stock }

pub data Count { in_print: Size = 0, in_ring: Size = 0, in_moons: Size = 0 }
pub data Census { ice: Count, letters: Count }

pub fn Count.total(self) -> Int { @in_print + @in_ring + @in_moons }
pub fn Census.total(self) -> Int { @ice.total() + @letters.total() }

// A label counts as print, wherever it is.
pub fn Census.new(stock: Stock) -> Census {
  proved require stock.amount(:ice) + stock.amount(:any_letter) <= Size.largest()
  claim result.ice.total() == stock.amount(:ice)
  claim result.letters.total() == stock.amount(:any_letter)

  letters = Count {
    in_print: stock.sentences.sum(sentence => sentence.letter_count())
      + stock.moons.sum(moon => Int(moon.name.size))
      + stock.tags.sum(tag => Int(tag.letters.size)),
    in_ring: stock.ring.letter_count(),
    in_moons: stock.moons.sum(moon => moon.letter_count()),
  }

  ice = Count {
    in_ring: stock.ring.fragments.size - letters.in_ring,
    in_moons: stock.moons.sum(moon => Int(moon.grains.size)) - letters.in_moons,
  }

  Census { ice, letters }
}
