// Blotting the text: a new moon that's let go over the column prints in its empty words.
//
// This file says when that happens. `Stock.print_with` hands over the letters, compositor.stet
// spells the words with them, and printing.stet puts those in their sentences.
part of world

// The top left and bottom right corners of the column of prose.
pub fn World.column(self) -> (Vector, Vector) {
  half_line = Vector(0.0, typeset.leading * @paper.type_size / 2.0)
  last_line = @stock.sentences.last()?.setting.end().y else @paper.column.y
  (@paper.column - half_line, Vector(@paper.column.x + @paper.column_width, last_line) + half_line)
}

pub fn World.is_over_column(self, point: Vector) -> Bool {
  (least, most) = @column()
  least.x <= point.x <= most.x and least.y <= point.y <= most.y
}

fn World.moon_held_over_column(self) -> Int? {
  claim if result is some(i) { 0 <= i < @stock.moons.size }

  @stock.moons.find_where(it => {
    it.body.hold is not none and not it.would_open_field() and @is_over_column(it.body.position)
  })
}

// The places that would be printed on, if the pupil let go now.
pub fn World.marked_slots(self) -> List<Slot> {
  at = @moon_held_over_column() else return []
  reprint = @stock.reprint_by(@stock.moons[at]) else return []
  reprint.fillings.map(it => @stock.sentences[it.blank.sentence].setting.slots[it.blank.word])
}

fn World.print_if_over_column(edit self) {
  claim @stock.has_same_matter_as(old @stock)
  claim @stock.has_kept_names_since(old @stock)
  claim @stock.printed_moons() <= old @stock.printed_moons()
  claim printing.has_only_filled_blanks(old @stock.sentences, @stock.sentences)
  claim identical(@stock.ring, old @stock.ring) and identical(@planets, old @planets)
  claim every i, it in old @stock.sentences {
    if it.is_fully_drawn() { @stock.sentences[i].is_fully_drawn() }
  }

  // A click on a label prints nothing.
  claim if old @stock.moons.all(it => it.body.hold is none or it.would_open_field()) {
    identical(self, old self)
  }

  if @moon_held_over_column() is some(at) { @stock.print_with(at, edit @news) }
}
