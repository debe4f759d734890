// The field in which the pupil names a new moon.
//
// The keyboard opens it here, and a click opens it in `World.release`. `Moon.relabelled` spells
// what's typed, and name_field.stet is the view.
part of world

// All else in the figure and the prose is just as it was, and no moon has come or gone.
spec fn World.differs_only_in_moons_from(self, before: World) -> Bool {
  @stock.moons.size == before.stock.moons.size
    and identical(@stock.sentences, before.stock.sentences)
    and identical(@stock.ring, before.stock.ring)
    and identical(@stock.tags, before.stock.tags)
    and identical(@apparatus, before.apparatus)
    and identical(@planets, before.planets)
}

spec fn World.differs_only_in_field_from(self, before: World) -> Bool {
  @differs_only_in_moons_from(before)
    and every i, moon in @stock.moons { moon.differs_only_in_field_from(before.stock.moons[i]) }
}

// The moon that the name field is open for.
pub fn World.moon_being_named(self) -> Size? {
  claim if result is some(i) { i < @stock.moons.size }

  @stock.moons.find_where(it => it.is_being_named and it.can_be_named())
}

// The keyboard can't choose a moon, so it gets the labelled one with the most letters.
pub fn World.open_field_by_keyboard(edit self) {
  claim @differs_only_in_field_from(old self)

  moons = @stock.moons
  labelled = List.filled_by(moons.size, i => i).filter(i => moons[i].can_be_named())
  if labelled.max_by(i => moons[i].letters().size) is some(at) { @open_field_for(at) }
}

fn World.open_field_for(edit self, at: Int) {
  claim @differs_only_in_field_from(old self)
  claim @stock.has_same_matter_as(old @stock)
    and @stock.printed_moons() == old @stock.printed_moons()
  claim every i, moon in @stock.moons { moon.is_being_named == (at == i) }

  for i, edit moon in @stock.moons { moon.is_being_named = at == i }
}

pub fn World.close_field(edit self) {
  claim @differs_only_in_field_from(old self) and @moon_being_named() is none
  claim @stock.has_same_matter_as(old @stock)
    and @stock.printed_moons() == old @stock.printed_moons()
  claim every moon in @stock.moons { not moon.is_being_named }

  for edit moon in @stock.moons { moon.is_being_named = false }
}

// Gives the moon that's being named what was typed, as nearly as it can be spelled.
pub fn World.finish_naming(edit self, typed: Str) {
  claim @differs_only_in_moons_from(old self)
  claim every i, moon in @stock.moons {
    was = (old @stock.moons)[i]
    identical(moon.body, was.body)
      and (old @moon_being_named() == i or moon.differs_only_in_field_from(was))
  }

  // A new name is marked as the pupil's, so it stays.
  claim every i, moon in @stock.moons {
    moon.name == (old @stock.moons)[i].name or moon.was_given(moon.name)
  }

  at = @moon_being_named() else return
  @close_field()
  named = @stock.moons[at].relabelled(typed)
  if named.name.is_empty() { return }
  if spelling.is_forbidden(named.name) {
    @news.push(:name_refused)
  } else {
    @news.push(:named_by_pupil(spelled(named.name)))
    @stock.moons[at] = named
  }
}
