import ./census { Census, Count }
import ./lesson { Lesson }
import ./paper
import ./typeset
import ./vector { Vector }

const twins = Lesson.twins.planets()

fn Stock.run(edit self, frames: Int) -> List<Incident> {
  var news = List<Incident>()
  for _ in 0..frames { @advance([Planet {}], paper.wide, 0.02, edit news) }
  news
}

fn Stock.drop(edit self, word: Str, position: Vector) {
  orbit = Orbit.through(Planet {}, position)
  for letter in word.bytes { @ring.put(:letter(letter), orbit, 0.0, 0.5) }
}

test "a shattered moon winds in its label, and the label tugs out the first sentence" {
  sentences = typeset.set("The Moon. Not this.", paper.wide).map(it => Sentence(it))
  var stock = Stock { sentences, moons: [Moon.printed(Vector(250.0, 0.0), 50)] }
  stock.moons[0].body.velocity = Vector(-600.0, 0.0)
  expect stock.run(1500)
    == [:stretched, :shattered, :label_crumbled, :word_crumbled, :word_crumbled]
  expect stock.moons.is_empty() and stock.tags.is_empty()
  expect stock.ring.fragments.size == 50 + "Moon".size + "TheMoon.".size
  expect stock.first_dry_sentence() == 1
}

// A moon has just shattered, whose label was at this angle from the planet.
fn shattered_from(angle: F64, sheet: Paper) -> Stock {
  home = Vector.polar(250.0, angle)
  var stock = Stock {
    sentences: sentence.print("The Moon.", sheet),
    moons: [Moon.printed(home, 5)],
  }

  stock.moons[0].body.velocity = home.with_length(-600.0)
  while stock.tags.is_empty() { _ = stock.run(1) }
  stock
}

test "a sentence takes the short way to a label on the left of the planet" {
  stock = shattered_from(-3.1, paper.tall)
  thread = stock.sentences[0].thread else panic("the label has tugged it")
  expect thread.length < 1.01 * thread.anchor.distance_to(stock.tags[0].orbit.position())
}

test "from any side and on any paper, a label stays tied to its sentence and to the ice" {
  var stock = shattered_from(F64(each(0..63)) / 10.0, each(paper.wide, paper.tall))
  stock.sentences[0].reset_as(typeset.set("The Moon.", each(paper.wide, paper.tall))[0])
  var length = stock.tags[0].line().length()
  loop {
    _ = stock.run(1)
    [tag] = stock.tags else return
    thread = stock.sentences[0].thread else panic("the label has tugged it")
    expect thread.point_at(thread.length).distance_to(tag.orbit.position()) < 1.0
    expect (tag.line().length() - length).abs() < 5.0
    length = tag.line().length()
  }
}

test "letters outside the circle clump into a moon, and those inside don't" {
  var stock = Stock { sentences: [], moons: [] }
  stock.drop("menu", Vector(200.0, 0.0))
  stock.drop("ring", Vector(180.0, 0.0))
  expect stock.run(100) == [:clumped, :named("muen")]
  expect stock.moons.size == 1 and stock.ring.fragments.size == 4
}

test "moons on opposite sides of the planet find each other" {
  var stock = Stock { sentences: [], moons: [] }
  stock.drop("the quick brown fox", Vector(200.0, 0.0))
  stock.drop("jumps", Vector.polar(200.0, each(2.0, 3.1, 4.0)))
  _ = stock.run(1)
  expect stock.moons.size == 2
  _ = stock.run(2000)
  expect stock.moons.map(moon => moon.grains.size + moon.name.size) == [24]
}

// What happens in Figure 8 to a small moon and a large one that clump at these places, on their way
// to becoming one.
fn clump_by_twins(small: Orbit, large: Orbit, sheet: Paper) -> List<Incident> {
  var stock = Stock { sentences: [], moons: [] }, news = List<Incident>()
  for orbit in [small, large, large] { stock.ring.put(:ice, orbit, 0.0, 0.5) }
  for _ in 0..1000 { stock.advance(twins, sheet, 0.02, edit news) }
  expect stock.moons.size == 1
  news
}

test "a moon that clumps between the twins doesn't drift into a circle by itself" {
  news = clump_by_twins(Orbit(twins[0], 143.0, -0.85), Orbit(twins[1], 143.0, 0.0), paper.wide)
  expect news == [:clumped, :clumped]
}

// A twin, an angle round it, and a height above its circle. Most moons clump very near it.
type Outside { is_left: Bool, angle: u8, height: u8 }

fn Outside.orbit(self) -> Orbit {
  twin = twins[if @is_left { 0 } else { 1 }]
  height = 0.01 + 80.0 * (F64(@height) / 255.0).powi(4)
  Orbit(twin, twin.danger_radius + height, F64(@angle))
}

test "wherever moons clump, they keep out of both circles" (small: Outside, large: Outside) {
  news = clump_by_twins(small.orbit(), large.orbit(), each(paper.wide, paper.tall))
  expect not news.has(:stretched)
}

test "a moon that's being pulled stays in the hand, and flies when it's let go" {
  var stock = Stock { sentences: [], moons: [] }
  stock.drop("jumps", Vector.polar(225.0, 1.0))
  stock.drop("the quick brown fox", Vector(200.0, 0.0))
  _ = stock.run(1)
  stock.moons[0].body.grab(:label, Vector {})
  stock.moons[0].body.drag(Vector.polar(10.0, 1.0))
  _ = stock.run(20 * each(0..=10))
  expect stock.moons[0].body.hold is not none
  stock.moons[0].body.drag(Vector.polar(100.0, 1.0))
  expect stock.moons[0].body.let_fly()
  expect stock.run(50).has(:stretched)
}

test "the census counts ice and letters where they are" {
  sentences = typeset.set("A moon.", paper.wide).map(it => Sentence(it))
  var stock = Stock { sentences, moons: [Moon.printed(Vector(250.0, 0.0), 50)] }
  stock.drop("abcd,;.", Vector(200.0, 0.0))
  stock.drop("de", Vector(100.0, 0.0))
  stock.ring.add(:ice, Pose { position: Vector(100.0, 0.0) }, Planet {}, 0.0)
  _ = stock.run(1)
  expect Census(stock).ice == Count { in_ring: 1, in_moons: 50 }
  expect Census(stock).letters == Count { in_print: 14, in_ring: 2, in_moons: 3 }
}

test "whatever is thrown out of the circle ends up in a moon, and what falls short stays loose" {
  var stock = Stock { sentences: [], moons: [] }
  stock.drop("ab", Vector(150.0, 0.0))
  stock.ring.shove(0, each(100.0, 400.0, 5000.0))
  stock.ring.shove(1, 80.0)
  _ = stock.run(150)
  expect stock.moons is [moon] and moon.grains.is_empty() and spelled(moon.name) == "a"
  expect stock.ring.fragments.map(it => it.matter) == [matter.Matter.letter('b')]
}

// What a moon is called after it has gathered each of these in turn, along with some ice.
fn names_after(ice: Int, helpings: [Str]) -> List<Text> {
  var stock = Stock { sentences: [], moons: [] }, names = List<Text>()
  for _ in 0..ice { stock.ring.put(:ice, Orbit(Planet {}, 200.0, 0.0), 0.0, 0.5) }
  for letters in helpings {
    stock.drop(letters, Vector(200.0, 0.0))
    _ = stock.run(1)
    names.push(spelled(stock.moons[0].name))
  }

  names
}

expect names_after(0, ["q"]) == ["q"]
expect names_after(9, ["", ".4", "q"]) == ["", "", "q"]
expect names_after(9, ["Mo", "on"]) == ["Mo", "Moo"]
expect names_after(9, ["n", "a", "o", "m"]) == ["n", "na", "noa", "moan"]

test "moons that clump at the same moment all have their labels at once" {
  var stock = Stock { sentences: [], moons: [] }
  stock.drop("q", Vector(200.0, 0.0))
  stock.drop("x", Vector(-200.0, 0.0))
  _ = stock.run(1)
  expect stock.moons.map(it => spelled(it.name)) == ["q", "x"]
}

// These are the likeliest to spell "moon" by accident.
type Tempting = m | o | n | s

test "any letters at all make a moon with a label, which is wrong" (
  first: [(Tempting, Bool); 4],
  later: List<(Tempting, Bool)>,
) {
  var stock = Stock { sentences: [], moons: [] }
  for i, (letter, is_capital) in first[..] + later {
    stock.drop(if is_capital { letter.name.upper_ascii() } else { letter.name }, Vector(200.0, 0.0))
    _ = stock.run(1)
    name = spelled(stock.moons[0].name)
    expect if i < 3 { name.size == i + 1 } else { 3 <= name.size <= 5 }
    expect not name.lower_ascii().starts_with("moon")
  }
}
