import ./paper

fn made_of(letters: Str) -> Moon {
  var moon = Moon.seed(Vector(250.0, 0.0))
  moon.gather_word(letters_of(letters), Vector(250.0, 0.0))
  moon
}

fn name_from(letters: Str) -> Text {
  var moon = made_of(letters)
  moon.christen()
  matter.spelled(moon.name)
}

expect name_from("thenamu") == "muen"
expect name_from("moons") == "moos"
expect name_from("noom") == "moo"
expect name_from("coons") == "coos"
expect name_from("moan") == "moan"
expect name_from("x.q,z;j").bytes.sorted() == "jqxz".bytes
expect not made_of("4...").wants_name() and made_of("c...").wants_name()

test "a moon that has passed over a letter doesn't try again until it has another" {
  var moon = made_of(each("wog", "moon"))
  moon.christen()
  expect moon.spare_letters() == 1 and not moon.wants_name()
}

fn Moon.run(edit self, frames: Int) {
  for _ in 0..frames { @advance([Planet {}], paper.wide, 0.02) }
}

fn Moon.reach(self) -> F64 {
  @poses().map(pose => pose.position.distance_to(@body.position)).max() else 0.0
}

test "a moon that's left alone stays round, and where it was printed" {
  var moon = Moon.printed(Vector(250.0, 0.0), 512)
  moon.run(200)
  expect moon.tide is none and moon.body.position == Vector(250.0, 0.0)
  expect 39.0 < moon.reach() < 40.0
}

test "inside the circle it stretches, with no jump, and ends up all inside" {
  var moon = Moon.printed(Vector(250.0, 0.0), each(512, 3000))
  moon.body.velocity = Vector(-600.0, each(-200.0, 0.0, 200.0))
  for _ in 0..170 {
    before = moon.poses()
    moon.run(1)
    for i, pose in moon.poses() { expect pose.position.distance_to(before[i].position) < 20.0 }
  }

  expect moon.tide?.strain == 1.0 and moon.reach() > 2.0 * moon.radius()
  expect moon.poses().all(pose => 63.0 < pose.position.length() < 190.0)
}

test "a moon whose letters spell a slur or an obscenity takes another name" {
  for letters in ["coon", "Gook", "porn", "coons" + "x".repeat(40)] {
    name = name_from(letters).lower_ascii()
    expect name.size >= 3
    for word in ["coon", "gook", "porn"] { expect not name.contains(word) }
  }
}

fn label_for(letters: Str, typed: Str) -> Text {
  var moon = made_of(letters)
  moon.christen()
  matter.spelled(moon.relabelled(typed).name)
}

test label_for {
  "Haroldts,4", "Harold"         => "Harold"
  "Haroldts,4", "Hal 4 Todd"     => "Haltod"
  "Haroldts,4", "4, 4"           => ""
  "Hippopotamus", "Hippopotamus" => "Hippopot"
  "Hippopotamus", "H-i-z-ppopot" => "Hippopot"
  "aAnn", "anna"                 => "annA"
  "Zoe", "Zoë 🌙"                => "Zo"
  "@[`", "`@[\{"                 => ""
}

// The rule for spelling a typed name, written plainly and apart from `Moon.relabelled`.
fn model_label(take letters: List<u8>, typed: [u8]) -> List<u8> {
  var label = List<u8>()
  for key in typed.filter(it => "abcdefghijklmnopqrstuvwxyz".has(it.lower_ascii())) {
    at = letters.find(key) else letters.find_where(it => it.lower_ascii() == key.lower_ascii())
    if at is some(found) { label.push(letters.remove(found)) }
  }

  label.truncate(8)
  label
}

// With so few keys, a moon often has what's typed, and often runs out.
fn keys(choices: [u8]) -> Text { matter.spelled(choices.map(it => "aAbBzZ4, "[it % 9])) }

test "a label spells what was typed as the plain rule does, and the moon keeps its letters" (
  has: [u8; 14],
  typed: List<u8>,
  more: [u8; 9],
) {
  var moon = made_of(keys(has))
  moon.christen()
  text = keys(typed) + each("", keys(more))
  named = moon.relabelled(text)
  expect named.name == model_label(keys(has).into_bytes(), text)
  expect named.letters().sorted() == keys(has).bytes.sorted()
}

test "a moon that the pupil has named tries no other name, until it has printed" {
  var moon = made_of("Haroldts").relabelled("Sam")
  moon.gather_word(letters_of("moan".repeat(25)), Vector {})
  expect not moon.wants_name()
  moon.keep_only(letters_of("m"))
  moon.gather_word(letters_of("o"), Vector {})
  expect moon.wants_name()
}
