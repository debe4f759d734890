import ./paper

fn Professor.run(edit self, seconds: Int) -> List<Incident> {
  var news = List<Incident>()
  for _ in 0..seconds * 50 { @advance(Planet {}, paper.wide, 0.02, edit news) }
  news
}

test "a twanged professor orbits, stretches, smokes harder, and at last goes back to his place" {
  var professor = Professor {}
  expect professor.run(5) == [] and professor.puffs.size <= 2
  professor.body.velocity = home.with_length(each(-700.0, -1800.0)).rotated(each(-0.3, 0.0, 0.3))
  expect professor.run(8) == [:professor_caught]
  expect professor.stretch > 1.3 and professor.puffs.size >= 5
  expect professor.run(20) == [:professor_freed]
  expect professor.body.position.distance_to(home) < 1.0 and professor.stretch < 1.01
}

test "he can be picked up by the head or by his label" {
  expect Professor {}.part_at(home + Vector(0.0, -100.0)) == :body
  expect Professor {}.part_at(home + label_offset) == :label
  expect Professor {}.part_at(home + Vector(70.0, -70.0)) is none
}
