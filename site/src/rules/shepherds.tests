import ./lesson { Lesson }
import ./matter { Pose }
import ./vector { Vector }

test "the shepherds clear two gaps, and put the alphabet in order between them" {
  planet = Lesson.shepherds.planets()[0]
  var ring = Ring(), shepherds = Shepherds(planet), news = List<Incident>()
  for radius in 60..190 by 7 {
    pose = Pose { position: Vector.polar(F64(radius), F64(radius)) }
    ring.add(:ice, pose, planet, 0.0)
    for letter in "aDenOz,".bytes { ring.add(:letter(letter), pose, planet, 0.0) }
  }

  for _ in 0..900 {
    ring.advance(0.02)
    shepherds.advance(edit ring, 0.02, edit news)
  }

  for fragment in ring.fragments {
    radius = fragment.orbit.radius
    expect (radius - 97.0).abs() > 13.0 and (radius - 151.0).abs() > 13.0
    if fragment.matter is :letter('a' | 'D') { expect radius < 97.0 }
    if fragment.matter is :letter('e' | 'n') { expect 97.0 < radius < 151.0 }
    if fragment.matter is :letter('O' | 'z') { expect 151.0 < radius < planet.danger_radius }
  }
}
