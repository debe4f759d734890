// A tab, and a simulation of its page that's given the same gestures and the same frames. The
// simulation says where things are, so that a test can touch them or look for their ink.
import test_tabs { BrowserTab, css, wait }

import ./rules/leaf { Leaf }
import ./rules/lesson { Lesson }
import ./rules/moon { Moon }
import ./rules/paper { Paper }
import ./rules/vector { Vector }

pub data Session { tab: BrowserTab, leaf: Leaf }

// The tab has to be showing a fresh copy of that lesson, on that paper.
pub fn Session.new(tab: BrowserTab, lesson: Lesson = :moon, sheet: Paper = paper.wide) -> Session {
  Session { tab, leaf: Leaf(lesson, sheet) }
}

// The last sentence has been eaten, and some of its letters are in the last moon.
pub fn with_new_moon(tab: BrowserTab, sheet: Paper = paper.wide) -> Session {
  var session = Session(tab, sheet: sheet)
  session.pick_last_sentence()

  // On a small phone, reaching that sentence has scrolled the figure out of sight.
  tab.scroll_by(css(".caption"), 0.0, -sheet.size.y)
  session.run(250)
  session.sweep()
  session.run(100)
  session
}

// There are ten frames to a second.
pub fn Session.run(edit self, frames: Int) {
  wait(100ms * frames)
  for _ in 0..frames { _ = @leaf.advance(0.1) }
}

// Where a place on the paper is, in pixels from its corner.
pub fn Session.pixel_of(self, place: Vector) -> Vector {
  sheet = @leaf.world.paper
  (place - sheet.top_left) * (@tab.bounding_box(css(".surface")).width / sheet.size.x)
}

pub fn Session.point_at(self, place: Vector) {
  pixel = @pixel_of(place)
  @tab.point_at(css(".surface"), pixel.x, pixel.y)
}

pub fn Session.hold(edit self, path: [Vector]) {
  @point_at(path[0])
  @tab.pointer_down()
  @leaf.world.press(path[0])
  for place in path[1..] {
    @point_at(place)
    @leaf.world.drag(place)
    @run(1)
  }
}

pub fn Session.let_go(edit self) {
  @tab.pointer_up()
  @leaf.world.release()
}

pub fn Session.stroke(edit self, path: [Vector]) {
  @hold(path)
  @let_go()
}

pub fn Session.pick_last_sentence(edit self) {
  sentence = @leaf.world.stock.sentences.last() else panic("the page has prose")
  @stroke([sentence.end() - Vector(12.0, 0.0)])
}

// It goes against the ring's motion, from near the planet to outside the circle.
pub fn Session.sweep(edit self) {
  @stroke(List.filled_by(13, i => {
    place = Vector.polar(90.0 + 10.0 * F64(i), -0.35 * F64(i))
    Vector(place.x.round(), place.y.round())
  }))
}

pub fn Session.new_moon(self) -> Moon {
  @leaf.world.stock.moons.last() else panic("there's a moon")
}

pub fn Session.has_field(self) -> Bool { @tab.count(css("input")) == 1 }
