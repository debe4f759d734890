// A page of the book: its world, and what the book makes of it.
import ./caption { Caption }
import ./demonstration { Demonstration }
import ./exercise { Exercise }
import ./incident { Incident }
import ./lesson { Lesson }
import ./paper { Paper }
import ./show_me { Planner }
import ./world { World, steps_in }

pub data Leaf {
  world: World,
  caption: Caption,
  done: Set<Exercise> = Set(),
  demonstration: Demonstration? = none,
  planner: Planner = Planner(),
}

pub fn Leaf.new(lesson: Lesson, paper: Paper) -> Leaf {
  Leaf { world: World(lesson, paper), caption: Caption(lesson.caption()) }
}

// Returns what happened.
pub fn Leaf.advance(edit self, seconds: F64) -> List<Incident> {
  claim terminates
  claim @world.stock.has_same_matter_as(old @world.stock)
  claim @world.stock.has_kept_names_since(old @world.stock)

  // The ring turns for just the time that has passed.
  claim identical(@world.stock.ring.steps, old @world.stock.ring.steps + steps_in(seconds))

  // No new moon passes for the printed one, which alone may be called "Moon".
  claim @world.stock.printed_moons() <= old @world.stock.printed_moons()

  if edit @demonstration is some(showing) { showing.advance(edit @world, seconds) }
  if @demonstration?.is_over() == true { @demonstration = none }

  @world.advance(seconds)
  news = @world.take_news()
  for incident in news {
    @caption.hear(incident)
    if exercise.done_by(incident) is some(done) { @done.add(done) }
  }

  @caption.advance(seconds)
  news
}

pub fn Leaf.show(edit self, shown: Exercise) {
  claim @world.stock.has_same_matter_as(old @world.stock)

  if @demonstration is not none { return }
  gesture = @planner.plan(shown, @world) else return
  @world.press(gesture[0])
  @demonstration = Demonstration { shown, gesture }
}

// Stops whatever the pupil's hand or the printed one was doing.
pub fn Leaf.let_slip(edit self) {
  claim @world.stock.has_same_matter_as(old @world.stock)

  @demonstration = none
  @world.let_slip()
}
