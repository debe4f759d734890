// A page of the book: its world, and what the book makes of it.
import ./caption { Caption }
import ./census { Census }
import ./incident { Incident }
import ./lesson { Lesson }
import ./paper { Paper }
import ./world { World }

// `issued` is how many grains and letters it was printed with.
pub data Leaf { world: World, caption: Caption, issued: Int }

pub fn Leaf.new(lesson: Lesson, paper: Paper) -> Leaf {
  world = World(lesson, paper)
  Leaf { issued: Census(world.stock).total(), caption: Caption(lesson.caption()), world }
}

// Returns what happened.
pub fn Leaf.advance(edit self, seconds: F64) -> List<Incident> {
  claim @world.stock.has_same_matter_as(old @world.stock)

  @world.advance(seconds)
  news = @world.take_news()
  for incident in news { @caption.hear(incident) }
  @caption.advance(seconds)
  news
}
