// The state of the book.
import ./rules/exercise { Exercise }
import ./rules/hold { Pointer }
import ./rules/leaf { Leaf }
import ./rules/lesson { Lesson }
import ./rules/matter { spelled }
import ./rules/paper
import ./rules/vector { Vector }
import ./speaker
import ./rules/world { World }

// The room that the cover and the row of buttons take up, in CSS pixels.
const surround = Vector(56.0, 96.0)

var window_size = measure_window()

pub live sheet = if @window_size.x < 0.9 * @window_size.y { paper.tall } else { paper.wide }

// CSS pixels to a unit of the paper. A wide page fits the window, unless that's too small to read.
pub live zoom = if @sheet == paper.tall {
  min((@window_size.x - 12.0) / @sheet.size.x, 0.9)
} else {
  min(
    (@window_size.x - surround.x) / @sheet.size.x,
    max((@window_size.y - surround.y) / @sheet.size.y, 0.55),
  )
}

pub var leaf = Leaf(:moon, paper.wide)
pub live census = @leaf.world.census()
pub live misprints = @leaf.world.stock.misprints()

// The other pages that have been opened wait here, just as they were left.
var turned = Map<Lesson, Leaf>()

// The pointer that's down. Any others are ignored until it's lifted.
var pointer: Int? = none
var hover: Vector? = none

// The label that the name field is open for. Its place is in CSS pixels from the paper's corner.
pub data OpenLabel { name: Text, place: Vector }

pub live open_label = label_being_named(@leaf.world)

fn label_being_named(world: World) -> OpenLabel? {
  moon = world.stock.moons[try world.moon_being_named()]
  OpenLabel {
    name: spelled(moon.name),
    place: (moon.body.label.position - @sheet.top_left) * @zoom,
  }
}

pub live can_name = @leaf.world.stock.moons.any(it => it.can_be_named())

// The keyboard's button gets the focus back, unless the pupil has gone somewhere else.
var owes_focus = false
pub live is_focus_due = @owes_focus and @open_label is none

pub type Cursor = broom | open_hand | closed_hand

pub live cursor: Cursor = match (@leaf.world.hand, @hover) {
  (:holding | :picking(_, _) | :touching(_), _) => :closed_hand
  (:empty, some(point)) if @leaf.world.target_at(point) != :dust => :open_hand
  else => :broom
}

fn measure_window() -> Vector {
  (width, height) = Window.size()
  Vector(F64(max(width, 200)), F64(max(height, 200)))
}

task follow_window {
  loop {
    @leaf.world.change_paper(@sheet)
    await Window.wait_for(["resize"])
    @window_size = measure_window()
  }
}

// A button that's let go in another window may never be reported.
task let_slip_on_leaving {
  loop {
    await Window.wait_for(["blur"])
    if @pointer is not none { let_slip() }
  }
}

pub fn advance(seconds: F64) { speaker.play(@leaf.advance(seconds)) }

pub fn turn_to(lesson: Lesson) {
  if lesson == @leaf.world.lesson { return }
  let_slip()
  closed = replace(edit @leaf, @turned.swap_remove(lesson) else Leaf(lesson, @sheet))
  @turned[closed.world.lesson] = closed
  @leaf.world.change_paper(@sheet)
}

pub fn fetch_fresh_copy() {
  let_slip()
  @leaf = Leaf(@leaf.world.lesson, @sheet)
}

fn place_of(event: PointerEvent) -> Vector {
  @sheet.top_left + Vector(event.x, event.y) * (@sheet.size.x / event.width)
}

fn pointer_of(event: PointerEvent) -> Pointer {
  if event.touch or event.pen { :finger(@zoom) } else { :mouse }
}

pub fn press(event: PointerEvent) {
  if event.button != 0 or (@pointer is some(id) and id != event.id) { return }

  // A press that closes the name field does nothing else.
  was_naming = @open_label is not none
  close_field_without_refocusing()
  if was_naming { return }

  @pointer = event.id
  @leaf.let_slip()
  @leaf.world.press(place_of(event), by: pointer_of(event))
}

pub fn move(event: PointerEvent) {
  @hover = place_of(event)
  if @pointer == event.id { @leaf.world.drag(place_of(event)) }
}

pub fn release(event: PointerEvent) {
  if @pointer != event.id { return }
  @pointer = none
  speaker.wake()
  @leaf.world.release()
}

pub fn cancel(event: PointerEvent) {
  if @pointer == event.id { let_slip() }
}

// Two fingers may be zooming, and a browser doesn't always cancel them when they are.
pub fn count_fingers(count: Int) {
  if count > 1 and @leaf.world.hand is :touching(_) { let_slip() }
}

pub fn let_slip() {
  @pointer = none
  @leaf.let_slip()
  close_field_without_refocusing()
}

pub fn open_field_by_keyboard() {
  @leaf.world.open_field_by_keyboard()
  @owes_focus = @open_label is not none
}

pub fn finish_naming(typed: Str) { @leaf.world.finish_naming(typed) }

// If the keyboard opened the field, the focus goes back to its button.
pub fn close_field() { @leaf.world.close_field() }

// The pupil has turned to something else.
pub fn close_field_without_refocusing() {
  close_field()
  @owes_focus = false
}

pub fn show(exercise: Exercise) {
  speaker.wake()
  close_field_without_refocusing()
  @leaf.show(exercise)
  if @leaf.demonstration is none { return }
  @pointer = none

  // On a phone, the exercises are a long way below the figure.
  Window.scroll_into_view("sky")
}
