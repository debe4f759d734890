// A hand's hold on a moon or the professor, and when a press becomes a pull.
//
// Every hold begins as a press. It becomes a pull once the hand has strayed far enough, and stays
// one even if the hand comes back. Only a pull can fire, and only a press can be a click.
import ./body { Body, Part }
import ./vector { Vector }

// This is in units of the paper.
const shortest_pull = 6.0

// A tap may stray 10 CSS pixels. The rest leaves room for rounding.
const tap_slip = 10.01

// A pen counts as a finger, since it scrolls the page too. `zoom` is how many CSS pixels there are
// to a unit of the paper.
pub type Pointer = mouse | finger(zoom: F64)

pub type Hold {
  pub readonly part: Part,
  pub readonly from: Vector,
  pub readonly to: Vector,
  pub readonly body_from: Vector,
  pub readonly label_from: Vector,
  pub readonly is_pulled: Bool = false,
  // A press takes no notice of the hand until it has strayed this far.
  slack: F64,
}

// A finger slips as it taps, so it gets some slack on a label that a tap could name.
pub fn Hold.new(body: Body, part: Part, at: Vector, by: Pointer, can_be_named: Bool) -> Hold {
  slack = if by is :finger(zoom) and part == :label and can_be_named {
    tap_slip / zoom
  } else {
    0.0
  }

  Hold { part, from: at, to: at, body_from: body.position, label_from: body.label.position, slack }
}

pub fn Hold.drag(edit self, to: Vector) {
  strayed = @from.distance_to(to)
  if not @is_pulled and strayed < @slack { return }
  @to = to
  if strayed >= shortest_pull { @is_pulled = true }
}

// A pull that has been brought back to where it began doesn't fire.
pub fn Hold.would_fire(self) -> Bool { @is_pulled and @from.distance_to(@to) >= shortest_pull }
