// The caption, which rewrites itself no faster than it can be read.
import ./incident { Incident }
import ./remarks { Gravity }

// It draws breath before it speaks, in case something worse is about to happen.
const breath_seconds = 0.5

// How long a line stands before a remark may replace it.
table patience(next: Gravity) -> F64 {
  :trifling    => 6.0
  :regrettable => 2.5
  :grave       => 2.0
}

type Remark { subject: Incident, gravity: Gravity, line: Text, age: F64 = 0.0 }

pub type Caption {
  pub readonly line: Text,
  pub readonly struck_out: Text = "",
  age: F64 = F64.infinity(),
  waiting: Remark? = none,
  times_said: Map<Incident, Int> = Map(),
}

pub fn Caption.new(line: Str) -> Caption { Caption { line } }

pub fn Caption.hear(edit self, incident: Incident) {
  // Every name is the same subject, so that a new one gets the next line.
  subject = if incident is :named(_) { Incident.named("") } else { incident }
  times = @times_said.get(subject) else 0
  stock = remarks.on(incident)
  if stock.gravity == :trifling and times >= stock.lines.size { return }
  if @waiting is some(other) and Int(other.gravity) > Int(stock.gravity) { return }

  line = stock.lines[min(times, stock.lines.size - 1)]
  age = if @waiting is some(other) and other.subject == subject { other.age } else { 0.0 }
  @waiting = Remark { subject, gravity: stock.gravity, line, age }
}

pub fn Caption.advance(edit self, seconds: F64) {
  @age += seconds
  if edit @waiting is some(remark) { remark.age += seconds }

  next = @waiting else return
  if next.age < breath_seconds or @age < patience(next.gravity) { return }
  @times_said.get_or_insert(next.subject, 0) += 1
  if next.line != @line { @struck_out = replace(edit @line, next.line) }
  @age = 0.0
  @waiting = none
}
