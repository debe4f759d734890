// The caption, which rewrites itself no faster than it can be read.
import ./incident { Incident }
import ./remarks { Gravity }

// It draws breath before it speaks, in case something worse is about to happen.
const breath_seconds = 0.5

// How long a line stands before a remark may replace it.
table patience(next: Gravity) -> F64 {
  :trifling    => 6.0
  :regrettable => 2.5
  :grave       => 2.0
  :personal    => 1.0
}

type Remark { subject: Incident, gravity: Gravity, line: Text, lines_used: Size, age: F64 = 0.0 }

pub type Caption {
  pub readonly line: Text,
  pub readonly struck_out: Text = "",
  age: F64 = F64.infinity(),
  waiting: Remark? = none,
  lines_used: Map<Incident, Size> = Map(),
}

pub fn Caption.new(line: Str) -> Caption { Caption { line } }

pub fn Caption.hear(edit self, incident: Incident) {
  // No stream of news can keep it silent, since only something graver makes it draw breath again.
  claim if old @waiting is some(before) {
    @waiting is some(now)
      and Int(now.gravity) >= Int(before.gravity)
      and (now.gravity != before.gravity or identical(now.age, before.age))
  }

  claim identical(@age, old @age)

  // Every name is the same subject, and so is every note or misprint, so that a new one gets the
  // next line.
  subject: Incident = match incident {
    :named(_) => :named("")
    :named_by_pupil(_) => :named_by_pupil("")
    :misprinted(_, _) => :misprinted("", "")
    :played(_) => :played(0)
    else => incident
  }

  used = @lines_used.get(subject) else 0
  choices = remarks.on(incident)
  if choices.gravity == :trifling and used >= choices.lines.size { return }
  if @waiting is some(other) and Int(other.gravity) > Int(choices.gravity) { return }

  lines_used = min(used + 1, choices.lines.size)
  line = choices.lines[lines_used - 1]
  age = if @waiting is some(other) and other.gravity == choices.gravity { other.age } else { 0.0 }
  @waiting = Remark { subject, gravity: choices.gravity, line, lines_used, age }
}

pub fn Caption.advance(edit self, seconds: F64) {
  @age += seconds
  if edit @waiting is some(remark) { remark.age += seconds }

  next = @waiting else return
  if next.age < breath_seconds or @age < patience(next.gravity) { return }
  @lines_used[next.subject] = next.lines_used
  if next.line != @line { @struck_out = replace(edit @line, next.line) }
  @age = 0.0
  @waiting = none
}
