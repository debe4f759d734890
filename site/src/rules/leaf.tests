import random
import ./census { Census }
import ./gramophone
import ./helpers { after_the_pull, count_thrown, run_for }
import ./matter { spelled }
import ./paper
import ./rudeness { is_rude }

fn Leaf.count_thrown_by_show_me(edit self) -> Int {
  @show(:pluck)
  expect @demonstration is not none
  while @demonstration is not none { _ = @advance(0.02) }
  count_thrown(edit @world)
}

test "a moon that's swept together has a misspelled label, and can be pulled in its turn" {
  set_time_limit(120s)
  var leaf = Leaf(:moon, paper.wide)
  leaf.show(:pull)
  run_for(edit leaf, 40)
  leaf.show(:sweep)
  run_for(edit leaf, each(20, 24, 28, 32))
  [moon] = leaf.world.stock.moons else panic("the sweepings should be one moon")
  expect moon.name.size >= 4 and not spelled(moon.name).equals_no_case_ascii("moon")
  leaf.show(:pull)
  run_for(edit leaf, 7)
  expect leaf.world.stock.moons.is_empty()
  expect leaf.caption.line == "The pupil has been careless again."
}

test "letters that are swept out make a new moon, even while the printed one is whole" {
  var leaf = Leaf(:shepherds, paper.wide)
  leaf.show(:pick)
  run_for(edit leaf, 22)
  leaf.show(:sweep)
  run_for(edit leaf, 34)
  moons = leaf.world.stock.moons
  expect moons.size == 2
  expect spelled(moons[0].name) == "Moon" and moons[0].grains.size == 900
  expect moons[1].body.home is none and moons[1].name.size == 4
}

test "the caption remarks on the music, however full the groove is" {
  set_time_limit(120s)
  var leaf = Leaf(:gramophone, paper.wide)
  leaf.show(:pull)
  run_for(edit leaf, 110)
  leaf.show(:play)
  var lines = Set<Text>()
  for _ in 0..30 {
    run_for(edit leaf, 1)
    lines.add(leaf.caption.line)
  }

  expect lines.has("This is not music.")
}

test "a needle that's dragged back to its rest plays nothing more, and leaves its line" {
  set_time_limit(120s)
  var leaf = after_the_pull(:gramophone, paper.wide, 100)
  leaf.show(:play)
  run_for(edit leaf, 10)
  :gramophone(playing) = copy leaf.world.apparatus else panic("it's in this figure")
  expect not playing.is_resting() and playing.transcript.size == 26

  leaf.world.press(gramophone.place_of(playing.groove))
  leaf.world.drag(gramophone.place_of(260.0))
  leaf.world.release()
  for _ in 0..200 {
    expect not leaf.advance(0.1).any(it => it is :played(_) | :crackled)
  }

  :gramophone(resting) = leaf.world.apparatus else panic("it's in this figure")
  expect resting.is_resting() and resting.transcript == playing.transcript
}

test "sweeping the ring past the resting needle doesn't count as playing it" {
  var leaf = Leaf(:gramophone, paper.wide)
  leaf.show(:pull)
  run_for(edit leaf, 10)
  leaf.show(:sweep)
  run_for(edit leaf, 4)
  expect leaf.done.has(:sweep) and not leaf.done.has(:play)
}

test "on a phone, plucking the first sentence throws debris before it has been wound in" {
  set_time_limit(120s)
  lesson = each(Lesson.moon, Lesson.shepherds, Lesson.professor, Lesson.gramophone)
  var leaf = after_the_pull(lesson, paper.tall, each(5..=8))
  expect leaf.count_thrown_by_show_me() >= 20
}

test "on the wide page, an early pluck throws the twins' debris" {
  var leaf = after_the_pull(:twins, paper.wide, each(5, 6))
  expect leaf.count_thrown_by_show_me() >= 20
}

test "a thread that lies in the ring throws some hundreds, and leaves most of it" {
  var leaf = after_the_pull(:moon, paper.wide, 10)
  expect 200 < leaf.count_thrown_by_show_me() < 300
}

test "an early sweep makes a moon that's named with the two letters that it has" {
  var leaf = after_the_pull(:moon, paper.wide, 10)
  leaf.show(:sweep)
  run_for(edit leaf, 6)
  moons = leaf.world.stock.moons.sorted_by(it => -it.grains.size)
  expect moons[0].grains.size > 300 and moons[0].name.size == 2
  expect moons.all(it => it.letter_count() == 0)
  expect moons.size > 1 and moons[1..].all(it => it.name.is_empty())
  expect leaf.world.census().total() == leaf.world.issued
}

test "however often a page is reprinted and eaten, it keeps its letters, and its words fit" {
  set_time_limit(120s)
  var leaf = after_the_pull(each(Lesson.shepherds, Lesson.twins), paper.wide, 60)
  var rng = random.new(1), reprints = 0
  for round in 0..10 {
    leaf.show(:sweep)
    run_for(edit leaf, 3 + rng.below(4))
    before = copy leaf.world.stock.sentences
    leaf.done = Set()
    leaf.show(:blot)
    run_for(edit leaf, 2)
    if leaf.done.has(:blot) { reprints += 1 }
    for i, sentence in leaf.world.stock.sentences {
      for j, word in sentence.words {
        (was, right) = (before[i].words[j], sentence.setting.slots[j].word.bytes)
        if word.is_empty() { continue }
        expect word.size == right.size and (was.is_empty() or word == was)
        expect word == right or not is_rude(word)
      }
    }

    expect Census(leaf.world.stock).total() == leaf.world.issued
    leaf.world.change_paper(if round % 2 == 0 { paper.tall } else { paper.wide })
    for shown in [Exercise.pick, :pull, :pluck] {
      leaf.show(shown)
      run_for(edit leaf, 5)
    }
  }

  expect reprints >= 8
}

test "eight seconds after Show me's sweep, the keyboard can name the moon with most letters “Ned”" {
  set_time_limit(120s)
  var leaf = after_the_pull(:moon, each(paper.wide, paper.tall), 98)
  for typing_seconds in 0..6 {
    run_for(edit leaf, 1)
    var trial = copy leaf
    trial.show(:sweep)
    run_for(edit trial, 8)
    trial.world.open_field_by_keyboard()
    run_for(edit trial, typing_seconds)
    trial.world.finish_naming("Ned")
    run_for(edit trial, 2)
    moon = trial.world.stock.moons.max_by(it => it.letters().size) else panic("there's a moon")
    name = spelled(moon.name)
    expect name is "Ned" | "ned" and trial.caption.line.contains("“{name}”")
  }
}
