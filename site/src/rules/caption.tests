fn Caption.after(edit self, news: [Incident], seconds: F64) -> Text {
  for incident in news { @hear(incident) }
  @advance(seconds)
  @line
}

test "the gravest news is reported, and the old line is struck out" {
  var caption = Caption("A moon.")
  expect caption.after([:pulled, :shattered, :snagged], 1.0) == "The pupil has been careless."
  expect caption.struck_out == "A moon."
}

test "a line stands long enough to be read" {
  var caption = Caption("A moon.")
  _ = caption.after([:shattered], 1.0)
  expect caption.after([:plucked], 2.0) == "The pupil has been careless."
  expect caption.after([], 1.0) == "A sentence is not a banjo."
}

test "it grows sterner, and doesn't repeat a trifle" {
  var caption = Caption("A moon.")
  expect caption.after([:word_crumbled], 9.0) == "Some words have been abridged."
  expect caption.after([:named("muen")], 9.0).contains("“muen”. Spelling")
  expect caption.after([:named("moan")], 9.0) == "It now wishes to be known as “moan”."
  for _ in 0..9 { _ = caption.after([:shattered], 9.0) }
  expect caption.after([:word_crumbled], 9.0) == "The usual."
}

test "another letter gets the next remark on the music" {
  var caption = Caption("A moon.")
  expect caption.after([:played('a')], 9.0) == "This is not music."
  expect caption.after([:played('b')], 9.0) == "The chapter, arranged for gramophone."
}

test "whatever the news, no trifling line is used twice" (news: List<Incident>) {
  var caption = Caption("A moon."), said = Set<Text>()
  for incident in news.filter(it => remarks.on(it).gravity == :trifling) {
    before = caption.after([:shattered], 9.0)
    line = caption.after([incident], 9.0)
    if line == before { continue }
    expect not said.has(line)
    said.add(line)
  }
}

test "however many moons are named, it never says that a name isn't a word" (later: List<Text>) {
  var caption = Caption("A moon.")
  for name in List.filled(9, Text("moan")) + later {
    line = caption.after([:named(name)], 9.0)
    expect line.contains("“{name}”")
    expect not line.replace("“{name}”", "").contains("word")
  }
}

test "each misprint gets the next line, which quotes it" {
  var caption = Caption("A moon.")
  expect caption.after([:misprinted("colt", "cold")], 9.0)
    == "Erratum: “colt” should read “cold” here."
  expect caption.after([:misprinted("Thw", "The")], 9.0) == "“Thw” is not what the author wrote."
}

test "the pupil's name is quoted, whatever else happens just before or after" {
  var caption = Caption("A moon.")
  _ = caption.after([:shattered], 1.0)
  news: List<Incident> = [:named("tOat"), :named_by_pupil("Harold"), :named("wuau"), :shattered]
  expect caption.after(news, 1.0) == "“Harold”. The Observatory was not consulted."
  expect caption.after([:named_by_pupil("sa")], 1.0) == "The pupil will not grow fond of “sa”."
  expect caption.after([:name_refused], 1.0) == "That name is not available."
}
