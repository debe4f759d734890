import ./paper

// At this size "noon" is 20 wide, a space or a full stop is 2.5, and the indent is 14.
const narrow = Paper { ..paper.wide, column: Vector {}, column_width: 60.0, type_size: 10.0 }

test "a full line is justified, and a paragraph's last line isn't" {
  [sentence] = set("noon noon noon noon.", narrow) else panic("there is one sentence")
  expect sentence.slots.map(slot => slot.left.x) == [14.0, 40.0, 0.0, 22.5]
  expect sentence.end().distance_to(Vector(45.0, 13.4)) < 1e-9
}

test "sentences share a line, and a paragraph starts a new one" {
  settings = set("on. no.\nnoon", narrow)
  expect settings.map(it => it.slots[0].left.x) == [14.0, 29.0, 14.0]
  expect settings.map(it => it.slots[0].left.y.round()) == [0.0, 0.0, 13.0]
  expect settings.map(it => it.slots.any(slot => slot.covers(Vector(35.0, 2.0), it.type_size)))
    == [false, true, false]
}

test "every word is set, inside the column" (sizes: List<u8>) {
  words = sizes.map(size => "o".repeat(Int(size % 9) + 1))
  slots = set(words.join(" "), narrow).flat_map(setting => setting.slots)
  expect slots.map(slot => slot.word) == words
  expect slots.all(slot => slot.left.x >= 0.0 and slot.left.x + slot.width < 60.001)
}
