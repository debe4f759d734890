import ./paper
import ./typeset

test "each page's prose fits above its exercises, and its first sentence ends in the label's word" {
  sheet = each(paper.wide, paper.tall)
  settings = typeset.set(each(Lesson.all).prose(), sheet)
  expect settings[0].slots.last()?.word == "Moon."
  bottom = sheet.column.y + 14.5 * typeset.leading * sheet.type_size
  expect settings.all(setting => setting.end().y < bottom)
}
