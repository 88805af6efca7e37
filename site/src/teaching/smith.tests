import ../rules/film { Color }

// The smithy just after this lesson's test blow.
fn after_lesson(lesson: Lesson) -> Smithy {
  var shop = Smithy()
  var smith = Smith.begin(lesson, edit shop)
  for _ in 0..90 * steps_per_second {
    smith.step(edit shop)
    shop.step()
    if shop.was_just_struck() { return shop }
  }

  panic("the lesson is stuck at: {smith.stage().words}")
}

test "each good lesson ends with a sound chisel, whose edge has the promised color" {
  (lesson, color) =
    each((Lesson.straw, Color.straw), (Lesson.purple, Color.purple), (Lesson.one_heat, Color.blue))
  shop = after_lesson(lesson)
  expect shop.chisel.color(shape.edge) == color
  expect shop.marks?.count(mark => mark != :sound) == 0
  expect shop.chisel.grains[shape.core] is :soft(_)
}

test "each mistake ends with the promised mark" {
  expect after_lesson(:untempered).marks.map(marks => marks[shape.edge]) == :chip
  expect after_lesson(:no_carbon).marks.map(marks => marks[shape.edge]) == :dent
}

test "the first lesson follows the last" {
  var shop = Smithy()
  var smith = Smith.begin(:no_carbon, edit shop)
  for _ in 0..24 * steps_per_second { smith.step(edit shop) }
  expect smith.lesson == :straw and shop.job == :granite
}
