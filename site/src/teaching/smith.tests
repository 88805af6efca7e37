import ../rules/film { Color }
import ../rules/treatments { cracked_cells }
import ../shop/handling { anvil_says }

// The smithy just after this lesson's test blow.
fn after_lesson(lesson: Lesson) -> Smithy {
  var shop = Smithy()
  var smith = Smith.begin(lesson, edit shop)
  for _ in 0..90 * steps_per_second {
    smith.step(edit shop)
    shop.step()
    if shop.was_just_struck() { return shop }
  }

  panic("the lesson is stuck at: {smith.stage().words}")
}

test "each good lesson ends with a sound chisel, whose edge has the promised color" {
  (lesson, color) =
    each((Lesson.straw, Color.straw), (Lesson.purple, Color.purple), (Lesson.one_heat, Color.blue))
  shop = after_lesson(lesson)
  expect shop.chisel.color(shape.edge) == color
  expect shop.marks?.count(mark => mark != :sound) == 0
  expect shop.chisel.grains[shape.core] is :soft(_)
}

test "each mistake ends with the promised mark" {
  expect after_lesson(:untempered).marks.map(marks => marks[shape.edge]) == :chip
  expect after_lesson(:no_carbon).marks.map(marks => marks[shape.edge]) == :dent
}

test "the sixth lesson ends with a polished chisel that would snap, and no other cracks one" {
  lesson = Lesson.all[each(0..6)]
  shop = after_lesson(lesson)
  if lesson == :too_hot {
    expect anvil_says(shop) == "On granite, it would snap: 144 cells are cracked."
    expect shop.chisel.crack() == :overheated and shop.chisel.color(shape.edge) == :bright
  } else {
    expect cracked_cells(shop.chisel) == []
  }
}

test "the sixth lesson follows the fifth, and the first follows that" {
  var shop = Smithy()
  var smith = Smith.begin(:no_carbon, edit shop)
  for _ in 0..24 * steps_per_second { smith.step(edit shop) }
  expect smith.lesson == :too_hot and shop.job == :granite
  for _ in 0..44 * steps_per_second { smith.step(edit shop) }
  expect smith.lesson == :straw and shop.job == :granite
}
