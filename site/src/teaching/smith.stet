// The smith works through the lessons one after another, for as long as nobody takes the tongs.
import shading { vec2 }
import ../rules/shape
import ../shop/smithy { Smithy, steps_per_second }
import ../shop/station { chisel_size, fill_y }
import ../shop/tongs { carry_y }
import ./lessons { Lesson, Stage }

const dip_depth: F32 = 11

// `steps` counts from the start of the stage.
pub type Smith { pub readonly lesson: Lesson, stages_done: Int = 0, steps: Int = 0 }

pub fn Smith.begin(lesson: Lesson, edit shop: Smithy) -> Smith {
  shop.take_new_bar()
  shop.choose(lesson.job)
  Smith { lesson }
}

pub fn Smith.stage(self) -> Stage { @lesson.stages()[@stages_done] }

pub fn Smith.step(edit self, edit shop: Smithy) {
  // Within a lesson, the smith never touches the steel itself.
  claim identical(shop.chisel, old shop.chisel) or @lesson != old @lesson

  match @stage().move {
    :into(stop) => shop.carry_to(stop)
    :dip(stop) => shop.tongs.reach_for(vec2(stop.x, fill_y + dip_depth - chisel_size.y))
    :over(stop) => shop.tongs.reach_for(vec2(stop.x, carry_y))
  }

  @steps += 1
  if not @is_stage_over(shop) { return }
  (@stages_done, @steps) = (@stages_done + 1, 0)
  if @stages_done == @lesson.stages().size {
    self = Smith.begin(Lesson.all[(Int(@lesson) + 1) % Lesson.all.size], edit shop)
  }
}

fn Smith.is_stage_over(self, shop: Smithy) -> Bool {
  match @stage().until {
    :seconds(seconds) => @steps >= seconds * steps_per_second
    :edge_turns(color) => Int(shop.chisel.color(shape.edge)) >= Int(color)
    :core_below(degrees) => shop.chisel.degrees(shape.core) < degrees
  }
}
