// That doing as the smith says turns a new bar into a sound chisel. Each stage of the advice has
// its own tests, in hardening, tempering, lowering, warning and remedies.
import ../shop/handling { Bath, anvil_says, new_bar }
import ./apprentice { Apprentice, Pace }

test "oak, with oil and a second late, ends blue with no mark" {
  var shop = new_bar(:oak)
  heard = Apprentice(:oil, 60).follow(edit shop)
  expect shop.chisel.color(edge) == :blue
  expect anvil_says(shop) == "It cuts oak without a mark."
  expect heard.last() == "The edge held. Test it on something else, or take a new bar."
}

test "granite, in either bath and at once, ends straw with no mark" {
  var shop = new_bar(:granite)
  _ = Apprentice(each(Bath.water, Bath.oil), 0).follow(edit shop)
  expect shop.chisel.color(edge) == :straw
  expect anvil_says(shop) == "It cuts granite without a mark."
}

test "iron, with oil and half a second late, ends purple with no mark" {
  var shop = new_bar(:iron)
  _ = Apprentice(:oil, 30).follow(edit shop)
  expect shop.chisel.color(edge) == :purple
  expect anvil_says(shop) == "It cuts iron without a mark."
}

fn expect_promised_chisel(job: Job, pupil: Apprentice, pace: Pace? = none) {
  var shop = new_bar(job)
  heard = pupil.follow(edit shop, pace: pace)
  expect anvil_says(shop) == "It cuts {shop.job.name} without a mark."
  expect heard.any(words => words.ends_with("the edge turns {shop.chisel.color(edge).name}."))
}

test "every job comes out right, in either bath, at once or a second late" {
  pupil = Apprentice {
    plunges_in: each(Bath.oil, Bath.water),
    quenches_in: each(Bath.oil, Bath.water),
    delays: [each(0, 30, 60); 6],
  }

  expect_promised_chisel(Job.all[each(0..3)], pupil)
}

test "a new bar comes out right, however the delays vary" (job: Job, pupil: Apprentice) {
  expect_promised_chisel(job, pupil)
}

test "a new bar comes out right, however fast it's dragged" (job: Job, bath: Bath, pace: Pace) {
  expect_promised_chisel(job, Apprentice(bath, 0), pace: pace)
}

test "only praise says that the chisel held" (advice: Advice, job: Job) {
  expect advice.words(job).contains("held") == (advice == :praise)
}
