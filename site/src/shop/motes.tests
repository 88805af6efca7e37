// The kinds of mote that are about, a little after a chisel goes from one station to another.
fn kinds_after(first: Station, second: Station) -> List<Kind> {
  var shop = Smithy(), air = Motes()
  for (stop, steps) in [(first, 600), (second, 130)] {
    shop.carry_to(stop)
    for _ in 0..steps {
      shop.step()
      air.step(shop)
    }
  }

  Kind.all.filter(kind => air.all.any(mote => mote.kind == kind))
}

expect kinds_after(:forge, :water) == [:ember, :bubble, :steam]
expect kinds_after(:forge, :oil) == [:ember, :bubble, :smoke, :flare]
expect kinds_after(:oil, :water) == [:ember]
expect kinds_after(:water, :wheel) == [:ember, :spark]
