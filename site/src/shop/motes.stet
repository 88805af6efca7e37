// Sparks, steam and bubbles. They follow what happens to the steel, and have no effect on it.
import shading { Vec2, direction, noise, random, vec2 }
import ../rules/medium { Medium }
import ../rules/shape { Cell }
import ./smithy { Smithy, step_seconds }
import ./station { Station, fill_y }

// `weight` pulls a mote down, or up if it's negative, and `swirl` is how much the air stirs it.
pub table Kind | seconds: F32 | weight: F32 | swirl: F32 {
  ember        | 2.4          | -20         | 90
  spark        | 0.7          | 90          | 0
  bubble       | 1.6          | -70         | 50
  steam        | 2.8          | -18         | 45
  smoke        | 3.2          | -14         | 35
  flare        | 0.9          | -50         | 70
}

// `age` goes from 0 to 1 over a mote's life, and `luck` is a random number from 0 to 1.
pub data Mote { kind: Kind, at: Vec2, velocity: Vec2, luck: F32, age: F32 = 0 }

pub type Motes { pub readonly all: List<Mote> = [], rolls: Int = 0 }

pub fn Motes.new() -> Motes { Motes {} }

pub fn Motes.step(edit self, shop: Smithy) {
  for edit mote in @all { mote.drift() }
  @all.retain(mote => mote.age < 1 and not (mote.kind == :bubble and mote.at.y < fill_y))

  if @roll() < 0.2 { @add_above(:forge, :ember) }
  if @roll() < 0.06 { @add_above(:charcoal, :ember) }
  if @roll() < shop.boil() { @boil_over(shop.tongs.station()) }
  around = shop.surroundings()
  for _ in 0..5 {
    cell = shape.skin[(@roll() * F32(shape.skin.size)).to_int_clamped(0, shape.skin.size - 1)]
    @add_from_skin(shop, cell, around[cell])
  }

  if shop.was_just_struck() {
    for place in [shop.tongs.at, shop.place_of(shape.edge)] {
      for _ in 0..40 {
        @add(:spark, place, direction(-@roll() * 3.14) * (20 + @roll() * 70))
      }
    }
  }
}

fn Mote.drift(edit self) {
  draft = (noise(@at * 0.12 + @luck * 40) - 0.5) * @kind.swirl
  @velocity += (vec2(draft, @kind.weight) - @velocity * 1.3) * step_seconds
  @at += @velocity * step_seconds
  @age += step_seconds / @kind.seconds
}

fn Motes.boil_over(edit self, trough: Station) {
  if trough == :water { return @add_above(trough, :steam) }
  @add_above(trough, if @roll() < 0.3 { :smoke } else { :flare })
}

fn Motes.add_from_skin(edit self, shop: Smithy, cell: Cell, touching: Medium) {
  place = shop.place_of(cell)
  match touching {
    :oil | :water if F32(shop.chisel.degrees(cell)) > 60 + @roll() * 60 =>
      @add(:bubble, place, vec2((place.x - shop.tongs.at.x) * @roll(), -4))
    :wheel if @roll() < 0.5 => @add(
      :spark,
      place,
      (place - vec2(Station.wheel.x, station.wheel_y)).rotate(direction(1.3 + @roll() * 0.5)) * 7,
    )
    else => return
  }
}

fn Motes.add_above(edit self, stop: Station, kind: Kind) {
  across = @roll() * 2 - 1
  @add(kind, vec2(stop.x + across * 7, fill_y), vec2(across * 3, -6 - @roll() * 16))
}

fn Motes.add(edit self, kind: Kind, at: Vec2, velocity: Vec2) {
  luck = @roll()
  @all.push(Mote { kind, at, velocity, luck })
}

fn Motes.roll(edit self) -> F32 {
  @rolls += 1
  random(@rolls)
}
