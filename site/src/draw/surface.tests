import ../viewer { Hue, hue_of_light }

test "each of the film's colors is drawn as its name says" {
  (degrees, hue) =
    each((20, Hue.white), (225, Hue.yellow), (255, Hue.orange), (277, Hue.purple), (310, Hue.blue))
  expect hue_of_light(tint(F32(degrees))) == hue
}

test "black scale gives back less than a tenth of the light" {
  scale = tint(900)
  expect max(scale.r, max(scale.g, scale.b)) < 0.1
}

test "a film looks the same at every temperature, short of a glow" {
  film = F32(each(20, 225, 255, 277, 310, 400, 900))
  cold = color_at(vec2(2, 30), Sample { degrees: 20, film })
  for degrees in 20..=450 {
    expect color_at(vec2(2, 30), Sample { degrees: F32(degrees), film }) == cold
  }

  expect (cold == color_at(vec2(2, 30), Sample { degrees: 20, film: 0 })) == (film == 20)
}
