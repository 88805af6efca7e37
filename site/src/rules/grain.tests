// Heats new steel to `peak`, holds it at a dull red for some ticks, and then chills it.
fn treated(carbon: Int, peak: Int, slow_ticks: Int) -> Grain {
  var grain = Grain.soft(:never_hot).after(peak, carbon)
  for _ in 0..slow_ticks { grain = grain.after(600, carbon) }
  grain.after(300, carbon).after(150, carbon)
}

test "a cell that only just meets all three conditions hardens" {
  expect treated(3500, 780, 270) == :hard(Hardened { carbon: 3500, slow_ticks: 270, temper: 150 })
}

test "a cell that only just misses one condition stays soft, and knows why" {
  expect treated(3499, 780, 270) == :soft(:too_lean)
  expect treated(3500, 779, 270) == :soft(:never_hot)
  expect treated(3500, 780, 271) == :soft(:too_slow)
}

test "a hard cell remembers its highest temperature, until red heat starts it afresh" {
  tempered = treated(8000, 900, 10).after(260, 8000).after(200, 8000).after(20, 8000)
  expect tempered == :hard(Hardened { carbon: 8000, slow_ticks: 10, temper: 260 })
  expect tempered.after(780, 8000) == :hot
}

test "a hard cell remembers the carbon that it set with, and only its latest quench" {
  var grain = treated(8000, 900, 10).after(300, 8000).after(900, 5000)
  grain = grain.after(401, 5500).after(400, 6000).after(151, 6500).after(20, 7000)
  expect grain.after(100, 7500) == :hard(Hardened { carbon: 7000, slow_ticks: 1, temper: 150 })
}
