test "ribbons are stacked within their bars, and leave a gap for what's missing" {
  flow = lay_out([[3, 1], [2, 0]], [5, 3])
  expect flow.height == 152.0
  expect flow.sources == [Bar { top: 12.0, height: 64.0 }, Bar { top: 104.0, height: 32.0 }]
  expect flow.targets == [Bar { top: 6.0, height: 80.0 }, Bar { top: 98.0, height: 48.0 }]
  expect flow.ribbons.map(it => (it.left, it.right, it.width))
    == [(12.0, 6.0, 48.0), (60.0, 98.0, 16.0), (104.0, 54.0, 32.0)]
}

test "many hours don't make a tall drawing" { expect lay_out([[480]], [480]).height == 252.0 }
