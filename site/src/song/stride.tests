import ../rules/feel { Feel }

test "after a change from very late to very early, it catches up by the bar line" {
  late = Groove(Feel { leans: [-1000, 0, 1000, 1000, 1000, 1000, 500, -200] }, 100)
  early = Groove(Feel { leans: [1000, 200, -500, -1000, -1000, -1000, -1000, -1000] }, 100)
  var stride = Stride(late, 1), ends = List<Int>()
  for place in 1..=8 {
    ends.push(stride.to - 8000)
    stride = stride.next(if place < 5 { late } else { early })
  }

  expect ends == [2000, 4000, 5000, 6000, 7000, 7150, 7300, 8000]
  expect stride == Stride(early, 2)
}
