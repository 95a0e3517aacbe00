import ../rules/rose

test "the petals go right round, and each descendant sits on its own" (steps: List<u8>) {
  roundels = rose.assemble(rose.family(steps))
  ring = petals(roundels)
  for at in 1..ring.size { expect (ring[at].from - ring[at - 1].to).abs() < 0.000001 }
  expect (ring[ring.size - 1].to - ring[0].from - tau).abs() < 0.000001
  for number in 1..roundels.size {
    expect ring.any(petal => {
      off_middle = roundels[number].center().angle() - (petal.from + petal.to) / 2.0
      petal.number == number and off_middle.cos() > ((petal.to - petal.from) / 2.0 + 0.0001).cos()
    })
  }
}
