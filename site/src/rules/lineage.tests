import ./passenger { with_ticket }
import ./tune { advertisement }

test "a family tree can be read downward and upward" {
  var lineage = Lineage(with_ticket(0, 0), advertisement)
  for at, parent in [0, 1, 0, 2] { _ = lineage.pass_on(parent, with_ticket(0, at + 1)) }

  expect lineage.newest() == 4
  expect lineage.children(0) == [1, 3] and lineage.children(4).is_empty()
  expect lineage.ancestry(4) == [4, 2, 1, 0]
  expect lineage.hops(0) == 0 and lineage.hops(3) == 1 and lineage.hops(4) == 3
}
