import ../share/reach { Reach }
import ./helpers/samples { sample_reach }

test "green shares borrow one signal and hold the next light in each direction" {
  expect sample_reach(202, :shares) == Reach { borrowed: [202], held: [102, 201, 203, 302] }
  expect sample_reach(101, :shares) == Reach { borrowed: [101], held: [102, 201] }
}

test "a hold doesn't reach across the park" { expect sample_reach(305, :shares).held == [302, 304] }

test "a cycle length borrows the whole group, from any of its signals" {
  expect sample_reach(each(401..=404), :cycle) == Reach { borrowed: [401, 402, 403, 404], held: [] }
}

test "each signal has a number and a corner of its own" {
  expect Set.of(signals().map(it => it.number)).size == 19
  expect Set.of(signals().map(it => it.corner)).size == 19
}
