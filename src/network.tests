type FewTries = Int where 1 <= it <= 6

test "a network that loses nothing delivers each packet once, in some order" {
  var network = Network.new(0, 4, seed: 1)
  arrivals = network.carry(20)
  expect arrivals.sorted() == List<Size>.filled_by(20, packet => packet)
  expect not arrivals.is_sorted()
  expect network.traffic == Traffic { packets: 20 }
}

test "a network that loses all it can delivers each packet on its last try" {
  var network = Network.new(100, 4, seed: 1)
  expect network.carry(3).sorted() == [0, 1, 2]
  expect network.traffic == Traffic { packets: 3, retries: 9 }
}

test "a lost acknowledgment makes a packet arrive twice" {
  var network = Network.new(50, 4, seed: 1)
  arrivals = network.carry(100)
  expect arrivals.size > 100
  expect network.traffic.duplicates == arrivals.size - 100
}

// Of first tries, 30% are lost, and 21% arrive and lose their acknowledgment.
test "packets and acknowledgments are each lost as often as the loss says" {
  var network = Network.new(30, 2, seed: 1)
  _ = network.carry(2000)
  expect 950 <= network.traffic.retries <= 1090
  expect 365 <= network.traffic.duplicates <= 475
}

test "each packet arrives, within its tries" (
  loss: Percent,
  tries: FewTries,
  seed: Int,
  count: u8,
) {
  var network = Network.new(loss, tries, seed), twin = Network.new(loss, tries, seed)
  arrivals = network.carry(count)
  for packet in 0..Int(count) { expect 1 <= arrivals.count(each => each == packet) <= tries }
  expect network.traffic.retries <= Int(count) * (tries - 1)
  expect twin.carry(count) == arrivals
}
