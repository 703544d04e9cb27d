// A simulated network that loses, repeats and reorders packets, but only within a round.
import random

pub type Percent = Int where 0 <= it <= 100
pub type Tries = Int where it >= 1

pub data Traffic { packets: Int = 0, retries: Int = 0, duplicates: Int = 0 }

pub type Network { loss: Percent, tries: Tries, rng: random.Rng, pub readonly traffic: Traffic }

// `loss` is the chance of losing a packet or its acknowledgment, and `tries` is how many times a
// packet can be sent in one round.
pub fn Network.new(loss: Percent, tries: Tries, seed: Int) -> Network {
  Network { loss, tries, rng: random.new(seed), traffic: Traffic {} }
}

// Carries one round's packets, which are numbered from 0, and returns their numbers in the order
// that they arrive. Each is sent again until it's acknowledged, so it may arrive more than once.
pub fn Network.carry(edit self, packet_count: Size) -> List<Size> {
  // Every packet arrives within its round, and nothing else does.
  claim every packet in 0..packet_count { result.has(packet) }
  claim every packet in result { packet < packet_count }

  var waiting = List<Size>.filled_by(packet_count, packet => packet), arrivals = List<Size>()
  var tries_left: Int = @tries
  while not waiting.is_empty() {
    invariant every packet in 0..packet_count { waiting.has(packet) or arrivals.has(packet) }
    invariant every packet in waiting { packet < packet_count }

    if tries_left < @tries { @traffic.retries += waiting.size }
    tries_left -= 1
    @rng.shuffle(edit waiting)

    // Dolev-Strong assumes that a round is long enough for every packet, so the last try is safe.
    if tries_left == 0 {
      arrivals.extend(waiting)
      break
    }

    waiting = @try_once(waiting, edit arrivals)
  }

  @traffic.packets += packet_count
  @traffic.duplicates += arrivals.size - packet_count
  arrivals
}

// Sends each packet once, and returns those that weren't acknowledged.
fn Network.try_once(edit self, packets: [Size], edit arrivals: List<Size>) -> List<Size> {
  claim every packet in packets { result.has(packet) or arrivals.has(packet) }
  claim every packet in old arrivals { arrivals.has(packet) }
  claim every packet in result { packets.has(packet) }
  claim every packet in arrivals { (old arrivals).has(packet) or packets.has(packet) }

  var unacknowledged = List<Size>()
  for packet in packets {
    has_arrived = not @loses()
    if has_arrived { arrivals.push(packet) }
    if not has_arrived or @loses() { unacknowledged.push(packet) }
  }

  unacknowledged
}

fn Network.loses(edit self) -> Bool { @rng.below(100) < @loss }
