// The ranges of a recorded packet, and how packets are counted.
import json { Json }

// Microseconds since any start that a trace chooses. Up to this limit, JSON's readers are exact.
pub type Micros = Int where 0 <= it < 1 << 53

pub type PacketBytes = Int where 1 <= it <= 1_000_000

pub data Count { packets: Int = 0, bytes: Int = 0 }
pub Count is Json

pub fn Count.add_packet(edit self, bytes: PacketBytes) {
  claim @packets == old @packets + 1 and @bytes == old @bytes + bytes

  @packets += 1
  @bytes += bytes
}
