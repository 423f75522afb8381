// The packets that a caller has yet to be handed, including those that are still in flight.
import shared_state { Queue, Visitor }
import ./call { Packet }

fn memory_of(packet: Packet) -> Size { 64 + packet.payload.size }

// `packets` is the queue as a plain list, for claims to read.
pub type Inbox {
  queue: Queue<Packet> = Queue(),
  pub readonly memory: Size = 0,
  pub readonly packets: ProofOnly<List<Packet>> = proof_only([]),
}
  claim @queue.size() == @packets.size
  claim every i: Int { @queue.get(i) == @packets.get(i) }
  claim @memory == @packets.sum(packet => 64 + packet.payload.size)

pub fn Inbox.new() -> Inbox {
  claim result.packets.size == 0

  Inbox {}
}

pub fn Inbox.visit(edit self, edit visitor: Visitor) {
  claim @packets == old @packets

  @queue.visit(edit visitor)
}

pub fn Inbox.first(self) -> read Packet? {
  claim result == @packets.first()

  @queue.first()
}

pub fn Inbox.push(edit self, take packet: Packet) {
  claim @packets == old @packets + [old packet]

  @packets = proof_only(@packets + [packet])
  @memory += memory_of(packet)
  @queue.push_back(packet)
}

// Queue has no claims of its own, and these are quickest to prove apart from the inbox's. They
// cover every Int, since an index that's out of range has to stay empty.
fn pop_first(edit queue: Queue<Packet>) -> Packet {
  claim result == (old queue).get(0) and queue.size() == (old queue).size() - 1
  claim every i: Int {
    if i != -1 { queue.get(i) == (old queue).get(i +% 1) }
  }

  claim queue.get(-1) is none

  queue.pop_front() else panic("the inbox has a first packet")
}

pub fn Inbox.pop(edit self) -> Packet {
  claim old @packets == [result] + @packets

  spec before = @queue
  packet = pop_first(edit @queue)
  prove every i: Int {
    if i != -1 { @queue.get(i) == @packets[1..].get(i) }
  } by {
    prove before.get(i +% 1) == @packets.get(i +% 1)
  }

  @memory -= memory_of(packet)
  @packets = proof_only(@packets[1..])
  packet
}
