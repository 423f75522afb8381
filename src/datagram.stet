import net
import ./call { Payload }
import ./link

pub type Received = datagram(Payload, net.Peer) | nothing | broken

pub fn receive(socket: net.Socket) -> Received {
  var bytes = List<u8>()
  match Udp.receive(socket, edit bytes, link.max_payload_size) {
    :ok(_, sender) => :datagram(bytes, sender)
    :refused | :timed_out | :canceled => :nothing
    :closed | :malformed => :broken
  }
}
