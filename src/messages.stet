// Sends values through a pipe. Each is preceded by its size, so one that a dying process only
// half wrote is never read.
import bytes { Anywhere, Bytes }
import error

const header_bytes = 8

pub fn pack<T: Bytes<Anywhere>>(message: T) -> List<u8> {
  body = bytes.encode(message)
  concat([u64(body.size).le_bytes(), body])
}

// Removes the first message from the bytes received so far, or returns none if it's incomplete.
pub fn unpack<T: Bytes<Anywhere> + Owned>(edit received: List<u8>) -> T? {
  size = try received.le64(0)
  if size > u64(received.size - header_bytes) { return none }
  end = header_bytes + Int(size)
  message = bytes.try_decode<T>(received[header_bytes..end])
    else fail error.other("a message between processes is damaged")
  received.remove_range(0, end)
  message
}

test "messages are read back, wherever the pipe cuts them" (sent: List<Text>, piece_size: u8) {
  var received = List<u8>(), messages = List<Text>()
  for piece in sent.flat_map(message => pack(message)).chunks(Int(piece_size) + 1) {
    received.extend(piece)
    while unpack<Text>(edit received) is some(message) { messages.push(message) }
  }

  expect messages == sent and received.is_empty()
}
