// Messages over pipes, each after its size in four bytes. Nothing here ever waits.
import bytes { Bytes }
import net

// About what a pipe holds. Moving this much takes too little time to hold up anything else.
pub const chunk_size = 64 << 10

const header_size = 4

// The largest message is a reading of one chunk, with its time.
const max_message_size = 2 * chunk_size

// The other end sent bytes that aren't a message.
pub data Garbled {}

pub type Sender { pub readonly pipe: net.ConnId, unsent: List<u8> = [] }

pub fn Sender.new(pipe: net.ConnId) -> Sender { Sender { pipe } }
pub fn Sender.unsent_bytes(self) -> Size { @unsent.size }

// Queues a message for `flush`.
pub fn Sender.send<T: Bytes<bytes.Anywhere>>(edit self, message: T) {
  body = bytes.encode(message)
  @unsent.put_be32(u32(body.size))
  @unsent.extend(body)
}

// Writes what the pipe has room for. Returns false if the other end has closed.
pub fn Sender.flush(edit self) -> Bool {
  if @unsent.is_empty() { return true }
  :sent(count) = Net.write_some(@pipe, @unsent) else return false
  @unsent.remove_range(0, count)
  true
}

pub type Receiver {
  pub readonly pipe: net.ConnId,
  received: List<u8> = [],
  used: Size = 0,
  // Whether the last `fill` found nothing to read.
  pub readonly was_silent: Bool = true,
}

pub fn Receiver.new(pipe: net.ConnId) -> Receiver { Receiver { pipe } }

// Reads what has arrived, up to one chunk. Returns false once the other end has closed. There may
// still be messages for `next` then.
pub fn Receiver.fill(edit self) -> Bool {
  // However fast the other end writes, one call reads no more than 64 KB.
  claim if result { @received.size <= old (@received.size - @used) + 65_536 }

  @received.remove_range(0, @used)
  @used = 0
  @was_silent = true

  var left = chunk_size
  while left > 0 {
    :ok(count) = Net.read_some(@pipe, edit @received, left) else return false
    if count == 0 { break }
    @was_silent = false
    left -= count
  }

  true
}

// Returns the next message, if all of it has been read.
pub fn Receiver.next<T: Bytes<bytes.Anywhere> + Owned>(edit self) -> T? {
  // Whatever the other end sends, it can't make this keep more than 128 KB while it waits.
  claim if succeeds and result is none { @received.size - @used < 4 + 131_072 }

  size = Int(try @received.be32(@used))
  if size > max_message_size { fail Garbled {} }

  start = @used + header_size
  body = try @received.slice(start, start + size)
  message = bytes.try_decode<T>(body) else fail Garbled {}
  @used = start + size
  message
}
