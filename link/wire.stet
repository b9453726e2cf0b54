// What the bytes on the radio say. One end claims to write these, and the other to read them.

import ./bitmap { is_set }
import ./frame { decode, link_key }
import ./greeting { Hello, Start, Welcome, hello_in, welcome_in }
import ./settings { Settings }
import ./stream { Stream, is_piece_at }

// Whether the bytes were damaged, or are from another link.
pub spec fn is_noise(bytes: [u8], settings: Settings) -> Bool {
  decode(bytes, link_key(settings)) is none
}

// Whether the bytes are a piece or a hello, which only a sender transmits.
pub spec fn is_from_sender(bytes: [u8], settings: Settings) -> Bool {
  decode(bytes, link_key(settings)) is some(heard) and heard.kind is not :ack | :welcome
}

// The hello that the bytes are, if they're one.
pub spec fn as_hello(bytes: [u8], settings: Settings) -> Hello? {
  hello_in(try decode(bytes, link_key(settings)))
}

// The welcome that the bytes are, if they're one.
pub spec fn as_welcome(bytes: [u8], settings: Settings) -> Welcome? {
  welcome_in(try decode(bytes, link_key(settings)))
}

// Whether the bytes are a piece or an acknowledgment that passes between these two starts.
pub spec fn is_between(bytes: [u8], settings: Settings, sender: Start?, receiver: Start?) -> Bool {
  decode(bytes, link_key(settings)) is some(heard)
    and heard.kind is :piece | :last_piece | :ack
    and sender?.number == heard.starts.sender
    and receiver?.number == heard.starts.receiver
}

// Whether the bytes are the frame at this index of the stream.
pub spec fn is_piece(bytes: [u8], settings: Settings, stream: Stream, index: Int) -> Bool {
  decode(bytes, link_key(settings)) is some(piece)
    and piece.kind is :piece | :last_piece
    and piece.body.size <= settings.payload_size
    and is_piece_at(stream, index, piece.body, piece.kind is :last_piece)
    and piece.number == index % settings.number_count
}

// Whether the bytes are an acknowledgment that asks for the frame `needed`.
pub spec fn is_ack(bytes: [u8], settings: Settings, needed: Int) -> Bool {
  decode(bytes, link_key(settings)) is some(ack)
    and ack.kind is :ack
    and ack.number == needed % settings.number_count
}

// Whether that acknowledgment says that a frame has arrived.
pub spec fn names(bytes: [u8], settings: Settings, needed: Int, index: Int) -> Bool {
  index < needed
    or (decode(bytes, link_key(settings)) is some(ack) and is_set(ack.body, index - needed))
}

// Whether it names no frame from `end` on.
pub spec fn names_only_before(bytes: [u8], settings: Settings, needed: Int, end: Int) -> Bool {
  needed <= end and every index: Int {
    if names(bytes, settings, needed, index) { index < end }
  }
}
