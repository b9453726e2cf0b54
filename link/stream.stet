// What the frames of a link stand for. Both ends' claims are stated in these terms.

// The part of a message that's in one frame.
pub data Piece { bytes: List<u8>, is_last: Bool }

// The pieces of all the messages so far, each at its frame's index. Only proofs have one, so it can
// be longer than any list.
pub spec data Stream { pieces: List<Piece> = [] }

pub spec fn is_piece_at(stream: Stream, frame: Int, bytes: [u8], is_last: Bool) -> Bool {
  0 <= frame < stream.pieces.size
    and stream.pieces[frame].bytes == bytes
    and stream.pieces[frame].is_last == is_last
}

// The messages that end in a stream's first `count` pieces.
pub spec fn finished(stream: Stream, count: Int) -> [[u8]] {
  if count <= 0 or count > stream.pieces.size { return [] }
  piece = stream.pieces[count - 1]
  before = finished(stream, count - 1)
  if piece.is_last { before + [unfinished(stream, count - 1) + piece.bytes] } else { before }
}

// What those pieces have of the next message.
pub spec fn unfinished(stream: Stream, count: Int) -> [u8] {
  if count <= 0 or count > stream.pieces.size or stream.pieces[count - 1].is_last { return [] }
  unfinished(stream, count - 1) + stream.pieces[count - 1].bytes
}

// Whether two streams have the same first `count` pieces.
pub spec fn are_alike_before(a: Stream, b: Stream, count: Int) -> Bool {
  count <= a.pieces.size
    and count <= b.pieces.size
    and every at in 0..count { a.pieces[at] == b.pieces[at] }
}

// Later pieces don't change what the earlier ones come to.
pub proof fn alike_pieces_join_alike(a: Stream, b: Stream, count: Int) {
  require are_alike_before(a, b, count)
  decreases max(count, 0)

  claim finished(a, count) == finished(b, count) and unfinished(a, count) == unfinished(b, count)

  if count > 0 { alike_pieces_join_alike(a, b, count - 1) }
}

// More pieces only add messages at the end.
pub proof fn messages_only_follow(stream: Stream, fewer: Int, more: Int) {
  require 0 <= fewer <= more <= stream.pieces.size
  decreases more

  claim finished(stream, fewer).is_prefix_of(finished(stream, more))

  if fewer < more { messages_only_follow(stream, fewer, more - 1) }
}
