import codec
import sim

test "a request reads back as it was written" (request: Request) {
  expect decode_request(request.encode()) == request
  expect decode_reply(request.encode()) is none
}

test "a reply reads back as it was written" (reply: Reply) {
  expect decode_reply(reply.encode()) == reply
  expect decode_request(reply.encode()) is none
}

test "a piece reads back as it was written" (piece: Piece) {
  expect decode_piece(piece.encode()) == piece
  expect decode_request(piece.encode()) is none
  expect Piece { ..piece, bytes: List.filled(max_piece_size, u8(0)) }.encode().size
    <= max_datagram_size
}

test "a spare reads back as it was written, and is never taken for anything else" (spare: Spare) {
  expect decode_spare(spare.encode()) == spare
  expect decode_piece(spare.encode()) is none and decode_reply(spare.encode()) is none
  expect Spare { ..spare, bytes: List.filled(max_piece_size, u8(0)) }.encode().size <= 1452
}

test "a datagram that's changed or cut short is dropped" (request: Request, flip: u8) {
  var datagram = request.encode()
  at = Sim.below(datagram.size)
  expect decode_request(datagram[..at]) is none

  datagram[at] ^= flip
  expect (decode_request(datagram) is none) == (flip != 0)
}

test "only the one spelling of a message is accepted" (kind: Kind, noise: [u8; 64]) {
  for size in 0..=noise.size {
    datagram = seal(kind, noise[..size])
    if decode_request(datagram) is some(request) { expect request.encode() == datagram }
    if decode_reply(datagram) is some(reply) { expect reply.encode() == datagram }
  }
}

test "a token's reply is no larger than any request" (request: Request, token: u64) {
  expect Reply { id: request.id, answer: :token(token) }.encode().size <= request.encode().size
}

// The bytes below were worked out from PROTOCOL.md by another program. A round trip would miss a
// slip that's in both the writer and the reader.
fn from_hex(fields: Str) -> List<u8> {
  codec.from_hex(fields.replace(" ", "")) else panic("not hex")
}

fn asking(question: Question) -> List<u8> { Request { id: 1, token: 2, question }.encode() }

fn answering(answer: Answer) -> List<u8> { Reply { id: 1, answer }.encode() }

test "requests are laid out as PROTOCOL.md says" {
  expect asking(:listing(3)) == from_hex("434d 01 00000001 0000000000000002 0003 02fffa92")
  expect asking(:plan(3, "up")) == from_hex("434d 02 00000001 0000000000000002 0003 7570 0e114491")
  expect asking(:subscribe) == from_hex("434d 03 00000001 0000000000000002 bea98ce8")
  expect asking(:unsubscribe) == from_hex("434d 04 00000001 0000000000000002 c3da8ab0")
  expect asking(:withdraw("up")) == from_hex("434d 05 00000001 0000000000000002 7570 13c732c4")
}

test "replies are laid out as PROTOCOL.md says" {
  expect answering(:token(2)) == from_hex("434d 80 00000001 0000000000000002 a309c531")

  listing = Listing { movie_count: 2, size: 3, channels: 4, longest_wait_ms: 5, title: "up" }
  expect answering(:listing(listing))
    == from_hex("434d 81 00000001 0002 0000000000000003 04 00000005 7570 0d2e23f5")

  legs: List<Leg> = [Leg { channel: 8, first_segment: 9, segment_count: 10 }]
  ticket = Ticket { run: 2, movie: 3, start_slot: 4, slot_ms: 5, wait_ms: 6, buffer_bytes: 7, legs }
  expect answering(:plan(ticket))
    == from_hex("434d 82 00000001 00000002 0003 0000000000000004 00000005 00000006")
      + from_hex("0000000000000007 0008 00000009 0000000a c99960d3")

  expect answering(:subscribed(Lease { run: 2, channel_count: 3, duration_ms: 4 }))
    == from_hex("434d 83 00000001 00000002 0003 00000004 a921918c")
  expect answering(:unsubscribed) == from_hex("434d 84 00000001 68288fec")
  expect answering(:withdrawn) == from_hex("434d 85 00000001 5548a65c")
  expect answering(:refused(:no_such_movie)) == from_hex("434d fe 00000001 01 a6687760")
  expect answering(:refused(:not_the_box)) == from_hex("434d fe 00000001 02 3f6126da")
  expect answering(:refused(:too_many_boxes)) == from_hex("434d fe 00000001 03 4866164c")
}

const sample_header = Header {
  run: 1,
  slot: 2,
  channel: 3,
  movie: 4,
  segment: 5,
  label: Label { size: 6, checksum: 7 },
}

test "a piece is laid out as PROTOCOL.md says" {
  piece = Piece { header: sample_header, offset: 8, bytes: [9] }
  expect piece.encode()
    == from_hex("434d 40 00000001 0000000000000002 0003 0004")
      + from_hex("00000005 00000006 00000007 00000008 09 513c742d")
}

test "a spare is laid out as PROTOCOL.md says" {
  spare = Spare { header: sample_header, number: 8, bytes: [9] }
  expect spare.encode()
    == from_hex("434d 41 00000001 0000000000000002 0003 0004")
      + from_hex("00000005 00000006 00000007 00000008 09 75be251b")
}
