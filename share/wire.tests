import sim

test "a request reads back as it was written" (request: Request) {
  expect decode_request(request.encode()) == request
  expect decode_reply(request.encode()) is none
}

test "a reply reads back as it was written" (reply: Reply) {
  expect decode_reply(reply.encode()) == reply
  expect decode_request(reply.encode()) is none
}

test "a piece reads back as it was written" (piece: Piece) {
  expect decode_piece(piece.encode()) == piece
  expect decode_request(piece.encode()) is none
  expect Piece { ..piece, bytes: List.filled(max_piece_size, u8(0)) }.encode().size
    <= max_datagram_size
}

test "a datagram that's changed or cut short is dropped" (request: Request, flip: u8) {
  var datagram = request.encode()
  at = Sim.below(datagram.size)
  expect decode_request(datagram[..at]) is none

  datagram[at] ^= flip
  expect (decode_request(datagram) is none) == (flip != 0)
}

test "only the one spelling of a message is accepted" (kind: Kind, noise: [u8; 64]) {
  for size in 0..=noise.size {
    datagram = seal(kind, noise[..size])
    if decode_request(datagram) is some(request) { expect request.encode() == datagram }
    if decode_reply(datagram) is some(reply) { expect reply.encode() == datagram }
  }
}

test "a token's reply is no larger than any request" (request: Request, token: u64) {
  expect Reply { id: request.id, answer: :token(token) }.encode().size <= request.encode().size
}
