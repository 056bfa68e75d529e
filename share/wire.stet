// The datagrams of the protocol, which PROTOCOL.md lays out byte by byte.
import crc
import cursor { Cursor }

// With its IP and UDP headers, a datagram of this size fits in an Ethernet frame.
pub const max_datagram_size = 1452
pub const max_piece_size = 1400

const magic = "CM"
const checksum_size = 4

table Kind     | code: u8 {
  ask_listing  | 0x01
  ask_plan     | 0x02
  subscribe    | 0x03
  unsubscribe  | 0x04
  withdraw     | 0x05
  piece        | 0x40
  spare        | 0x41
  token        | 0x80
  listing      | 0x81
  plan         | 0x82
  subscribed   | 0x83
  unsubscribed | 0x84
  withdrawn    | 0x85
  refused      | 0xfe
}

// A reply repeats its request's id, which the client chooses.
pub data Request { id: u32, token: u64, question: Question }
pub data Reply { id: u32, answer: Answer }

// A `place` counts only the movies on offer, whereas a movie's number never changes.
pub type Question =
  | listing(place: u16)
  | plan(cabin: u16, title: Text)
  | subscribe
  | unsubscribe
  | withdraw(title: Text)

pub type Answer =
  | token(u64)
  | listing(Listing)
  | plan(Ticket)
  | subscribed(Lease)
  | unsubscribed
  | withdrawn
  | refused(Refusal)

pub data Listing { movie_count: u16, size: u64, channels: u8, longest_wait_ms: u32, title: Text }

// A listening plan, with all that a cabin needs to follow it.
pub data Ticket {
  run: u32,
  movie: u16,
  start_slot: u64,
  slot_ms: u32,
  wait_ms: u32,
  buffer_bytes: u64,
  legs: List<Leg>,
}

pub data Leg { channel: u16, first_segment: u32, segment_count: u32 }

pub data Lease { run: u32, channel_count: u16, duration_ms: u32 }

pub table Refusal | code: u8 {
  no_such_movie   | 1
  not_the_box     | 2
  too_many_boxes  | 3
}

// What a piece or a spare says of its whole segment.
pub data Label { size: u32, checksum: u32 }

pub fn Label.fits(self, bytes: [u8]) -> Bool {
  bytes.size == @size and crc.crc32(0, bytes) == @checksum
}

// Says which segment a piece or a spare belongs to, and when and where that's on the air.
pub data Header { run: u32, slot: u64, channel: u16, movie: u16, segment: u32, label: Label }

// Part of a segment, which begins `offset` bytes into it.
pub data Piece { header: Header, offset: u32, bytes: List<u8> }

// One of a segment's spare pieces, which are numbered from 0. repair.stet makes their bytes.
pub data Spare { header: Header, number: u32, bytes: List<u8> }

// The datagram is damaged, or isn't of the kind that was expected.
pub data Malformed {}

pub fn Request.encode(self) -> List<u8> {
  var body = List<u8>()
  body.put_be32(@id)
  body.put_be64(@token)
  kind: Kind = match @question {
    :listing(place) => {
      body.put_be16(place)
      :ask_listing
    }
    :plan(cabin, title) => {
      body.put_be16(cabin)
      body.extend(title)
      :ask_plan
    }
    :subscribe => :subscribe
    :unsubscribe => :unsubscribe
    :withdraw(title) => {
      body.extend(title)
      :withdraw
    }
  }

  seal(kind, body)
}

pub fn decode_request(datagram: [u8]) -> Request? {
  kind = try checked_kind(datagram)
  var fields = fields_of(datagram)
  request = read_request(kind, edit fields) catch _ { return none }
  if fields.is_at_end() { request } else { none }
}

// Looks only at the kind, which is quicker than decoding.
pub fn may_change_subscription(datagram: [u8]) -> Bool {
  code = datagram.get(magic.size)
  code == Kind.subscribe.code or code == Kind.unsubscribe.code
}

fn read_request(kind: Kind, edit fields: Cursor) -> Request {
  id = fields.be32()
  token = fields.be64()
  question: Question = match kind {
    :ask_listing => :listing(fields.be16())
    :ask_plan => :plan(fields.be16(), read_title(edit fields))
    :subscribe => :subscribe
    :unsubscribe => :unsubscribe
    :withdraw => :withdraw(read_title(edit fields))
    else => fail Malformed {}
  }

  Request { id, token, question }
}

pub fn Reply.encode(self) -> List<u8> {
  var body = List<u8>()
  body.put_be32(@id)
  kind: Kind = match @answer {
    :token(token) => {
      body.put_be64(token)
      :token
    }
    :listing(listing) => {
      put_listing(edit body, listing)
      :listing
    }
    :plan(ticket) => {
      put_ticket(edit body, ticket)
      :plan
    }
    :subscribed(lease) => {
      put_lease(edit body, lease)
      :subscribed
    }
    :unsubscribed => :unsubscribed
    :withdrawn => :withdrawn
    :refused(refusal) => {
      body.push(refusal.code)
      :refused
    }
  }

  seal(kind, body)
}

pub fn decode_reply(datagram: [u8]) -> Reply? {
  kind = try checked_kind(datagram)
  var fields = fields_of(datagram)
  reply = read_reply(kind, edit fields) catch _ { return none }
  if fields.is_at_end() { reply } else { none }
}

fn read_reply(kind: Kind, edit fields: Cursor) -> Reply {
  id = fields.be32()
  answer: Answer = match kind {
    :token => :token(fields.be64())
    :listing => :listing(read_listing(edit fields))
    :plan => :plan(read_ticket(edit fields))
    :subscribed => :subscribed(read_lease(edit fields))
    :unsubscribed => :unsubscribed
    :withdrawn => :withdrawn
    :refused => :refused(read_refusal(edit fields))
    else => fail Malformed {}
  }

  Reply { id, answer }
}

pub fn Piece.encode(self) -> List<u8> { encode_part(:piece, @header, @offset, @bytes) }

pub fn Spare.encode(self) -> List<u8> { encode_part(:spare, @header, @number, @bytes) }

pub fn decode_piece(datagram: [u8]) -> Piece? {
  (header, offset, bytes) = try decode_part(:piece, datagram)
  Piece { header, offset, bytes }
}

pub fn decode_spare(datagram: [u8]) -> Spare? {
  (header, number, bytes) = try decode_part(:spare, datagram)
  Spare { header, number, bytes }
}

// Pieces and spares are laid out alike. `position` is a piece's offset, or a spare's number.
fn encode_part(kind: Kind, header: Header, position: u32, bytes: [u8]) -> List<u8> {
  var body = List<u8>()
  put_header(edit body, header)
  body.put_be32(position)
  body.extend(bytes)
  seal(kind, body)
}

// Returns the header, the position and the bytes, or none unless the datagram is of that kind.
fn decode_part(kind: Kind, datagram: [u8]) -> (Header, u32, [u8])? {
  if checked_kind(datagram) != kind { return none }
  var fields = fields_of(datagram)
  (read_header(edit fields), fields.be32(), fields.bytes(fields.remaining())) catch _ { none }
}

fn put_header(edit body: List<u8>, header: Header) {
  body.put_be32(header.run)
  body.put_be64(header.slot)
  body.put_be16(header.channel)
  body.put_be16(header.movie)
  body.put_be32(header.segment)
  body.put_be32(header.label.size)
  body.put_be32(header.label.checksum)
}

fn read_header(edit fields: Cursor) -> Header {
  Header {
    run: fields.be32(),
    slot: fields.be64(),
    channel: fields.be16(),
    movie: fields.be16(),
    segment: fields.be32(),
    label: Label { size: fields.be32(), checksum: fields.be32() },
  }
}

fn put_listing(edit body: List<u8>, listing: Listing) {
  body.put_be16(listing.movie_count)
  body.put_be64(listing.size)
  body.push(listing.channels)
  body.put_be32(listing.longest_wait_ms)
  body.extend(listing.title)
}

fn read_listing(edit fields: Cursor) -> Listing {
  Listing {
    movie_count: fields.be16(),
    size: fields.be64(),
    channels: fields.u8(),
    longest_wait_ms: fields.be32(),
    title: read_title(edit fields),
  }
}

fn put_ticket(edit body: List<u8>, ticket: Ticket) {
  body.put_be32(ticket.run)
  body.put_be16(ticket.movie)
  body.put_be64(ticket.start_slot)
  body.put_be32(ticket.slot_ms)
  body.put_be32(ticket.wait_ms)
  body.put_be64(ticket.buffer_bytes)
  for leg in ticket.legs {
    body.put_be16(leg.channel)
    body.put_be32(leg.first_segment)
    body.put_be32(leg.segment_count)
  }
}

fn read_ticket(edit fields: Cursor) -> Ticket {
  Ticket {
    run: fields.be32(),
    movie: fields.be16(),
    start_slot: fields.be64(),
    slot_ms: fields.be32(),
    wait_ms: fields.be32(),
    buffer_bytes: fields.be64(),
    legs: read_legs(edit fields),
  }
}

fn read_legs(edit fields: Cursor) -> List<Leg> {
  var legs = List<Leg>()
  while not fields.is_at_end() {
    legs.push(Leg {
      channel: fields.be16(),
      first_segment: fields.be32(),
      segment_count: fields.be32(),
    })
  }

  legs
}

fn put_lease(edit body: List<u8>, lease: Lease) {
  body.put_be32(lease.run)
  body.put_be16(lease.channel_count)
  body.put_be32(lease.duration_ms)
}

fn read_lease(edit fields: Cursor) -> Lease {
  Lease { run: fields.be32(), channel_count: fields.be16(), duration_ms: fields.be32() }
}

// A title runs to the end of the fields.
fn read_title(edit fields: Cursor) -> Text {
  fields.bytes(fields.remaining()).utf8() else fail Malformed {}
}

fn read_refusal(edit fields: Cursor) -> Refusal {
  code = fields.u8()
  Refusal.all.first_where(refusal => refusal.code == code) else fail Malformed {}
}

fn seal(kind: Kind, body: [u8]) -> List<u8> {
  var datagram = copy magic.bytes
  datagram.push(kind.code)
  datagram.extend(body)
  datagram.put_be32(crc.crc32(0, datagram))
  datagram
}

// Returns none unless the datagram is whole, and is of this protocol.
fn checked_kind(datagram: [u8]) -> Kind? {
  end = datagram.size - checksum_size
  if end <= magic.size or not datagram.starts_with(magic) { return none }
  if datagram.be32(end) != crc.crc32(0, datagram[..end]) { return none }
  Kind.all.first_where(kind => kind.code == datagram[magic.size])
}

fn fields_of(datagram: [u8]) -> Cursor {
  cursor.new(datagram[magic.size + 1..datagram.size - checksum_size])
}
