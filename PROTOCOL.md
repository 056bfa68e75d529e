# The protocol

Every message is one UDP datagram of at most 1,452 bytes. Numbers are unsigned and big-endian, and the tables give their sizes in bytes. A title is UTF-8, and runs up to the checksum.

    "CM" | kind (1) | fields | CRC-32 of all the bytes before it (4)

The CRC-32 is the one in gzip and Ethernet. A datagram that's damaged, or isn't laid out as below, is dropped without a reply.

## Requests and replies
A request's fields begin with an id (4) of the client's choosing and a token (8). Its reply's fields begin with the same id. If no reply comes, send the request again.

The token shows that the sender's address isn't forged. Send 0 at first. A request without a good token does nothing, and its reply is a token to repeat it with. A token works for five to ten minutes, from the address and port that it was sent to.

| Kind | Request | Further fields | Reply |
|-|-|-|-|
| 0x01 | ask for a listing | movie (2), counting from 0 in order of title | listing |

| Kind | Reply | Further fields |
|-|-|-|
| 0x80 | token | token (8) |
| 0x81 | listing | number of movies (2), bytes in this one (8), title |
| 0xfe | refused | reason (1): 1 for no such movie |
