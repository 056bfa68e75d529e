# Notes

## Open questions
- **How short is "a short wait"?** SPEC.md gives no number, so the operator sets one with `--max-wait`, which is 10 minutes by default. The server won't start unless it has the channels to keep to that for every movie.
- **Should a plan outlive a restart?** Today it doesn't. A restart loses packets in any case, and SPEC.md promises nothing then. Every plan and piece names its run of the server, so a cabin can tell, and ask again.
- **What if the server itself is held up?** Nothing can then send a piece on time, so rule 1 is taken to allow for a delay of 100 ms. A longer one is logged, and playing movies stall for as long. Cabins aren't told of it, so a player has to wait for a late segment. Allowing for more would lengthen every wait by as much.
- **Who may subscribe?** SPEC.md speaks of one distribution box, so only the address in `--box` may. Anyone who can reach the server may ask for a plan, under any cabin's number. So one caller can outvote the ship, and make the other movies wait for up to `--max-wait`. The alternative is to give cabins credentials, or to count by address.
- **Should the server stand up to any flood?** Today requests share one core with the channels. A flood loses some of the box's renewals, and stalls the movies if the channels need over about a quarter of the core, as 256 of the default size did. The alternative is a port and a core of their own for the cabins, or a firewall that limits them.
- **Should it refuse to listen on every address?** Today it accepts `0.0.0.0` and `::`. If the box then calls one of several addresses, datagrams from over 16,384 other senders can change the address that the pieces come from. A box with a connected socket loses them until its next renewal. Listening on the exact address avoids that.

## Rules that must always hold
1. If no packet is lost, my plan brings me every segment before it has to play, whenever I join.
2. My plan keeps working, however the channels are reassigned after I got it.
3. No channel carries two segments in one slot.
4. I never wait longer than the ship's limit, however unpopular my movie is.
5. The buffer that my plan names is enough.
6. I'm never shown a damaged segment.
7. Nobody is sent a stream that they didn't ask for.

## Other rules
- A movie's popularity is the number of cabins whose latest request in the last hour was for it, plus one. The channels are divided afresh each minute, and a tie goes to the title that sorts first.
- A movie gets at most 10 channels, and fewer if it's too short to use them. Channels that no movie can use are silent.
- A cabin waits at least two slots.
- The server reads every movie through before it listens. It leaves out hidden files and subfolders, and doesn't see a movie that's added later. A link to nothing is left out too, but one that leads out of the folder stops it from starting.
- It won't start with no movies, an empty one, too few channels for `--max-wait`, or a `--max-wait` that even 10 channels can't meet. It says which, and exits with 1.
- `--channels` times `--segment-bytes` may be at most 1 GiB, since two slots are kept in memory. A bad option exits with 2.
- A segment that has changed on disk or can't be read isn't sent, and a read gives up after 30 seconds. Its channel is silent for that slot, and the log names the first such segment in each slot.
- The disk has a whole slot to read the next one. If it takes longer, the server falls behind.
- A delay of up to 100 ms makes no piece late, whatever the slot's length. PROTOCOL.md's grace sees to that, and counts toward `--max-wait`.
- If the server falls more than 100 ms behind, it puts the whole timetable off by that delay, and logs it. No segment is skipped, but every playing movie, and every wait that was already told, is held up by as much.
- A subscription lasts 30 seconds unless it's renewed. Time by which the timetable is put off doesn't count.
- Requests that come faster than the server can answer are dropped. While a renewal is due or nobody is subscribed, it drops more of the cabins', so as to hear the box.
- A lost piece isn't sent again on request. `watch` leaves its segment out, says so, and exits with 1 at the end. If every channel is silent, it waits 30 seconds longer first.
- `watch` doesn't unsubscribe when it's interrupted, so it holds one of the four places until its subscription lapses.
