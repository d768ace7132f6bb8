# Notes

## Open questions
- If a board confirms or lists a failure more than once, which time do its two minutes run from? The server takes the latest, since that never forgets too soon. So under one serial, each new chip that comes within two minutes of the last is told to retire the block too.

## Rules that must always hold
1. Nothing is placed in a block that's known to be bad, and no such block is erased or written.
2. Every copy that a board has of a section has its own blocks and all of its spares, begins at its fixed start if it has one, and is in one run if it has to be unbroken.
3. The layout table is committed only after all the content that it points to, and the table itself, has been read back correctly, and every page of every spare has been read back blank.
4. A verified page that hasn't moved isn't sent again.
5. A board is rejected only if no layout fits it, and it's told why.
6. A board that keeps answering on its newest connection always ends up bootable or rejected.
7. A board is never committed with a block that the server still remembers as failed, however often the connection drops. While the server runs, it remembers a failure until two minutes after the board confirms its `RETIRE` or lists it.
8. By itself, a drop between a failure and its `RETIRE` changes neither the board's final layout nor its verdict, and no verified page that hasn't moved is sent again.
9. At a commit, every slot holds a verified copy of its section, or has a first block that's known to be bad or has been read back blank. Nothing else is in a slot.
10. A bootable board has as many copies as its good slots allow, up to `copies`, and never fewer than `min_copies`. It has every copy of a section without slots.
11. No `WRITE` ever carries a page that's all ff, counting a short last page's padding. Rule 3 covers such a page too, so it's read where it would have been written.
12. Once the server has read a whole greeting for the right chip, that serial's older connections get no more commands and no verdict. So a board is never committed with a block that its newest greeting lists.
13. Between erases, a block's pages are written in rising order.
14. At a commit, the rest of each section's last block, and of the table's, has been read back blank.
15. A server that listens has the memory to serve every board that it takes, and tells the others that it's full.

## Other rules
- Rule 4 has two exceptions, since flash is erased a block at a time. A block of the table that has changed is written again, including its pages that are the same. And if a block turns out to have a wrong page, as after a write that was cut short, or older content after its section's end, that block's good pages are sent again too.
- A section that isn't unbroken may have its blocks in any order, and a fixed start binds only its first block.
- Each copy of a section has its own spares. An unbroken section's follow its content in the same run, so a spare that fails moves the whole section, or rejects the board if the section's start is fixed too.
- One wrong read-back retires a block, with no retry. That includes a skipped page that isn't blank after its block's erase.
- The pages after the end of a section or the table, in its last block, count as skipped pages in every rule here.
- A block whose pages are all ff is content, and not a spare. So it's erased only if one of them is wrong.
- There's no cap on a board's retired blocks.
- A failure that the board hasn't confirmed or listed since the server learned of it never expires, even if an earlier greeting listed the block. Listing a block that the server doesn't remember makes it remember nothing.
- A connection retires every failure that was remembered when its `HELLO` was read, even one that's forgotten before its turn comes.
- A failed block is replaced from the free blocks, and never from a section's spares. If there's no free block, the board is rejected.
- A failure moves no other section if the one that it's in, and the table, fit in the blocks that the others leave. Failing that, a run goes where it pushes out the fewest blocks, counting spares and the table, unless that leaves no room for another run. Other runs move only if it wouldn't fit otherwise, and then the longest get the first chance to stay.
- The table may go anywhere. It has one copy and no spares, and is unbroken.
- A board that's rejected on its greeting is left untouched, so it may still boot older firmware. Its remembered failures stay, and only those that it has listed expire.
- A board that's rejected after its download has begun has no committed table.
- Connections are older or newer by when they opened, and not by when their greetings were read. So a late greeting on an older one gets `ERROR the board has connected again`, and its lists count for nothing on the newer.
- An older connection stays open until its next line, or a minute's silence. Even a malformed reply there gets that `ERROR`, and the log says `unfinished` of it, whatever the newest connection has done.
- A failure that arrives after `DONE` waits for the board's next download.
- A rejection's reason counts every block that the board lists, even those retired after the one that was too many. But if a remembered failure is the one too many, the reason is as of that one, even if the later ones leave too few slots, and those are retired before it's given.
- Each page is verified once in a connection, and isn't read a second time before the commit. Later damage to it is noticed only if the board reports it. The reads that decide whether a block needs an erase verify only the pages before its first missing one, so a skipped page after that is read again in its turn.
- Within a connection, a spare that has passed isn't erased or read again for as long as its block stays a spare, even if the run around it shifts. Each new connection erases and reads every spare. The same goes for the first block of a slot with no copy.
- Blocks that the layout doesn't use aren't erased, so they may still hold older content. Nor are an empty slot's blocks after its first, or the blocks that a shorter table doesn't reach.
- A shutdown gives downloads two seconds, and then drops them. Those boards can resume later.
- An image needs at least one section, and no section may be empty.
- A copy that stays in its slot isn't sent or read again, even if its number changes.
- A failure in a slot moves nothing outside the slots, and one in a slot with no copy leaves the table as it is.
- The table keeps the blocks that it would need with every copy. So it moves if one of them fails, even one that it doesn't reach.
- `"slots": []` is refused, as fewer slots than copies. `"starts": []` fixes nothing, so it may stand beside slots.
