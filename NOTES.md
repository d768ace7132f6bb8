# Notes

## Rules that must always hold
1. **Bad blocks.** Nothing is placed in a block that's known to be bad, and no such block is erased or written.
2. **The layout.** Every copy has its own blocks and all of its spares, begins at its fixed start if it has one, and is in one run if it has to be unbroken. A bootable board has every copy of a section without slots. Of a section with slots, it has as many as its good slots allow, up to `copies`, and never fewer than `min_copies`. Nothing else is in a slot.
3. **Reading back.** The layout table is committed only after every page of the sections and of the table has been read back correctly, whether it was written or skipped. By then the rest of their last blocks, every page of every spare, and the first block of each empty slot, unless that's known to be bad, have been read back blank.
4. **Writing.** Between erases, a block's pages are written in rising order. No `WRITE` carries a page that's all ff, counting a short last page's padding.
5. **Sending once.** A verified page that hasn't moved isn't sent again, even after a drop. There are two exceptions, since flash is erased a block at a time. A block of the table that has changed is written again, including its pages that are the same. And if a block turns out to have a wrong page, as after a write that was cut short, or older content after its section's end, that block's good pages are sent again too.
6. **A verdict.** A board that keeps answering on its newest connection always ends up bootable or rejected. It's rejected only if no layout fits it, and it's told why.
7. **Remembered failures.** A board is never committed with a block that the server still remembers as failed, however often the connection drops. While the server runs, it remembers a failure until two minutes after the latest time that the board confirms its `RETIRE` or lists it. By itself, a drop between a failure and its `RETIRE` changes neither the board's final layout nor its verdict.
8. **Older connections.** Once the server has read a whole greeting for the right chip, that serial's older connections get no more commands and no verdict. So a board is never committed with a block that its newest greeting lists.
9. **Memory.** A server that listens has the memory to serve every board that it takes, and tells the others that it's full.

## Other rules

### Images
- An image needs at least one section, and no section may be empty.
- `"slots": []` is refused, as fewer slots than copies. `"starts": []` fixes nothing, so it may stand beside slots.

### Where things go
- A section that isn't unbroken may have its blocks in any order, and a fixed start binds only its first block.
- An unbroken section's spares follow its content in the same run. So a spare that fails moves the whole section, or rejects the board if the section's start is fixed too.
- The table may go anywhere. It has one copy and no spares, and is unbroken. It keeps the blocks that it would need with every copy, so it moves if one of them fails, even one that it doesn't reach.
- A failed block is replaced from the free blocks, and never from a section's spares. If there's no free block, the board is rejected.
- A failure moves no other section if the one that it's in, and the table, fit in the blocks that the others leave. Failing that, a run goes where it pushes out the fewest blocks, counting spares and the table, unless that leaves no room for another run. Other runs move only if it wouldn't fit otherwise, and then the longest get the first chance to stay.

### Reads and erases
- One wrong read-back retires a block, with no retry. That includes a skipped page that isn't blank after its block's erase.
- Each page is verified once in a connection, even if its copy's number changes, and later damage to it is noticed only if the board reports it. The reads that decide whether a block needs an erase verify only the pages before its first missing one, so a skipped page after that is read again in its turn.
- A block whose pages are all ff is content, and not a spare. So it's erased only if one of them is wrong.
- Blocks that the layout doesn't use, or that a shorter table doesn't reach, aren't erased. They may still hold older content.

### Rejections
- A board that's rejected on its greeting is left untouched, so it may still boot older firmware. Its remembered failures stay, and only those that it has listed expire.
- A rejection's reason counts every block that the board lists, even those retired after the one that was too many. But if a remembered failure is the one too many, the reason is as of that one, even if the later ones leave too few slots, and those are retired before it's given.

### Connections
- A failure that the board hasn't confirmed or listed since the server learned of it never expires, even if an earlier greeting listed the block. Listing a block that the server doesn't remember makes it remember nothing.
- A connection retires every failure that was remembered when its `HELLO` was read, even one that's forgotten before its turn comes.
- Connections are older or newer by when they opened, and not by when their greetings were read. So a late greeting on an older one gets `ERROR the board has connected again`, and its lists count for nothing on the newer.
- An older connection stays open until its next line, or a minute's silence. Even a malformed reply there gets that `ERROR`, and the log says `unfinished` of it, whatever the newest connection has done.
- A shutdown gives downloads 3.4 seconds, and then drops them with no verdict. Those boards can resume later.
