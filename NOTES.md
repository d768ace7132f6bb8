# Notes

## Open questions
- **Should a board that's rejected on its greeting keep its old table?** Today it's left untouched, so it may still boot older firmware, even from a block that it has just listed as bad. The alternative is to send `WITHDRAW` first.
- **Where do an unbroken section's spares go?** SPEC.md doesn't say. They follow its content in the same run, since the section couldn't use them anywhere else. So a spare that fails moves the whole section, or rejects the board if the section's start is fixed too.
- **Does each copy of a section get its own spares?** We assume so.
- **Is one wrong read-back enough to give up on a block?** We assume so, and don't retry. A good block that's retired costs less than a weak one that's shipped.
- **Can a board have thousands of retired blocks?** We assume not. A greeting plans once for each, which takes up to about 7 ms if 16 unbroken copies have to make way for each other. That slows every other board, and goes on even if the board hangs up. A cap would bound it, but would reject some boards that fit.

## Rules that must always hold
1. Nothing is placed in a block that's known to be bad, and no such block is erased or written.
2. Every copy of every section has its own blocks and all of its spares, begins at its fixed start if it has one, and is in one run if it has to be unbroken.
3. The layout table is committed only after all the content that it points to, and the table itself, has been read back correctly, and every page of every spare has been read back blank.
4. A verified page that hasn't moved isn't sent again.
5. A board is rejected only if no layout fits it, and it's told why.
6. A board that keeps answering always ends up bootable or rejected.
7. While the server runs, a block that it has seen fail on a board is never in a layout that it commits on that board, however often the connection drops.
8. By itself, a drop between a failure and its `RETIRE` changes neither the board's final layout nor its verdict, and no verified page that hasn't moved is sent again.

## Other rules
- Rule 4 has two exceptions, since flash is erased a block at a time. A block of the table that has changed is written again, including its pages that are the same. And if a board reconnects with a wrong page in a block, as after a write that was cut short, that block's good pages are sent again too.
- A section that isn't unbroken may have its blocks in any order, and a fixed start binds only its first block.
- A failed block is replaced from the free blocks, and never from a section's spares. If there's no free block, the board is rejected.
- A failure moves no other section if the one that it's in, and the table, fit in the blocks that the others leave. Failing that, a run goes where it pushes out the fewest blocks, counting spares and the table, unless that leaves no room for another run. Other runs move only if it wouldn't fit otherwise, and then the longest get the first chance to stay.
- The table may go anywhere. It has one copy and no spares, and is unbroken.
- A board that's rejected after its download has begun has no committed table.
- A new connection doesn't end an older one with the same serial. Each retires every failure that either sees, so a board that answers on both may be told to retire a block twice. A failure that arrives after `DONE` waits for the board's next download.
- A rejection's reason counts every block that the board lists, even those retired after the one that was too many. But if a remembered failure is the one too many, the reason is as of that one, and the later ones are retired before it's given.
- Each page is verified once in a connection. Later damage to it is noticed only if the board reports it.
- Within a connection, a spare that has passed isn't erased or read again for as long as its block stays a spare, even if the run around it shifts. Each new connection erases and reads every spare.
- Blocks that the layout doesn't use aren't erased, so they may still hold older content.
- A shutdown gives downloads two seconds, and then drops them. Those boards can resume later.
- An image needs at least one section, and no section may be empty.
