# Reviews

## 2027-01-09, of 6eed818
One bug was found. Everything here was seen in the built server, with a board written apart from the demo's. In a pattern, a letter is a page of 64 of that letter, and `-` is a page of ff. 9/2 means page 2 of block 9.

### Bugs
**1. A block's pages can be written out of order, with no erase between.**

Input: root.bin is `A--D AAAA`, data.bin is `AB`, and image.json is

```json
{
  "chip": {"blocks": 24, "pages_per_block": 4, "page_size": 64},
  "sections": [
    {"name": "root", "file": "root.bin", "unbroken": true},
    {"name": "data", "file": "data.bin"}
  ]
}
```

A blank board connects once, and its blocks 1 and 2 read back wrong, as with `tmp/board --weak 1 --weak 2`. So root moves from [0, 1] to [4, 5], and then data moves from 2 to 0.

The right answer: block 0 is erased before its page 1 is written, since its page 3 has been programmed. PROTOCOL.md says "A block's pages are written in rising order", and the ticket on pages of ff says so too. Real NAND may corrupt pages that are programmed in another order.

What the program did: block 0 got `ERASE 0`, `WRITE` 0/0, `WRITE` 0/3 and later `WRITE` 0/1, with no other erase. The board got `DONE`, with `AB-D` in block 0. The demo's board doesn't check the order, so it shows only the `DONE`.

An update does it with no failure at all. Flash the demo's image with a files.txt of `A--D`, and then with one of `AB`. The second download sends block 8 just `READ` 8/0, `READ` 8/1 and `WRITE` 8/1.

### For the owner to decide
Each of these was tried, and could hurt a user. The documents named all but the first, at least in part.

1. **Older content can stay after a section's end, in its last block.** Flash a files.txt of `ABCD`, and then one of `A`: the board gets `DONE`, and block 8 still holds `ABCD`. After `-BCD` and then `-`, a section that's all ff has a block that holds `-BCD`. The table's length and checksum are right, but a file system that takes the rest of its block as blank would find old data there.
2. **A board that obeys a command from a connection that it has left can get `DONE` and not boot.** The old connection's `ERASE 0` was carried out after the new one had verified block 0. The new one committed and said `DONE`, with the first boot block blank. The proofs suppose that no board does this, but PROTOCOL.md doesn't forbid it, and NOTES.md warns only of a block being retired twice.
3. **Anyone who knows a serial can have that board rejected for good.** A stranger greets with it, answers `FAIL 0`, and hangs up on the `RETIRE`. The real board then gets `WITHDRAW`, `RETIRE 0` and `REJECTED fixed-block`, and is rejected at every later greeting. Two boards that share a serial would do the same. README.md's warning about sign-in speaks only of reading the firmware.
4. **A block that has failed can be shipped.** A board answered `WRITE` 3/1 with `FAIL 3`, and dropped before its `RETIRE`. After a restart of the server, it got `DONE` with the kernel in [2, 3, 4]. It got the same with no restart, when the `FAIL 3` reached the old connection after the new one's `DONE`. The log then says "bootable" and "unfinished", and doesn't name the block.
5. **Older firmware can stay in the slot that the ROM tries first.** With slots [0, 2, 4], a board that was flashed and later listed block 0 as bad got `DONE` for a new image, and kept the whole old copy in [0, 1].
6. **A page that an earlier server programmed with ff can be programmed again.** A block that read as `A---`, where `AB` belongs, had its page 1 written with no erase.
7. **An image that nearly fills the memory isn't refused.** With `STET_MEMORY=512M`, one of 400 MiB works. With 430 MiB the server says that it's listening, and resets the board's connection. With 460 MiB or more, the board had no answer in 70 seconds. The log does blame the memory.

### What else was tried
- About 250,000 boards, on 21,000 generated images with slots, fixed starts, runs, spares and pages of ff. They had failures, stuck bits, power cuts, torn writes and erases, and older images. A separate search judged each verdict and each refused image. Every bootable board's table, bytes, spares and slots were checked, and it got no write when it greeted again. That found only bug 1, and the first item above.
- Malformed lines, the largest numbers, CR LF, and lines on each side of 128 KiB.
- An image.json that's cut short, or has repeated, misspelled or extreme fields. Links to the folder, within it and out of it, and a file replaced while the server runs.
- 200 boards at once, a full server, a silent board, and a shutdown and restart during a download.
- A section of over 4 GiB, 16,000 sections with 200 failures, and greetings with up to 15,000 retired blocks. The slowest greeting took 2 seconds, and didn't hold up another board.

## 2027-01-09, second review, of 0667ea8
Two more bugs were found, and the code is as it was for the review above. In both, a board answers on an old connection after it has greeted on a new one, which NOTES.md and PROTOCOL.md allow. Everything here was seen in the built server, with the demo's image unless another is given.

### Bugs
**1. A block that the server has seen fail, and the board has retired, is committed if a greeting crosses the `OK` for its `RETIRE`.**

Input: a blank board with no bad blocks does this.
1. On its first connection, it answers `WRITE` 9/0 with `FAIL 9`. The server sends `RETIRE 9`.
2. Before it takes that line, it opens a second connection and greets, with both lists empty, as they still are.
3. It then takes the `RETIRE 9`, records it and says `OK`. That's the last thing that it says on the first connection.
4. It answers every command on the second connection, and block 9 now happens to work.

The `OK` has to be read before the greeting. To see it every time, hold the greeting back until the server has answered the `OK`, as one lost packet would. It needs no delay on a busy server: with the greeting sent first, on loopback, it happened to 388 of 1,000 boards while 24 others were downloading, and to none of 1,000 on an idle server.

The right answer: files in [8, 15, 10, 11], as the board gets when the greeting is read first. Rule 7 says that a block that the server has seen fail is never in a layout that it commits on that board. NOTES.md also says that each connection retires every failure that either sees.

What the program did: the second connection sent no `RETIRE`. It sent `ERASE 9` and wrote all four of its pages, committed files in [8, 9, 10, 11], and said `DONE`, with 9 in the board's list of retired blocks. The log says "bootable", and doesn't name the block.

**2. An old connection writes and commits a block that the board has since listed as bad.**

Input: a blank board greets with empty lists, confirms `WITHDRAW`, and leaves `READ` 0/0 unanswered. It greets on a second connection with `BAD 9`, and gets `DONE` with files in [8, 10, 11, 12]. Within the minute, it answers the `READ` on the first connection, and every command after it.

The right answer: block 9 is never erased, written or committed, whether the old connection avoids it or ends. SPEC.md and rule 1 say that nothing is placed in a block known to be bad. An old connection that wakes up does avoid a block that failed on the newer one.

What the program did: the first connection sent `ERASE 9` and wrote all four of its pages. It committed a table with files in [8, 9, 10, 11] in place of the good one, and said `DONE`.

### For the owner to decide
Each of these was tried, and isn't in the list above.

1. **A board on a link that keeps dropping may never finish.** README.md says that it carries on where it stopped, but each connection first reads every finished page again, and erases and reads every spare. A board whose link lasted 50 commands was still unfinished after 200 connections, and its spare block 5 had been erased 200 times. With 55 commands it finished in five.
2. **The log's last word on a board can be "bootable" when it has no table.** A board's `OK` for `COMMIT` was held up. It reconnected, confirmed `WITHDRAW` and dropped, and then the `OK` arrived. The log says "unfinished" and then "bootable".
3. **With a large image, the server takes more boards than it can serve.** This goes with item 7 above. With `STET_MEMORY=512M` and a 380 MiB image for 4,096 blocks of 64 pages of 2,048 bytes, the 134th board was reset, and wasn't told that the server is full. A block then failed on each of the other 133, and 14 of them were reset with no verdict. With 300 MiB, all went as README.md says.
4. **A failed update leaves a board that had booted with no table.** A flashed board greeted again, answered `READ` 1/0 with `FAIL 1`, and was rejected after its `WITHDRAW`. One that listed `BAD 1` instead was rejected and kept its table.
5. **Greeting again wipes what a board has put in its spares,** though README.md says that a board that already holds the image is left as it is. A page in spare 12 was erased, with no `WRITE` and a plain `DONE`.
6. **A remembered failure outlives its chip.** A board answered with `FAIL 0` and dropped before the `RETIRE`. With a new, perfect chip and the same serial, it got `RETIRE 0` and `REJECTED fixed-block`.
7. **Anyone who knows a serial can make the server forget its failure.** After a board's `FAIL 9` and a drop, a stranger greeted as that board with `BAD 9`. The real board then got `DONE` with files in [8, 9, 10, 11].
8. **Hundreds of retired blocks can make a greeting slow,** where README.md says thousands. With 16 unbroken sections that fill 97% of 16,384 blocks, and blocks 0 to 299 retired in order, a greeting took 6 seconds. Another board got only 50 commands a second meanwhile.

### What else was tried
Nothing else turned up in these.
- NOTES.md's rules on what a failure moves, judged by a separate search after about 500,000 failures on chips of 20 to 70 blocks. About 25,000 of them moved another section or copy, and in 10,000 a run had to make way. No section's page was sent again to a block that had kept its place.
- About 27,000 boards that obey only their newest connection, while 60,000 of their replies, over half of them failures, arrive late on older ones.
- A `FAIL` followed at once by a close, a half close or a reset, 1,000 times each, and one that's cut off in the middle of its line.
- The last ticket's "exactly as today": 2,900 boards with failures and drops got the same lines from this server as from that of 88c32e5.
- Packets of Ethernet's size and smaller, with pages of up to 16 KiB. Hex in upper case, tabs between words, and a wrong chip's greeting sent a line at a time. That board gets its verdict unless it pauses for over two seconds, when the connection is closed under it.
- Odd names for the image's folder and files, a byte order mark, and starts and slots past the chip's end.
- 45,000 connections that each retire a block and drop, after which the server's memory hadn't grown.
