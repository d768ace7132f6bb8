# Reviews

## 2027-01-09, of 6eed818
One bug was found. Everything here was seen in the built server, with a board written apart from the demo's. In a pattern, a letter is a page of 64 of that letter, and `-` is a page of ff. 9/2 means page 2 of block 9.

### Bugs
**1. A block's pages can be written out of order, with no erase between.**

Input: root.bin is `A--D AAAA`, data.bin is `AB`, and image.json is

```json
{
  "chip": {"blocks": 24, "pages_per_block": 4, "page_size": 64},
  "sections": [
    {"name": "root", "file": "root.bin", "unbroken": true},
    {"name": "data", "file": "data.bin"}
  ]
}
```

A blank board connects once, and its blocks 1 and 2 read back wrong, as with `tmp/board --weak 1 --weak 2`. So root moves from [0, 1] to [4, 5], and then data moves from 2 to 0.

The right answer: block 0 is erased before its page 1 is written, since its page 3 has been programmed. PROTOCOL.md says "A block's pages are written in rising order", and the ticket on pages of ff says so too. Real NAND may corrupt pages that are programmed in another order.

What the program did: block 0 got `ERASE 0`, `WRITE` 0/0, `WRITE` 0/3 and later `WRITE` 0/1, with no other erase. The board got `DONE`, with `AB-D` in block 0. The demo's board doesn't check the order, so it shows only the `DONE`.

An update does it with no failure at all. Flash the demo's image with a files.txt of `A--D`, and then with one of `AB`. The second download sends block 8 just `READ` 8/0, `READ` 8/1 and `WRITE` 8/1.

### For the owner to decide
Each of these was tried, and could hurt a user. The documents named all but the first, at least in part.

1. **Older content can stay after a section's end, in its last block.** Flash a files.txt of `ABCD`, and then one of `A`: the board gets `DONE`, and block 8 still holds `ABCD`. After `-BCD` and then `-`, a section that's all ff has a block that holds `-BCD`. The table's length and checksum are right, but a file system that takes the rest of its block as blank would find old data there.
2. **A board that obeys a command from a connection that it has left can get `DONE` and not boot.** The old connection's `ERASE 0` was carried out after the new one had verified block 0. The new one committed and said `DONE`, with the first boot block blank. The proofs suppose that no board does this, but PROTOCOL.md doesn't forbid it, and NOTES.md warns only of a block being retired twice.
3. **Anyone who knows a serial can have that board rejected for good.** A stranger greets with it, answers `FAIL 0`, and hangs up on the `RETIRE`. The real board then gets `WITHDRAW`, `RETIRE 0` and `REJECTED fixed-block`, and is rejected at every later greeting. Two boards that share a serial would do the same. README.md's warning about sign-in speaks only of reading the firmware.
4. **A block that has failed can be shipped.** A board answered `WRITE` 3/1 with `FAIL 3`, and dropped before its `RETIRE`. After a restart of the server, it got `DONE` with the kernel in [2, 3, 4]. It got the same with no restart, when the `FAIL 3` reached the old connection after the new one's `DONE`. The log then says "bootable" and "unfinished", and doesn't name the block.
5. **Older firmware can stay in the slot that the ROM tries first.** With slots [0, 2, 4], a board that was flashed and later listed block 0 as bad got `DONE` for a new image, and kept the whole old copy in [0, 1].
6. **A page that an earlier server programmed with ff can be programmed again.** A block that read as `A---`, where `AB` belongs, had its page 1 written with no erase.
7. **An image that nearly fills the memory isn't refused.** With `STET_MEMORY=512M`, one of 400 MiB works. With 430 MiB the server says that it's listening, and resets the board's connection. With 460 MiB or more, the board had no answer in 70 seconds. The log does blame the memory.

### What else was tried
- About 250,000 boards, on 21,000 generated images with slots, fixed starts, runs, spares and pages of ff. They had failures, stuck bits, power cuts, torn writes and erases, and older images. A separate search judged each verdict and each refused image. Every bootable board's table, bytes, spares and slots were checked, and it got no write when it greeted again. That found only bug 1, and the first item above.
- Malformed lines, the largest numbers, CR LF, and lines on each side of 128 KiB.
- An image.json that's cut short, or has repeated, misspelled or extreme fields. Links to the folder, within it and out of it, and a file replaced while the server runs.
- 200 boards at once, a full server, a silent board, and a shutdown and restart during a download.
- A section of over 4 GiB, 16,000 sections with 200 failures, and greetings with up to 15,000 retired blocks. The slowest greeting took 2 seconds, and didn't hold up another board.
