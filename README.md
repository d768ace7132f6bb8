# Images Around Bad Blocks

A TCP server that fits a firmware image around each board's bad flash blocks. It sends the pages, checks what the board reads back, checks that the spares are blank, and commits a layout table last. If another block fails on the way, it moves what was there and writes the table again. Each board ends up bootable, or is told why it's rejected. A board that loses its connection carries on where it stopped.

PROTOCOL.md has what a board has to do, and NOTES.md has the rules that must always hold and the finer ones.

## Try it
Build the server and a simulated board, and start the server:

    stet build
    stet build demo/main.stet -o tmp/board
    tmp/main --listen 127.0.0.1:9000 --image demo/image

This board reports blocks 3 and 12 as bad, and its block 5 fails in the middle of the kernel:

    $ tmp/board --server 127.0.0.1:9000 --bad 3 --bad 12 --weak 5
    43 pages sent, blocks retired: [5]
    DONE
    boot 1: blocks [0, 1], spares []
    boot 2: blocks [8, 9], spares []
    kernel 1: blocks [17, 18, 19], spares [20]
    files 1: blocks [2, 10, 11, 13], spares [14, 15]

This one can't be saved:

    $ tmp/board --server 127.0.0.1:9000 --weak 1
    5 pages sent, blocks retired: [1]
    REJECTED fixed-block boot copy 1 needs block 1, which is bad

If a connection drops between a failure and its `RETIRE`, the server remembers the block by the board's serial, and retires it when the board comes back. Nothing is written to disk, so a restart forgets these failures, and such a block may then be shipped if it happens to work. A board that never comes back takes about 150 bytes until then, since they never expire, and if those fill the server's memory, it drops new boards with no verdict.

A failure is forgotten two minutes after the board last confirmed its `RETIRE` or listed it, since a greeting that was sent earlier may still be on its way. **A new chip that greets under an old serial within those two minutes is told to retire the old chip's failures,** and may be rejected for them. And a greeting that's held up for longer can get a retired block committed. The simulated board takes a new serial at each run, unless it's given `--serial`.

When a board greets again, its older connections get no more commands and no verdict. **A command that's already on its way can't be called back,** so the board has to ignore it, as PROTOCOL.md says. One that carries out an older connection's `WITHDRAW`, `ERASE`, `WRITE` or `COMMIT` may get `DONE` and not boot, or boot from a bad block.

The server takes as many boards at once as fit in half of its memory, and in 70% of it together with the image, and tells others that it's full. `STET_MEMORY=2G` sets that memory, which is otherwise the machine's. **If the image leaves no room for one board, the server exits with 2 before it listens.** So an image can be about two thirds of the memory, or less if its pages are tiny. In 512 MiB, with 4,096 blocks of 64 pages of 2,048 bytes, a small image leaves room for about 200 boards, one of 300 MiB for about 30, and one of over 335 MiB is refused. While it's loaded, an image briefly takes twice its size whatever `STET_MEMORY` says, so the machine needs that much.

There's no cap on retired blocks, but the server plans once for each when a board greets. Thousands of them can make a greeting slow, and hold up other boards meanwhile.

There's no sign-in, so anyone who can connect can read the firmware. Listen only on the assembly line's own network.

## An image
An image is a folder with the sections' files and an image.json, such as:

```json
{
  "chip": {"blocks": 24, "pages_per_block": 4, "page_size": 64},
  "sections": [
    {"name": "boot", "file": "boot.txt", "copies": 2, "starts": [0], "unbroken": true},
    {"name": "kernel", "file": "kernel.txt", "unbroken": true, "spares": 1},
    {"name": "files", "file": "files.txt", "spares": 2}
  ]
}
```

| Field | Meaning | Default |
|-|-|-|
| `file` | The section's file, which has to be inside the image's folder. Its path can't have `..` | |
| `copies` | How many copies to write, each in blocks of its own | 1 |
| `starts` | The block where the first copy has to begin, then the second, and so on. Other copies may begin anywhere | none |
| `unbroken` | Each copy and its spares have to be in consecutive blocks | false |
| `spares` | How many good, erased blocks to keep for each copy | 0 |
| `slots` | The blocks where the boot ROM looks for a copy, in the order that it tries them | none |
| `min_copies` | With `slots`, the fewest copies that a board may ship with, from 1 to `copies` | `copies` |

A chip may have up to 16,384 blocks, of up to 1,024 pages of up to 16 KiB. A section may have up to 255 copies, and at most 16 copies in an image may be unbroken over several blocks with no fixed start or slots. The server reads the image into memory when it starts, and exits with 2 if it's invalid, too large for the memory, or wouldn't fit a perfect chip.

### Slots
One bad block at a fixed start rejects a board. With slots, the copies go wherever the ROM can still find them:

```json
{"name": "boot", "file": "boot.txt", "copies": 2, "min_copies": 1, "slots": [0, 2, 4], "unbroken": true}
```

A slot is the run of blocks that one copy and its spares would fill, and it's good if none of them is known to be bad. The copies go in the first good slots of the list, and are numbered in that order, again after each failure. A board with fewer good slots than `min_copies` is rejected. One that's only short of `copies` gets `DONE`, and the log says `board b7 is bootable, with 1 of 2 copies of boot`.

A section with slots has to be unbroken, with no `starts` and at least as many slots as copies. A slot can't pass the chip's end, or overlap another slot or a block that a fixed start binds.

Nothing else goes in a slot, even an empty or damaged one. In a slot with no copy, the first block is erased and read back blank, and the others are left alone. **A first block that's bad isn't touched,** so it may still hold older firmware or an abandoned copy, which a ROM that can read it may start.

### Pages that are all ff
A page can be programmed only once between erases, and a file system such as UBI leaves pages as ff to fill later. So a page that's all ff, in any section or in the table, is never written. Its block is erased if it needs that, and the page is read back blank before the commit, so skipping it saves a write but not a round trip. The layout and the table are the same as if it had been written.

The pages after the end of a section or the table, in its last block, are treated in the same way. So older content there gets the block erased and its good pages sent again, and a file system finds the rest of its block blank.

**A read can't tell an erased page from one that an earlier server programmed with ff.** So a board that already holds the image is left as it is, with any such pages still programmed. The same goes for any block that has the first of its pages and reads as ff after them, which is finished without an erase. To be rid of such pages, erase the board's good blocks before it connects.

## What's proved, and what isn't
The numbers are those of the rules in NOTES.md.

**Proved,** for every image and every board:
- **The image.** Every layout is for the sections, copies, starts, runs, spares and slots that were decoded from image.json, and for the bytes that were read from the sections' files.
- **Bad blocks (1).** No copy, spare or table is put in one. Every block that a board lists, reports, reads back wrong after a write, or shows not to be blank as a spare or in a skipped page, is counted as bad for the rest of the connection, and isn't erased, written or committed as the table.
- **The layout (2).** No block is used twice, and each copy has all its spares, its fixed start and its unbroken run. This is also checked on every layout as the server runs.
- **Slots (2, 3).** A section's copies are in its first good slots, numbered in order. A board has as many as those allow, up to `copies` and never fewer than `min_copies`, and has every copy of the other sections. Nothing else is put in a slot. At the commit, each empty slot's first block is bad or has been read back blank, and what's said below of spares goes for that block too. A copy leaves its slot only if that slot fails, and such a failure moves nothing outside the slots.
- **The commit (3).** A download begins by withdrawing any older table. It commits only when every page of the sections and the table, written or skipped, has been read back correctly, and the rest of their last blocks and every page of every spare have been read back blank. The table is the one that PROTOCOL.md gives for that layout. The board is told `DONE` only once it has confirmed the commit.
- **The flash (3, 4).** Whatever the flash held before, a page is written only if it and every later page of its block are all ff beforehand. At the commit, the sections and the table are on the flash, and the rest of their last blocks and each spare are blank.
- **Pages of ff (4).** No write carries a page that's all ff, counting a last page's padding. Any other page is written whole, and only after those before it in its block have been verified.
- **Sending once (5).** Within a connection, a section's page that was sent and verified isn't sent again, nor its block erased, for as long as it stays in that block. A spare that has passed isn't erased or read again while its block stays a spare. A board that reconnects with the same bad blocks, and with those that it has retired in order, gets the layout that it had. If a block then begins with the right pages and is blank after them, it isn't erased, and those pages aren't sent.
- **Rejections (6).** The planner gives up only if a section has too few good slots, or if no layout at all fits the board. A reply gets a block retired only if it shows that the block has failed. `too-few-slots` names the first such section, with the right count. `too-few-blocks` has the right counts for an image with no slots. `fixed-block` names a block that the copy has to have, and calls it bad only if it is.
- **An ending (6).** Nothing that a board sends makes its connection panic, and the planner always finishes. A download takes just the replies that the protocol allows, and can take only finitely many before it's committed or rejected.
- **Remembered failures (7).** A connection enters each failure in the server's ledger before it sends anything more, and starts its two minutes only when the board lists it or confirms its `RETIRE`. It reads, erases, writes, commits or says `DONE` only when it counts as bad every block that the ledger has for it. The ledger keeps each failure until those two minutes are over, passes each to all of that serial's open connections, and changes nothing for any other serial.
- **Older connections (8).** Before each command or verdict, and after its last read, a connection finds that its serial hasn't greeted on a newer one. A whole greeting for the right chip is entered in the server's roster before it's planned for, and nothing less is. The roster then counts just that serial's older connections as replaced, for as long as they're open.

**Where the proofs stop:**
- They suppose that the board reads back what's there, that no page changes unless its block is reported, and that an erase that it confirms has worked, unless it's a spare's.
- They also suppose that the board obeys only its newest connection, as PROTOCOL.md asks.
- They're about commands and replies as values. A connection is proved to start its download from the two lists that it parsed, and to pass on the download's commands and the parsed replies unchanged. All else that it sends before a verdict is `RETIRE` for failures that came after a fatal one. Turning those values into lines and back is proved only not to panic. That a connection doesn't reject a board or send `ERROR` without cause is only tested.
- The ledger, the roster and the connection are proved separately. The few lines that join them are only tested, including that they add no block to those that have failed, and that no greeting comes between a look at the roster and the send.
- They don't cover time or memory, and they trust Stet's libraries and the host's sockets. A connection is dropped with no verdict after a minute's silence, at a shutdown, or if it passes its limits on memory or processor time.

**Only tested:**
- Decoding image.json, and which images are refused at the start.
- The protocol's lines and the whole of a download. A simulated board that shares no code with the server boots from the results, with each block failing at each command, and the power cut at each command. Generated runs mix failures, cuts, torn writes and erases, stuck bits, an older image, slots and pages of all ff, and a brute-force search judges each rejection.
- Just which writes, erases and layout a board gets for an image with pages of all ff, and that it resumes there after a cut at any command.
- That a drop before a `RETIRE` changes no write, layout or verdict (7), which is compared with a board that stays connected. Also which failures a greeting of any age is told to retire, and in what order, which is compared with a model, and that a late one on an old connection reaches the new one at every command.
- What an older connection is told, and what the log says of it. Generated runs cross a board's greetings, replies and failures on many connections, and its newest has to get a verdict.
- The words of a rejection, the longest run that it gives, and which runs it blames. Also that `too-few-slots` comes before the other reasons, taking the slots out of the counts in `too-few-blocks`, and the log line of a board that's short of copies.
- That the other sections and the table go just where they would if the slots' blocks were bad, and that a failure in an empty slot costs no other command.
- That a failure moves no other section when there's room without that, which is compared with a search of every placement on small chips.
- Restarts, slow boards, many boards at once, a full server, images at the limit of the memory, the largest chip and table, the most slots, and an empty file system on a 128 MiB chip.
