# Images Around Bad Blocks

This is a TCP server that puts firmware on boards on an assembly line. Each board's flash chip has its own bad blocks, so the server works out a layout for each board that avoids them. It sends the pages, checks what the board reads back, and commits a layout table last, which tells the board where everything is.

If another block fails on the way, the server tells the board to retire it, which means never to use it again. It then moves what was there and writes the table again. Each board ends up bootable, or is told why it's rejected. A board that loses its connection can connect again, and isn't sent the pages that it already has.

Read [Limits](#limits) before you use it on real boards. PROTOCOL.md says what a board has to do, and NOTES.md has the rules that must always hold and the finer ones.

## Try it
Build the server and a simulated board, and start the server with the demo's image:

    stet build
    stet build demo/main.stet -o tmp/board
    tmp/main --listen 127.0.0.1:9000 --image demo/image

It keeps running until you stop it with Ctrl-C, so run the boards in another terminal. This board reports blocks 3 and 12 as bad, and its block 5 fails in the middle of the kernel:

    $ tmp/board --server 127.0.0.1:9000 --bad 3 --bad 12 --weak 5
    43 pages sent, blocks retired: [5]
    DONE
    boot 1: blocks [0, 1], spares []
    boot 2: blocks [8, 9], spares []
    kernel 1: blocks [17, 18, 19], spares [20]
    files 1: blocks [2, 10, 11, 13], spares [14, 15]

This one can't be saved:

    $ tmp/board --server 127.0.0.1:9000 --weak 1
    5 pages sent, blocks retired: [1]
    REJECTED fixed-block boot copy 1 needs block 1, which is bad

Each run of the simulated board is a blank chip with a new serial, unless you give it one with `--serial`. The server logs how each board's connection ended.

To flash your own firmware, give `--image` a folder like the one below, and `--listen` an address that your boards can reach.

## An image
An image is a folder with the sections' files and an image.json, such as:

```json
{
  "chip": {"blocks": 24, "pages_per_block": 4, "page_size": 64},
  "sections": [
    {"name": "boot", "file": "boot.txt", "copies": 2, "starts": [0], "unbroken": true},
    {"name": "kernel", "file": "kernel.txt", "unbroken": true, "spares": 1},
    {"name": "files", "file": "files.txt", "spares": 2}
  ]
}
```

| Field | Meaning | Default |
|-|-|-|
| `file` | The section's file, which has to be inside the image's folder. Its path can't have `..` | |
| `copies` | How many copies to write, each in blocks of its own | 1 |
| `starts` | The block where the first copy has to begin, then the second, and so on. Other copies may begin anywhere | none |
| `unbroken` | Each copy and its spares have to be in consecutive blocks | false |
| `spares` | How many good, erased blocks to keep for each copy | 0 |
| `slots` | The blocks where the boot ROM looks for a copy, in the order that it tries them | none |
| `min_copies` | With `slots`, the fewest copies that a board may ship with, from 1 to `copies` | `copies` |

The server reads the image into memory when it starts. It exits with 2 if the image is invalid, is too large for the memory, or wouldn't fit a perfect chip. It also exits with 2 for a bad option, and with 1 if it can't listen.

### Slots
One bad block at a fixed start rejects a board. With slots, the copies go wherever the ROM can still find them:

```json
{"name": "boot", "file": "boot.txt", "copies": 2, "min_copies": 1, "slots": [0, 2, 4], "unbroken": true}
```

A slot is the run of blocks that one copy and its spares would fill, and it's good if none of them is known to be bad. The copies go in the first good slots of the list, and are numbered in that order, again after each failure. A board with fewer good slots than `min_copies` is rejected. One that's only short of `copies` gets `DONE`, and the log says `board b7 is bootable, with 1 of 2 copies of boot`.

A section with slots has to be unbroken, with no `starts` and at least as many slots as copies. A slot can't pass the chip's end, or overlap another slot or a block that a fixed start binds.

Nothing else goes in a slot, even an empty or damaged one. In a slot with no copy, the first block is erased and read back blank, and the others are left alone.

### Pages that are all ff
A page can be programmed only once between erases, and a file system such as UBI leaves pages as ff to fill later. So a page that's all ff, in any section or in the table, is never written. Its block is erased if it needs that, and the page is read back blank before the commit, so skipping it saves a write but not a round trip. The layout and the table are the same as if it had been written.

The pages after the end of a section or the table, in its last block, are treated in the same way. So older content there gets the block erased and its good pages sent again, and a file system finds the rest of its block blank.

## Limits

### Security
- **There's no sign-in, so listen only on the assembly line's own network.** Anyone who can connect can read the firmware.
- Anyone who knows a serial can have that board rejected, by reporting a failure in its name. They can also make the server forget the board's failure, by listing that block in a greeting.

### Updates and older content
- **A failed update leaves the board with no table,** since a download begins by withdrawing the old one. Only a board that's rejected on its greeting keeps its table.
- **Greeting again erases the spares,** and the first block of each empty slot. So a board that already holds the image is sent no page, but loses whatever it has put there.
- If an empty slot's first block is bad, it isn't touched. It may still hold older firmware or an abandoned copy, which a ROM that can read it may start.
- A read can't tell an erased page from one that an earlier server programmed with ff. So such pages stay programmed on a board that already holds the image. The same goes for any block that has the first of its pages and reads as ff after them, which is finished without an erase. To be rid of such pages, erase the board's good blocks before it connects.

### Dropped connections
- **A link that keeps dropping may never finish,** since each connection reads everything again. The demo's image never finished with 64 commands a link.
- A connection is dropped with no verdict after a minute's silence, at a shutdown, or if it passes its limits on memory or processor time.
- When a board greets again, its older connections get no more commands and no verdict. But a command that's already on its way can't be called back, so the board has to ignore it, as PROTOCOL.md says. **A board that carries out an older connection's `WITHDRAW`, `ERASE`, `WRITE` or `COMMIT` may get `DONE` and not boot,** or boot from a bad block.
- A failure that arrives after `DONE`, on an older connection, leaves that block in the shipped layout, and the log doesn't name it. The block is retired only if the board connects again.

### Remembered failures
If a connection drops between a failure and its `RETIRE`, the server remembers the block by the board's serial, and retires it when the board comes back. It forgets a failure two minutes after the board last confirmed its `RETIRE` or listed it, since a greeting that was sent earlier may still be on its way.
- **A restart forgets these failures,** since nothing is written to disk. Such a block may then be shipped if it happens to work.
- **A new chip under an old serial is told to retire the old chip's remembered failures,** and may be rejected for them. That lasts for the two minutes if the old chip retired them. An unretired failure never expires, so it outlives a replaced chip.
- A greeting that's held up for more than the two minutes can get a retired block committed.
- A board that never comes back to retire its failure takes about 150 bytes until the server restarts. If those fill the server's memory, it drops new boards with no verdict.

### Sizes, memory and speed
- A chip may have up to 16,384 blocks, of up to 1,024 pages of up to 16 KiB. A section may have up to 255 copies. At most 16 copies in an image may be unbroken over several blocks with no fixed start or slots.
- The server takes as many boards at once as fit in half of its memory, and in 70% of it together with the image, and tells others that it's full. A setting such as `STET_MEMORY=2G` gives that memory, which is otherwise the machine's. **Where the log says to raise `Options.max_connections`, raise `STET_MEMORY`.**
- If the image leaves no room for one board, the server exits with 2 before it listens. So an image can be about two thirds of the memory, or less if its pages are tiny. In 512 MiB, with 4,096 blocks of 64 pages of 2,048 bytes, a small image leaves room for about 200 boards, one of 300 MiB for about 30, and one of over 335 MiB is refused.
- While it's loaded, an image briefly takes twice its size whatever `STET_MEMORY` says, so the machine needs that much.
- There's no cap on retired blocks, but the server works out a layout for each of them when a board greets. Hundreds of them can make a greeting slow, and hold up other boards meanwhile. On a crowded chip, 300 took five seconds.

## What's proved, and what's only tested
`stet prove --thorough` checks the proofs, and `stet test --thorough --scripts` runs the tests. The numbers below are those of the rules in NOTES.md.

### Proved
These hold for every image and every board.
- **The image.** Every layout is for the sections, copies, starts, runs, spares and slots that were decoded from image.json, and for the bytes that were read from the sections' files.
- **Bad blocks (1).** No copy, spare or table is put in a bad block. A block counts as bad for the rest of the connection if the board lists it, reports it, or reads it back wrong after a write, or if it isn't blank as a spare or in a skipped page. Such a block isn't erased, written or committed as the table.
- **The layout (2).** No block is used twice, and each copy has all its spares, its fixed start and its unbroken run. This is also checked on every layout as the server runs.
- **Slots (2, 3).** A section's copies are in its first good slots, numbered in order. A board has as many as those allow, up to `copies` and never fewer than `min_copies`, and has every copy of the other sections. Nothing else is put in a slot. At the commit, each empty slot's first block is bad or has been read back blank, and what's said below of spares goes for that block too. A copy leaves its slot only if that slot fails, and such a failure moves nothing outside the slots.
- **The commit (3).** A download begins by withdrawing any older table. It commits only when every page of the sections and the table, written or skipped, has been read back correctly, and the rest of their last blocks and every page of every spare have been read back blank. The table is the one that PROTOCOL.md gives for that layout. The board is told `DONE` only once it has confirmed the commit.
- **The flash (3, 4).** Whatever the flash held before, a page is written only if it and every later page of its block are all ff beforehand. At the commit, the sections and the table are on the flash, and the rest of their last blocks and each spare are blank.
- **Pages of ff (4).** No write carries a page that's all ff, counting a last page's padding. Any other page is written whole, and only after those before it in its block have been verified.
- **Sending once (5).** Within a connection, a section's page that was sent and verified isn't sent again, nor its block erased, for as long as it stays in that block. A spare that has been found blank isn't erased or read again while its block stays a spare. A board that reconnects with the same bad blocks, and with those that it has retired in order, gets the layout that it had. If a block then begins with the right pages and is blank after them, it isn't erased, and those pages aren't sent.
- **Rejections (6).** The search for a layout gives up only if a section has too few good slots, or if no layout at all fits the board. A reply gets a block retired only if it shows that the block has failed. `too-few-slots` names the first such section, with the right count. `too-few-blocks` has the right counts for an image with no slots. `fixed-block` names a block that the copy has to have, and calls it bad only if it is.
- **An ending (6).** Nothing that a board sends crashes its connection, and the search for a layout always finishes. A download accepts just the replies that the protocol allows, and they can't keep it going forever without a commit or a rejection.
- **Remembered failures (7).** The server remembers each failure before it sends anything more on that connection. It keeps the failure until two minutes after the board lists it or confirms its `RETIRE`, and passes it to all of that serial's open connections and to no other board. A connection reads, erases, writes, commits or says `DONE` only when it counts as bad every block that has been passed to it.
- **Older connections (8).** Before each command or verdict, and after the last line that it has read, a connection checks that its board hasn't greeted on a newer one. Only a whole greeting for the right chip counts, and it counts even if no layout is then found. It marks just that serial's older connections as replaced, for as long as they're open.

### Where the proofs stop
- They suppose that the board reads back what's there, that no page changes unless its block is reported, and that an erase that it confirms has worked, unless it's a spare's.
- They also suppose that the board obeys only its newest connection, as PROTOCOL.md asks.
- They cover which commands are sent and what's done with each reply, but not how those are spelled. It's proved that a download starts from the two lists in the greeting, that its commands and the board's replies are passed on unchanged, and that all else that's sent before a verdict is `RETIRE` for failures that came after a fatal one. Of reading and writing the lines themselves, it's proved only that they don't crash. That a connection doesn't reject a board or send `ERROR` without cause is only tested.
- Three things are proved separately: how failures are remembered, how a board's newest connection is known, and what one connection does. The few lines that join them are only tested, including that they add no block to those that have failed, and that no greeting comes between a connection's check for a newer one and its next line.
- They don't cover time or memory (9), and they trust Stet's libraries and the machine's sockets.

### Only tested
- The tests cover decoding image.json, and which images are refused at the start.
- They cover the protocol's lines and the whole of a download. A simulated board that shares no code with the server boots from the results, with each block failing at each command, and the power cut at each command. Generated runs mix failures, cuts, torn writes and erases, stuck bits, an older image, slots and pages of all ff, and a search of every layout judges each rejection.
- They check just which writes, erases and layout a board gets for an image with pages of all ff, and that it resumes there after a cut at any command.
- They check that a drop before a `RETIRE` changes no write, layout or verdict (7), by comparison with a board that stays connected. They compare which failures a greeting of any age is told to retire, and in what order, with a simple model. And they check that a late failure on an old connection reaches the new one at every command.
- They check what an older connection is told, and what the log says of it. Generated runs cross a board's greetings, replies and failures on many connections, and its newest has to get a verdict.
- They check the words of a rejection, the longest run that it gives, and which runs it blames. They also check that `too-few-slots` comes before the other reasons, that `too-few-blocks` leaves the slots out of its counts, and the log line of a board that's short of copies.
- They check that the other sections and the table go just where they would if the slots' blocks were bad, and that a failure in an empty slot costs no other command.
- They check that a failure moves no other section when there's room without that, by a search of every placement on small chips.
- They try restarts, a shutdown during downloads, a port that's in use, slow boards, many boards at once, a full server, images at the limit of the memory, the largest chip and table, the most slots, and an empty file system on a 128 MiB chip.

## The code
| To see how the server | Read, in src/ |
|-|-|
| starts, and decides how many boards to take | main.stet, capacity.stet |
| loads an image and cuts it into pieces and pages | manifest.stet, image.stet |
| chooses the blocks for a board | placement.stet, then slots.stet, planner.stet, packing.stet and layout.stet |
| talks to a board, and words its verdict | talk.stet, protocol.stet, verdict.stet |
| decides on each command | download.stet, then worklist.stet, job.stet and layout_table.stet |
| keeps a board's progress after a failure or a drop | carry_over.stet, history.stet |
| remembers failures, and knows a board's newest connection | ledger.stet, roster.stet |

A module's tests are beside it. Those in src/scenes/ run the whole server on a simulated network, and test/run.stet runs the built one. The simulated board is in demo/.
