# Images Around Bad Blocks

A TCP server that fits a firmware image around each board's bad flash blocks. It sends the pages, checks what the board reads back, and commits a layout table last. If another block fails on the way, it moves what was there and writes the table again. Each board ends up bootable, or is told why it's rejected. A board that loses its connection carries on where it stopped.

PROTOCOL.md has what a board has to do, and NOTES.md has the open questions and the finer rules.

## Try it
Build the server and a simulated board, and start the server:

    stet build
    stet build demo/main.stet -o tmp/board
    tmp/main --listen 127.0.0.1:9000 --image demo/image

This board reports blocks 3 and 12 as bad, and its block 5 fails in the middle of the kernel:

    $ tmp/board --server 127.0.0.1:9000 --bad 3 --bad 12 --weak 5
    43 pages sent, blocks retired: [5]
    DONE
    boot 1: blocks [0, 1], spares []
    boot 2: blocks [8, 9], spares []
    kernel 1: blocks [17, 18, 19], spares [20]
    files 1: blocks [2, 10, 11, 13], spares [14, 15]

This one can't be saved:

    $ tmp/board --server 127.0.0.1:9000 --weak 1
    5 pages sent, blocks retired: [1]
    REJECTED fixed-block boot copy 1 needs block 1, which is bad

There's no sign-in, so anyone who can connect can read the firmware. Listen only on the assembly line's own network.

## An image
An image is a folder with the sections' files and an image.json, such as:

```json
{
  "chip": {"blocks": 24, "pages_per_block": 4, "page_size": 64},
  "sections": [
    {"name": "boot", "file": "boot.txt", "copies": 2, "starts": [0], "unbroken": true},
    {"name": "kernel", "file": "kernel.txt", "unbroken": true, "spares": 1},
    {"name": "files", "file": "files.txt", "spares": 2}
  ]
}
```

| Field | Meaning | Default |
|-|-|-|
| `copies` | How many copies to write, each in blocks of its own | 1 |
| `starts` | The block where the first copy has to begin, then the second, and so on. Other copies may begin anywhere | none |
| `unbroken` | Each copy and its spares have to be in consecutive blocks | false |
| `spares` | How many good, erased blocks to keep for each copy | 0 |

A chip may have up to 16,384 blocks, of up to 1,024 pages of up to 16 KiB. A section may have up to 255 copies, and at most 16 copies in an image may be unbroken over several blocks with no fixed start. The server reads the image into memory when it starts, and exits with 2 if it's invalid or wouldn't fit a perfect chip.

## What's proved, and what isn't
**Checked on every layout, by a check that's proved to let no breach through.** No bad block is used, no block is used twice, and each copy has all its spares, its fixed start and its unbroken run. The planner itself isn't proved. If it made a mistake, that board's connection would end before the layout was used.

**Proved** of the download's logic:
- Every block that a board reports, or that reads back wrong after a write, is counted as bad for the rest of the connection. No such block is erased or written, or committed as the table.
- The table is committed only when every page planned for every block, including the table's own, has been read back correctly from that block. When anything moves, the table has to be verified again.
- Within a connection, a section's page that was sent and verified isn't sent again, nor its block erased, for as long as it stays in that block.
- A revision keeps every section's rules as they were, and a download succeeds only once the board has confirmed the commit.

**Only tested:**
- Reading image.json into those rules, cutting the sections into pages, the table's bytes, and the protocol's lines. A simulated board that shares no code with the server boots from the results, with a failure of each block at each command.
- That a board is rejected only when no layout exists, and that a failure moves no other section needlessly. Both are compared with a search of every placement on small chips.
- That spares are erased, that an older table is withdrawn first, and that a download always ends.
- Resuming after a lost connection or a restart, and many boards at once.
