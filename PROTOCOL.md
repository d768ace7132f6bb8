# The protocol
A board connects over TCP, and the two sides exchange lines of text. A line ends with LF or CR LF, and has at most 128 KiB. Numbers are decimal, blocks and pages count from 0, and a page's bytes are in hex.

## The greeting
The board begins with these lines, without waiting for a reply.

    HELLO serial blocks pages-per-block page-size
    BAD block…
    RETIRED block…

The serial is 1 to 32 letters, digits, `_`, `-` or `.`. Each board needs a serial of its own, the same on every connection, since the server remembers failures by it. Each of the three numbers is from 1 to 2^63 - 1. `BAD` lists the blocks that the chip's maker marked as bad, and `RETIRED` lists those that a server has retired since, oldest first. Either list may be empty.

## Commands
The server then sends one command at a time, and waits for its reply. It drops a board that's silent for a minute.

| Command | What the board does | Reply |
|-|-|-|
| `WITHDRAW` | Forgets its committed table, if it has one, so that it won't boot | `OK` |
| `READ block page` | Reads the page, whatever it holds | `DATA bytes` |
| `ERASE block` | Sets every byte of the block to ff | `OK` |
| `WRITE block page bytes` | Programs the page, and then reads it back from the flash | `DATA bytes` |
| `RETIRE block` | Adds the block to the end of its list of retired blocks | `OK` |
| `COMMIT block` | Records, in one step, that its layout table begins at this block | `OK` |

Between erases, a block's pages are written in rising order, but a page that's all ff gets no `WRITE`. The server sends `READ` for it instead, to see that it's blank. It does the same for each page after the end of a section or the table, in its last block, though no length or checksum covers those.

## Failures
A board may answer `READ`, `ERASE`, `WRITE` or `COMMIT` with `FAIL block`. That can name any block that isn't known to be bad yet, and not just the command's own. The command must then have changed nothing outside the block that failed, so a `COMMIT` that's answered this way hasn't taken effect.

A block has also failed if what a `WRITE` reads back isn't what was sent, or if the `READ` that takes a `WRITE`'s place isn't all ff. After erasing a spare, the server reads every page of it in order, and it has failed if one isn't all ff. The first block of a slot with no copy is checked in the same way. In each case, the server retires the block, revises the layout and carries on.

## Resuming
The server keeps no layout for a board. If the connection drops, the board connects and greets again. Its two lists lead the server to the same layout as before, and the server reads the flash to see which pages are there already. So the board has to keep its retired blocks, in order, through a loss of power.

The server remembers a failure from the moment that it learns of it, until two minutes after the board confirms its `RETIRE` or lists the block in `BAD` or `RETIRED`. When that serial next begins a download, `WITHDRAW` is followed at once by `RETIRE` for each remembered block that its greeting doesn't list, oldest first. So a board whose greeting crossed a `RETIRE` is told to retire that block twice.

## Older connections
Once the server has read a whole greeting for the right chip, the connections that the serial opened earlier get no more commands and no verdict, even if the new one is rejected or has closed. A reply on one is still read, and is answered with `ERROR the board has connected again`.

The server can't call back a command that it has already sent. So **a board that has greeted again must not carry out an older connection's `WITHDRAW`, `ERASE`, `WRITE` or `COMMIT`.** It leaves such a command unanswered. It had better leave a `READ` too, since a page that the newer connection has written can look like a failed erase.

A failure that a late reply shows still counts. The newest connection retires the block as its next command. If its `COMMIT` was already on its way, it sends `WITHDRAW` first, and carries on.

## The last line
The server sends one of these, and closes the connection.

| Line | Meaning |
|-|-|
| `DONE` | The board is bootable, though it may be short of copies of a section with slots |
| `REJECTED code explanation` | The image can't go on this board |
| `ERROR explanation` | The board broke the protocol or has connected again, or the server is full. It says nothing about the chip |

| Code | Why |
|-|-|
| `wrong-chip` | The image is for a chip of another shape |
| `too-few-slots` | A section has fewer good slots than its `min_copies`. This names the first such section, and comes before the reasons below |
| `too-few-blocks` | The sections, their spares and the table need more good blocks than there are. Slots and their sections are left out of both counts |
| `fixed-block` | A block is bad that a section with a fixed start has to have |
| `no-run` | No run of free blocks is long enough for an unbroken section, or for the table |
| `crowded-runs` | Each unbroken section would fit, but not all of them together |

## The layout table
Numbers are unsigned and big-endian, and checksums are the CRC-32 of zip and Ethernet. The table begins at the first page of its block, and if it's longer than a block it goes on in the next ones.

| Bytes | Field |
|-|-|
| 4 | `FLT1` |
| 4 | The table's length in bytes, including its checksum |
| 2 | The number of entries |
| | The entries: one for each copy that the board has of each section, in the order of image.json |
| 4 | The checksum of all the bytes before it |

| Bytes | Field of an entry |
|-|-|
| 1 | The length of the section's name |
| | The name |
| 1 | Which copy this is, from 1 |
| 8 | The section's length in bytes |
| 4 | The section's checksum |
| 2 | The number of blocks that hold its content |
| 2 | The number of its spares |
| 2 each | The content's blocks in order, and then the spares |
