# The protocol

## The layout table
Numbers are unsigned and big-endian, and checksums are the CRC-32 of zip and Ethernet. The table begins at the first page of its block, and if it's longer than a block it goes on in the next ones.

| Bytes | Field |
|-|-|
| 4 | `FLT1` |
| 4 | The table's length in bytes, including its checksum |
| 2 | The number of entries |
| | The entries: one for each copy of each section, in the order of image.json |
| 4 | The checksum of all the bytes before it |

| Bytes | Field of an entry |
|-|-|
| 1 | The length of the section's name |
| | The name |
| 1 | Which copy this is, from 1 |
| 8 | The section's length in bytes |
| 4 | The section's checksum |
| 2 | The number of blocks that hold its content |
| 2 | The number of its spares |
| 2 each | The content's blocks in order, and then the spares |
