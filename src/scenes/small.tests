// An image of two sections for a chip of 12 blocks, whose downloads are short. On a perfect chip,
// boot is in 0 and 4, the app is in 1 and 2 with a spare in 3, and the table is in 5.
import /demo/board { Board }
import ../main { Folder, folder_of, with_image }

pub const listing = """
  \{
    "chip": \{"blocks": 12, "pages_per_block": 2, "page_size": 64},
    "sections": [
      \{"name": "boot", "file": "boot.bin", "copies": 2, "starts": [0]},
      \{"name": "app", "file": "app.bin", "unbroken": true, "spares": 1}
    ]
  }
  """

const boot: List<u8> = List.filled_by(70, i => u8(i))
const app: List<u8> = List.filled_by(200, i => u8(250 - i))
pub const hello = "HELLO b1 12 2 64\n"

pub fn image(text: Str = listing) -> Folder {
  folder_of([("image.json", text), ("boot.bin", boot), ("app.bin", app)])
}

pub fn serve(scene: fn()) { with_image(image(), scene) }

pub fn new_board(bad: [Int] = []) -> Board {
  Board { blocks: 12, pages_per_block: 2, page_size: 64, bad: copy bad }
}

pub fn expect_boots(target: Board) {
  expect target.boot().map(entry => entry.bytes) == [boot, boot, app]
}

pub fn expect_boots_without(target: Board, failed: [Int]) {
  expect_boots(target)
  for block in failed {
    expect target.table_block != block
    expect not target.boot().any(entry => (entry.blocks + entry.spares).has(block))
  }
}
