// The image in demo/image. On a perfect chip, boot is in 0 to 1 and 6 to 7, the kernel is in 2 to 4
// with a spare in 5, the files are in 8 to 11 with spares in 12 and 13, and the table is in 14.
import /demo/board { Board }
import ../main { Folder, folder_of, with_image }

const files = embed "../../demo/image/"

pub fn image() -> Folder { folder_of(files) }

// Returns the image with other content in one of its files.
pub fn image_with(name: Str, content: [u8]) -> Folder {
  var folder = image()
  folder[name] = content
  folder
}

pub fn serve(scene: fn()) { with_image(image(), scene) }

pub fn new_board(serial: Str) -> Board {
  Board { serial, blocks: 24, pages_per_block: 4, page_size: 64 }
}

// Every byte of this board's flash is 00.
pub fn used_board(bad: [Int] = []) -> Board {
  var target = Board { ..new_board("b7"), bad: copy bad }
  for page in 0..24 * 4 { target.flash[(page / 4, page % 4)] = List.filled(64, 0) }
  target
}

// After any erase, the last byte of the block's last page reads as fe.
pub fn board_stuck_in(block: Int) -> Board { Board { ..new_board("A"), stuck: [(block, 3, 63)] } }

pub fn places_of(target: Board) -> List<(List<Int>, List<Int>)> {
  target.boot().map(entry => (entry.blocks, entry.spares))
}

// Expects the layout that the demo image has on a perfect chip, but for the files' blocks.
pub fn expect_files_in(target: Board, blocks: [Int], spares: [Int] = [12, 13]) {
  expect places_of(target) == [([0, 1], []), ([6, 7], []), ([2, 3, 4], [5]), (blocks, spares)]
  expect target.table_block == 14
}

// The commands that erase a block and see that it's blank.
pub fn blanking_of(block: Int) -> List<Text> {
  ["ERASE {block}"] + List.filled_by(4, page => "READ {block} {page}")
}
