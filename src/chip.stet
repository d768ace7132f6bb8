// The shape of a flash chip. A block is erased as a whole, and is then written a page at a time.
import json { Json }

pub const max_blocks = 16_384
pub const max_page_size = 16_384
pub const erased_byte: u8 = 0xff

pub type Block = Int where 0 <= it < max_blocks
pub type BlockCount = Int where 1 <= it <= max_blocks
pub type PageCount = Int where 1 <= it <= 1_024
pub type PageSize = Int where 1 <= it <= max_page_size

pub data Chip { blocks: BlockCount, pages_per_block: PageCount, page_size: PageSize }
pub Chip is Json

// Returns how many blocks it takes to hold this many bytes.
pub fn Chip.blocks_for(self, bytes: Size) -> Size { bytes.ceil_div(@pages_per_block * @page_size) }

pub fn Chip.describe(self) -> Text {
  "{@blocks} blocks of {@pages_per_block} pages of {@page_size} bytes"
}
