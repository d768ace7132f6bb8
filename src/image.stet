// An image that's ready to be laid out: each copy of each section is a piece, cut into blocks and
// pages. A section with slots has a piece for each slot instead. The layout table is laid out as
// one more piece, after the others.
import crc
import ./chip { Block, Chip, PageSize }
import ./layout { Need }
import ./layout_table
import ./manifest { InvalidImage, Manifest, Name, Section }
import ./packing
import ./placement
import ./planner
import ./slots { Quota }
import ./verdict

// The pages of one block. The last block of a piece may have fewer than would fit.
pub type Pages = Frozen<List<List<u8>>>

pub type Role =
  | numbered(u8)       // It's this copy of its section, from 1, on every board.
  | slot(quota: Size)  // Its section's quota has this position in the image.

pub data Piece {
  name: Name,
  role: Role,
  size: Size,  // in bytes
  checksum: u32,
  need: Need,
  blocks: List<Pages>,
}

pub type Image {
  pub readonly chip: Chip,
  pub readonly pieces: List<Piece>,
  pub readonly quotas: List<Quota>,  // one for each section with slots
}
  claim every piece in @pieces { piece.blocks.size == piece.need.content }
  claim every piece in @pieces { pages_fit_in_blocks(piece.blocks, @chip) }
  claim @pieces.count(piece => planner.is_movable_run(piece.need)) <= max_movable_runs
  claim 1 <= table_blocks(@pieces, @quotas, @chip) <= @chip.blocks and @pieces.size < 1 << 40
  claim slots.are_slots_sound(@pieces, @quotas, @chip.blocks)

spec fn table_blocks(pieces: [Piece], quotas: [Quota], shape: Chip) -> Int {
  layout_table.full_table_size(pieces, quotas).ceil_div(shape.pages_per_block * shape.page_size)
}

// The piece is the section's copy or slot at position `at`, with all that image.json asks of it.
spec fn is_piece(piece: Piece, section: Section, at: Int, quota: Int, shape: Chip) -> Bool {
  rules = section.rules
  piece.name == rules.name
    and piece.size == section.content.size
    and piece.checksum == crc.crc32_of(0, section.content)
    and piece.need.content == piece.blocks.size
    and piece.need.spares == rules.spares
    and piece.need.is_unbroken == rules.unbroken
    and not piece.need.is_table
    and (if rules.slots is some(starts) {
      piece.role is :slot(own)
        and own == quota
        and piece.need.start is some(start)
        and starts.get(at) == Int(start)
    } else {
      piece.role is :numbered(number)
        and number == at + 1
        and piece.need.start == rules.starts.get(at)
    })
    and holds(piece.blocks, section.content, shape)
}

spec fn piece_count(section: Section) -> Int { section.rules.slots?.size else section.rules.copies }

spec fn is_quota(quota: Quota, section: Section) -> Bool {
  rules = section.rules
  quota.name == rules.name
    and quota.slots == piece_count(section)
    and quota.copies == rules.copies
    and quota.min_copies == (rules.min_copies else rules.copies)
}

// These are all the pieces and quotas of all the sections, in order, and nothing else.
spec fn are_pieces(pieces: [Piece], quotas: [Quota], sections: [Section], shape: Chip) -> Bool {
  section = sections.last() else return pieces.size == 0 and quotas.size == 0
  first = pieces.size - piece_count(section)
  quota = quotas.size - Int(section.rules.slots is not none)
  first >= 0
    and quota >= 0
    and (if section.rules.slots is not none { is_quota(quotas[quota], section) })
    and (every at, piece in pieces[first..] { is_piece(piece, section, at, quota, shape) })
    and are_pieces(pieces[..first], quotas[..quota], sections[..sections.size - 1], shape)
}

// Reading the blocks' pages in order gives the bytes, and then ff to the end of their last page.
pub spec fn holds(blocks: [Pages], bytes: [u8], shape: Chip) -> Bool {
  block_size = shape.pages_per_block * shape.page_size
  (blocks.size - 1) * block_size < bytes.size <= blocks.size * block_size
    and pages_fit_in_blocks(blocks, shape)
    and every at, pages in blocks {
      end = min((at + 1) * block_size, bytes.size)
      is_paged(pages.value, bytes[at * block_size..end], shape.page_size)
    }
}

pub spec fn pages_fit_in_blocks(blocks: [Pages], shape: Chip) -> Bool {
  every pages in blocks { pages.value.size <= shape.pages_per_block }
}

spec fn is_paged(pages: [List<u8>], bytes: [u8], page_size: Int) -> Bool {
  (pages.size - 1) * page_size < bytes.size <= pages.size * page_size
    and every number, page in pages {
      page.size == page_size
        and every at, byte in page { byte == (bytes.get(number * page_size + at) else 0xff) }
    }
}

// One place among the runs is kept for the layout table.
const max_movable_runs = packing.max_runs - 1

// Fails unless the image fits a chip that has no bad blocks.
pub fn Image.new(manifest: Manifest) -> Image fails InvalidImage {
  claim if succeeds {
    result.chip == manifest.chip
      and are_pieces(result.pieces, result.quotas, manifest.sections, manifest.chip)
  }

  if manifest.sections.is_empty() { fail InvalidImage { reason: "the image has no sections" } }
  slots.check(manifest)
  var pieces = List<Piece>(), quotas = List<Quota>()
  for at, section in manifest.sections {
    invariant are_pieces(pieces, quotas, manifest.sections[..at], manifest.chip)
    invariant slots.are_slots_sound(pieces, quotas, manifest.chip.blocks)

    name = section.rules.name
    if pieces.any(piece => piece.name == name) {
      fail InvalidImage { reason: "two sections are named {name}" }
    }

    pieces.append(pieces_of(section, quotas.size, manifest.chip))
    if slots.quota_of(section, manifest.chip) is some(quota) { quotas.push(quota) }
  }

  if pieces.count(piece => planner.is_movable_run(piece.need)) > max_movable_runs {
    fail InvalidImage {
      reason: "more than {max_movable_runs} copies are unbroken and have no fixed start",
    }
  }

  if manifest.chip.blocks_for(layout_table.full_size(pieces, quotas)) > manifest.chip.blocks {
    fail InvalidImage { reason: "the layout table is larger than the chip" }
  }

  // Every other piece has an entry in the table, so this limits how many pieces there are.
  slot_count = pieces.count(piece => piece.role is :slot(_))
  if slot_count > manifest.chip.blocks { panic("slots that overlap were accepted") }
  proof layout_table.entries_take_room(pieces, quotas)

  image = Image { chip: manifest.chip, pieces, quotas }
  _ = placement.lay_out(image, List.filled(image.chip.blocks, false)) catch misfit {
    fail InvalidImage {
      reason: "the image doesn't fit a perfect chip: {verdict.explain_misfit(image, misfit)}",
    }
  }

  image
}

// `quota` is the position that the section's quota will have, if it has slots.
fn pieces_of(section: Section, quota: Size, shape: Chip) -> List<Piece> fails InvalidImage {
  proved require slots.is_valid(section, shape)
  claim if succeeds {
    result.size == piece_count(section) and every at, piece in result {
      is_piece(piece, section, at, quota, shape)
        and piece.need.content == shape.blocks_for(section.content.size)
    }
  }

  rules = section.rules
  content = shape.blocks_for(section.content.size)
  if content == 0 {
    fail InvalidImage { reason: "section {rules.name} is empty" }
  }

  if content > shape.blocks {
    fail InvalidImage { reason: "section {rules.name} is larger than the chip" }
  }

  if rules.starts.size > rules.copies {
    fail InvalidImage { reason: "section {rules.name} has more starts than copies" }
  }

  blocks = cut(section.content, shape)
  checksum = crc.crc32(0, section.content)
  List.filled_by(rules.slots?.size else rules.copies, at => Piece {
    name: rules.name,
    role: if rules.slots is none { :numbered(u8(at + 1)) } else { :slot(quota) },
    size: section.content.size,
    checksum,
    need: Need {
      content,
      spares: rules.spares,
      start: if rules.slots is some(starts) { Block(starts[at]) } else { rules.starts.get(at) },
      is_unbroken: rules.unbroken,
    },
    blocks,
  })
}

// Cuts bytes into blocks of whole pages. The last page is filled up as erased flash is.
pub fn cut(bytes: [u8], shape: Chip) -> List<Pages> {
  claim holds(result, bytes, shape)

  bytes.chunks(shape.pages_per_block * shape.page_size)
    .map(block => Frozen.of(pages_of(block, shape.page_size)))
}

fn pages_of(bytes: [u8], page_size: PageSize) -> List<List<u8>> {
  claim is_paged(result, bytes, page_size)

  bytes.chunks(page_size).map(part => {
    var page = copy part
    page.grow_to(page_size, chip.erased_byte)
    page
  })
}

// The table is unbroken, since a board is only told where it begins.
pub spec fn Image.all_needs(self) -> [Need] {
  claim result.size == @pieces.size + 1
  claim result.count(need => planner.is_movable_run(need)) <= packing.max_runs

  @pieces.map(piece => piece.need)
    + [Need { content: table_blocks(@pieces, @quotas, @chip), is_unbroken: true, is_table: true }]
}

pub fn Image.needs(self) -> List<Need> {
  claim result == @all_needs()

  content = @chip.blocks_for(layout_table.full_size(@pieces, @quotas))
  @pieces.map(piece => piece.need) + [Need { content, is_unbroken: true, is_table: true }]
}
