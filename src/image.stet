// An image that's ready to be laid out: each copy of each section is a piece, cut into blocks and
// pages. A section with slots has a piece for each slot instead. The layout table is laid out as
// one more piece, after the others.
import crc
import ./chip { Block, Chip, PageSize }
import ./layout { Layout, Need }
import ./layout_table
import ./manifest { InvalidImage, Manifest, Name, Section }
import ./packing
import ./planner { Misfit }
import ./slots { Quota }
import ./verdict

// The pages of one block. The last block of a piece may have fewer than would fit.
pub type Pages = Frozen<List<List<u8>>>

pub type Role =
  | numbered(u8)       // It's this copy of its section, from 1, on every board.
  | slot(quota: Size)  // Its section's quota has this position in the image.

pub data Piece {
  name: Name,
  role: Role,
  size: Size,  // in bytes
  checksum: u32,
  need: Need,
  blocks: List<Pages>,
}

pub type Image {
  pub readonly chip: Chip,
  pub readonly pieces: List<Piece>,
  pub readonly quotas: List<Quota>,  // one for each section with slots
}
  claim every piece in @pieces { piece.blocks.size == piece.need.content }
  claim every piece in @pieces { pages_fit_in_blocks(piece.blocks, @chip) }
  claim @pieces.count(piece => planner.is_movable_run(piece.need)) <= max_movable_runs
  claim 1 <= table_blocks(@pieces, @quotas, @chip) <= @chip.blocks and @pieces.size < 1 << 40
  claim slots.are_slots_sound(@pieces, @quotas, @chip.blocks)

// How an image lies on one board.
pub data Placement {
  is_bad: List<Bool>,  // all of the board's bad blocks
  layout: Layout,  // It avoids those outside the slots, and gives each slot its blocks regardless.
  copy_numbers: List<u8?>,  // which copy each piece holds, if any
}

pub fn Placement.has_same_table(self, other: Placement) -> Bool {
  @layout.places == other.layout.places and @copy_numbers == other.copy_numbers
}

spec fn table_blocks(pieces: [Piece], quotas: [Quota], shape: Chip) -> Int {
  layout_table.full_table_size(pieces, quotas).ceil_div(shape.pages_per_block * shape.page_size)
}

// The piece is the section's copy or slot at position `at`, with all that image.json asks of it.
spec fn is_piece(piece: Piece, section: Section, at: Int, quota: Int, shape: Chip) -> Bool {
  rules = section.rules
  piece.name == rules.name
    and piece.size == section.content.size
    and piece.checksum == crc.crc32_of(0, section.content)
    and piece.need.content == piece.blocks.size
    and piece.need.spares == rules.spares
    and piece.need.is_unbroken == rules.unbroken
    and not piece.need.is_table
    and (if rules.slots is some(starts) {
      piece.role is :slot(own)
        and own == quota
        and piece.need.start is some(start)
        and starts.get(at) == Int(start)
    } else {
      piece.role is :numbered(number)
        and number == at + 1
        and piece.need.start == rules.starts.get(at)
    })
    and holds(piece.blocks, section.content, shape)
}

spec fn piece_count(section: Section) -> Int { section.rules.slots?.size else section.rules.copies }

spec fn is_quota(quota: Quota, section: Section) -> Bool {
  rules = section.rules
  quota.name == rules.name
    and quota.slots == piece_count(section)
    and quota.copies == rules.copies
    and quota.min_copies == (rules.min_copies else rules.copies)
}

// These are all the pieces and quotas of all the sections, in order, and nothing else.
spec fn are_pieces(pieces: [Piece], quotas: [Quota], sections: [Section], shape: Chip) -> Bool {
  section = sections.last() else return pieces.size == 0 and quotas.size == 0
  first = pieces.size - piece_count(section)
  quota = quotas.size - Int(section.rules.slots is not none)
  first >= 0
    and quota >= 0
    and (if section.rules.slots is not none { is_quota(quotas[quota], section) })
    and (every at, piece in pieces[first..] { is_piece(piece, section, at, quota, shape) })
    and are_pieces(pieces[..first], quotas[..quota], sections[..sections.size - 1], shape)
}

// Reading the blocks' pages in order gives the bytes, and then ff to the end of their last page.
pub spec fn holds(blocks: [Pages], bytes: [u8], shape: Chip) -> Bool {
  block_size = shape.pages_per_block * shape.page_size
  (blocks.size - 1) * block_size < bytes.size <= blocks.size * block_size
    and pages_fit_in_blocks(blocks, shape)
    and every at, pages in blocks {
      end = min((at + 1) * block_size, bytes.size)
      is_paged(pages.value, bytes[at * block_size..end], shape.page_size)
    }
}

pub spec fn pages_fit_in_blocks(blocks: [Pages], shape: Chip) -> Bool {
  every pages in blocks { pages.value.size <= shape.pages_per_block }
}

spec fn is_paged(pages: [List<u8>], bytes: [u8], page_size: Int) -> Bool {
  (pages.size - 1) * page_size < bytes.size <= pages.size * page_size
    and every number, page in pages {
      page.size == page_size
        and every at, byte in page { byte == (bytes.get(number * page_size + at) else 0xff) }
    }
}

// One place among the runs is kept for the layout table.
const max_movable_runs = packing.max_runs - 1

// Fails unless the image fits a chip that has no bad blocks.
pub fn Image.new(manifest: Manifest) -> Image fails InvalidImage {
  claim if succeeds {
    result.chip == manifest.chip
      and are_pieces(result.pieces, result.quotas, manifest.sections, manifest.chip)
  }

  if manifest.sections.is_empty() { fail InvalidImage { reason: "the image has no sections" } }
  slots.check(manifest)
  var pieces = List<Piece>(), quotas = List<Quota>()
  for at, section in manifest.sections {
    invariant are_pieces(pieces, quotas, manifest.sections[..at], manifest.chip)
    invariant slots.are_slots_sound(pieces, quotas, manifest.chip.blocks)

    name = section.rules.name
    if pieces.any(piece => piece.name == name) {
      fail InvalidImage { reason: "two sections are named {name}" }
    }

    pieces.append(pieces_of(section, quotas.size, manifest.chip))
    if slots.quota_of(section, manifest.chip) is some(quota) { quotas.push(quota) }
  }

  if pieces.count(piece => planner.is_movable_run(piece.need)) > max_movable_runs {
    fail InvalidImage {
      reason: "more than {max_movable_runs} copies are unbroken and have no fixed start",
    }
  }

  if manifest.chip.blocks_for(layout_table.full_size(pieces, quotas)) > manifest.chip.blocks {
    fail InvalidImage { reason: "the layout table is larger than the chip" }
  }

  // Every other piece has an entry in the table, so this limits how many pieces there are.
  slot_count = pieces.count(piece => piece.role is :slot(_))
  if slot_count > manifest.chip.blocks { panic("slots that overlap were accepted") }
  proof layout_table.entries_take_room(pieces, quotas)

  image = Image { chip: manifest.chip, pieces, quotas }
  _ = image.lay_out(List.filled(image.chip.blocks, false)) catch misfit {
    fail InvalidImage {
      reason: "the image doesn't fit a perfect chip: {verdict.explain_misfit(image, misfit)}",
    }
  }

  image
}

// `quota` is the position that the section's quota will have, if it has slots.
fn pieces_of(section: Section, quota: Size, shape: Chip) -> List<Piece> fails InvalidImage {
  proved require slots.is_valid(section, shape)
  claim if succeeds {
    result.size == piece_count(section) and every at, piece in result {
      is_piece(piece, section, at, quota, shape)
        and piece.need.content == shape.blocks_for(section.content.size)
    }
  }

  rules = section.rules
  content = shape.blocks_for(section.content.size)
  if content == 0 {
    fail InvalidImage { reason: "section {rules.name} is empty" }
  }

  if content > shape.blocks {
    fail InvalidImage { reason: "section {rules.name} is larger than the chip" }
  }

  if rules.starts.size > rules.copies {
    fail InvalidImage { reason: "section {rules.name} has more starts than copies" }
  }

  blocks = cut(section.content, shape)
  checksum = crc.crc32(0, section.content)
  List.filled_by(rules.slots?.size else rules.copies, at => Piece {
    name: rules.name,
    role: if rules.slots is none { :numbered(u8(at + 1)) } else { :slot(quota) },
    size: section.content.size,
    checksum,
    need: Need {
      content,
      spares: rules.spares,
      start: if rules.slots is some(starts) { Block(starts[at]) } else { rules.starts.get(at) },
      is_unbroken: rules.unbroken,
    },
    blocks,
  })
}

// Cuts bytes into blocks of whole pages. The last page is filled up as erased flash is.
fn cut(bytes: [u8], shape: Chip) -> List<Pages> {
  claim holds(result, bytes, shape)

  bytes.chunks(shape.pages_per_block * shape.page_size)
    .map(block => Frozen.of(pages_of(block, shape.page_size)))
}

fn pages_of(bytes: [u8], page_size: PageSize) -> List<List<u8>> {
  claim is_paged(result, bytes, page_size)

  bytes.chunks(page_size).map(part => {
    var page = copy part
    page.grow_to(page_size, chip.erased_byte)
    page
  })
}

// The table is unbroken, since a board is only told where it begins.
pub spec fn Image.all_needs(self) -> [Need] {
  claim result.size == @pieces.size + 1
  claim result.count(need => planner.is_movable_run(need)) <= packing.max_runs

  @pieces.map(piece => piece.need)
    + [Need { content: table_blocks(@pieces, @quotas, @chip), is_unbroken: true, is_table: true }]
}

pub fn Image.needs(self) -> List<Need> {
  claim result == @all_needs()

  content = @chip.blocks_for(layout_table.full_size(@pieces, @quotas))
  @pieces.map(piece => piece.need) + [Need { content, is_unbroken: true, is_table: true }]
}

pub spec fn Image.is_placed_by(self, placed: Placement) -> Bool {
  placed.layout.needs == @all_needs()
    and placed.is_bad.size == @chip.blocks
    and placed.layout.is_avoided == slots.outside_slots(@pieces, placed.is_bad)
    and placed.copy_numbers.size == @pieces.size
    and slots.are_numbered(@pieces, @quotas, placed.is_bad, placed.copy_numbers)
    and slots.has_enough_slots(@pieces, @quotas, placed.is_bad)
}

// No piece has a block of a slot but that slot itself, and nor does the table.
pub proof fn nothing_else_is_in_a_slot(firmware: Image, placed: Placement) {
  require firmware.is_placed_by(placed)
  claim every slot, piece in firmware.pieces {
    every other, blocks in placed.layout.places {
      every block in blocks {
        if slots.has_block(piece, block) { other == slot }
      }
    }
  }

  prove every slot, piece in firmware.pieces {
    every block: Block {
      if slots.has_block(piece, block) and piece.need.start is some(start) {
        placed.layout.places[slot][block - start] == block
      }
    }
  }
}

// Only an empty slot may have a bad block.
pub proof fn copies_avoid_bad_blocks(firmware: Image, placed: Placement) {
  require firmware.is_placed_by(placed)
  claim every piece, blocks in placed.layout.places {
    placed.copy_numbers.get(piece) is some(none) or layout.avoids(placed.is_bad, blocks)
  }

  nothing_else_is_in_a_slot(firmware, placed)
}

// A board has every copy of a section without slots. Of one with slots, it has as many as its good
// slots allow, up to `copies`, and never fewer than `min_copies`.
pub proof fn no_copy_is_missing(firmware: Image, placed: Placement) {
  require firmware.is_placed_by(placed)
  claim every at, piece in firmware.pieces {
    if piece.role is :numbered(number) { placed.copy_numbers[at] == number }
  }

  claim every at, quota in firmware.quotas {
    quota.min_copies
      <= slots.copies_held(firmware.pieces, placed.copy_numbers, at)
      == min(slots.good_slots(firmware.pieces, at, placed.is_bad), quota.copies)
  } by {
    slots.good_slots_are_filled(
      firmware.pieces, firmware.quotas, placed.is_bad, placed.copy_numbers, at,
      firmware.pieces.size,
    )
  }
}

// No layout of this image avoids these bad blocks, and the misfit gives a true reason.
pub spec fn Image.is_ruled_out(self, misfit: Misfit, is_bad: [Bool]) -> Bool {
  claim if result { @can_explain(misfit) }

  if misfit is :too_few_slots(quota, good) {
    return slots.is_first_short(@pieces, @quotas, is_bad, quota, good)
  }

  outside = slots.outside_slots(@pieces, is_bad)
  planner.has_no_layout(@all_needs(), outside) and planner.is_true(misfit, @all_needs(), outside)
}

// These blocks hold the table that says where `placed` has each copy.
pub spec fn Image.is_table(self, blocks: [Pages], placed: Placement) -> Bool {
  places = placed.layout.places
  places.size == @pieces.size + 1
    and holds(
      blocks,
      layout_table.table_bytes(@pieces, places[..@pieces.size], placed.copy_numbers),
      @chip,
    )
}

// Returns the pages that belong in each piece's blocks, from its first. A block has to be blank
// after its pages, and the blocks past the end of a piece's list are left alone.
pub fn Image.contents(self, placed: Placement) -> List<List<Pages>> {
  proved require @is_placed_by(placed)
  claim never panics
  claim result.size == @pieces.size + 1
    and every blocks in result { pages_fit_in_blocks(blocks, @chip) }
  claim @is_table(result[@pieces.size], placed)
  claim every at, piece in @pieces {
    piece.is_filled_by(result[at], placed.copy_numbers[at], placed.is_bad)
  }

  claim every piece, blocks in placed.layout.places {
    result[piece].size <= blocks.size
      and every at in 0..result[piece].size { placed.is_bad.get(blocks[at]) == false }
  }

  places = placed.layout.places
  proof planner.layout_has_room(placed.layout.needs, placed.layout.is_avoided, places)
  proof slots.table_fits(@pieces, @quotas, placed.is_bad, placed.copy_numbers)
  proof copies_avoid_bad_blocks(self, placed)
  proof no_copy_is_missing(self, placed)
  encoded = layout_table.encode(@pieces, places[..@pieces.size], placed.copy_numbers)
  List.filled_by(@pieces.size, at => @pieces[at].contents(placed.copy_numbers[at], placed.is_bad))
    + [cut(encoded, @chip)]
}

// A copy has its section's pages, and then blank spares. An empty slot has just a blank first
// block, unless that's bad.
pub spec fn Piece.is_filled_by(self, blocks: [Pages], copy_number: u8?, is_bad: [Bool]) -> Bool {
  is_first_good = @need.start is some(first) and is_bad.get(first) == false
  blocks.size == (if copy_number is none { Int(is_first_good) } else { @need.size() })
    and every at, pages in blocks {
      if copy_number is not none and at < @blocks.size {
        pages == @blocks[at]
      } else {
        pages.value.size == 0
      }
    }
}

fn Piece.contents(self, copy_number: u8?, is_bad: [Bool]) -> List<Pages> {
  proved require @blocks.size == @need.content
  proved require if copy_number is none and @need.start is some(start) { start < is_bad.size }
  claim never panics
  claim @is_filled_by(result, copy_number, is_bad)

  blank: Pages = Frozen.of([])
  if copy_number is not none { return @blocks + List.filled(@need.spares, blank) }

  // The ROM mustn't find older firmware, or an abandoned copy, in an empty slot.
  if @need.start is some(first) and not is_bad[first] { [blank] } else { [] }
}

pub fn Image.lay_out(self, is_bad: [Bool]) -> Placement fails Misfit {
  proved require is_bad.size == @chip.blocks
  claim if succeeds { @is_placed_by(result) and result.is_bad == is_bad }
  claim if fails misfit { @is_ruled_out(misfit, is_bad) }

  copy_numbers = slots.number_copies(@pieces, @quotas, is_bad)
  planned = planner.lay_out(@needs(), slots.bad_outside(@pieces, is_bad))
  Placement { is_bad, copy_numbers, layout: planned }
}

// Returns a placement without the block that failed.
pub fn Image.revise(self, before: Placement, failed: Block) -> Placement fails Misfit {
  proved require @is_placed_by(before) and failed < @chip.blocks
  claim never panics
  claim terminates
  spec now_bad = before.is_bad.with_item_at(failed, true)
  claim if succeeds { @is_placed_by(result) and result.is_bad == now_bad }
  claim if fails misfit { @is_ruled_out(misfit, now_bad) }

  // A failure in a slot moves nothing outside the slots, and a copy leaves only a slot that fails.
  claim if succeeds and slots.is_in_slot(@pieces, failed) { result.layout == before.layout }
  claim if succeeds {
    every at, piece in @pieces {
      if before.copy_numbers[at] is not none and not slots.has_block(piece, failed) {
        result.copy_numbers[at] is not none
      }
    }
  }

  var is_bad = copy before.is_bad
  is_bad[failed] = true
  if not @quotas.is_empty() and @pieces.any(piece => slots.has_block(piece, failed)) {
    copy_numbers = slots.number_copies(@pieces, @quotas, is_bad)
    return Placement { is_bad, copy_numbers, layout: copy before.layout }
  }

  proof slots.other_failures_change_nothing(
    @pieces, @quotas, before.is_bad, before.copy_numbers, failed,
  )
  Placement {
    is_bad,
    copy_numbers: copy before.copy_numbers,
    layout: planner.revise(before.layout, failed),
  }
}

// The misfit names only this image's pieces and its table.
pub spec fn Image.can_explain(self, misfit: Misfit) -> Bool {
  match misfit {
    :too_few_slots(quota, _) => quota < @quotas.size
    :too_few_blocks(needed, good) => needed > good >= 0
    :fixed_block(piece, _, _) | :no_run(piece, _) => piece <= @pieces.size
    :crowded_runs(pieces) => every piece in pieces { piece <= @pieces.size }
  }
}
