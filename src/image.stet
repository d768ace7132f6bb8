// An image that's ready to be laid out: each copy of each section is a piece, cut into blocks and
// pages. A section with slots has a piece for each slot instead. The layout table is laid out as
// one more piece, after the others.
import crc
import ./chip { Block, Chip, PageSize }
import ./layout { Layout, Need }
import ./layout_table { entry_size }
import ./manifest { InvalidImage, Manifest, Name, Section }
import ./packing
import ./planner { Misfit }
import ./slots { Quota }

// The pages of one block. The last block of a piece may have fewer than would fit.
pub type Pages = Frozen<List<List<u8>>>

pub type Role =
  | numbered(u8)       // It's this copy of its section, from 1, on every board.
  | slot(quota: Size)  // Its section's quota has this position in the image.

pub data Piece {
  name: Name,
  role: Role,
  size: Size,  // in bytes
  checksum: u32,
  need: Need,
  blocks: List<Pages>,
}

pub type Image {
  pub readonly chip: Chip,
  pub readonly pieces: List<Piece>,
  pub readonly quotas: List<Quota>,  // one for each section with slots
}
  claim every piece in @pieces { piece.blocks.size == piece.need.content }
  claim @pieces.count(piece => planner.is_movable_run(piece.need)) <= max_movable_runs
  claim 1 <= table_blocks(@pieces, @quotas, @chip) <= @chip.blocks and @pieces.size < 1 << 40

// How an image lies on one board.
pub data Placement {
  is_bad: List<Bool>,
  layout: Layout,  // It gives each slot its blocks, and takes them as good even if they aren't.
  copy_numbers: List<u8?>,  // which copy each piece holds, if any
}

pub fn Placement.has_same_table(self, other: Placement) -> Bool {
  @layout.places == other.layout.places and @copy_numbers == other.copy_numbers
}

// Returns the size of a table that lists every copy.
pub fn full_table_size(pieces: [Piece], quotas: [Quota]) -> Size {
  layout_table.frame_size
    + pieces.sum(piece => if piece.role is :slot(_) {
      0
    } else {
      entry_size(piece.name, piece.need.size())
    })
    + quotas.sum(quota => quota.copies * entry_size(quota.name, quota.length))
}

fn table_blocks(pieces: [Piece], quotas: [Quota], shape: Chip) -> Size {
  shape.blocks_for(full_table_size(pieces, quotas))
}

// The piece is the copy at position `at` of the section, with all that image.json asks of it.
spec fn is_copy(piece: Piece, section: Section, at: Int, shape: Chip) -> Bool {
  rules = section.rules
  piece.name == rules.name
    and (if rules.slots is none { piece.role is :numbered(number) and number == at + 1 })
    and piece.size == section.content.size
    and piece.checksum == crc.crc32_of(0, section.content)
    and piece.need.content == piece.blocks.size
    and piece.need.spares == rules.spares
    and piece.need.is_unbroken == rules.unbroken
    and not piece.need.is_table
    and (if 0 <= at < rules.starts.size {
      piece.need.start == rules.starts[at]
    } else {
      piece.need.start is none
    })
    and holds(piece.blocks, section.content, shape)
}

// The pieces are all the copies of all the sections, in order, and nothing else.
spec fn are_copies(pieces: [Piece], sections: [Section], shape: Chip) -> Bool {
  section = sections.last() else return pieces.size == 0
  first = pieces.size - section.rules.copies
  first >= 0
    and (every at, piece in pieces[first..] { is_copy(piece, section, at, shape) })
    and are_copies(pieces[..first], sections[..sections.size - 1], shape)
}

// Reading the blocks' pages in order gives the bytes, and then ff to the end of their last page.
pub spec fn holds(blocks: [Pages], bytes: [u8], shape: Chip) -> Bool {
  block_size = shape.pages_per_block * shape.page_size
  (blocks.size - 1) * block_size < bytes.size <= blocks.size * block_size
    and every at, pages in blocks {
      end = min((at + 1) * block_size, bytes.size)
      is_paged(pages.value, bytes[at * block_size..end], shape.page_size)
    }
}

spec fn is_paged(pages: [List<u8>], bytes: [u8], page_size: Int) -> Bool {
  (pages.size - 1) * page_size < bytes.size <= pages.size * page_size
    and every number, page in pages {
      page.size == page_size
        and every at, byte in page { byte == (bytes.get(number * page_size + at) else 0xff) }
    }
}

// One place among the runs is kept for the layout table.
const max_movable_runs = packing.max_runs - 1

// Fails unless the image fits a chip that has no bad blocks.
pub fn Image.new(manifest: Manifest) -> Image fails InvalidImage {
  claim if succeeds {
    result.chip == manifest.chip and are_copies(result.pieces, manifest.sections, manifest.chip)
  }

  if manifest.sections.is_empty() { fail InvalidImage { reason: "the image has no sections" } }
  slots.check(manifest)
  var pieces = List<Piece>(), quotas = List<Quota>()
  for at, section in manifest.sections {
    invariant are_copies(pieces, manifest.sections[..at], manifest.chip)

    name = section.rules.name
    if pieces.any(piece => piece.name == name) {
      fail InvalidImage { reason: "two sections are named {name}" }
    }

    pieces.append(pieces_of(section, quotas.size, manifest.chip))
    if slots.quota_of(section, manifest.chip) is some(quota) { quotas.push(quota) }
  }

  if pieces.count(piece => planner.is_movable_run(piece.need)) > max_movable_runs {
    fail InvalidImage {
      reason: "more than {max_movable_runs} copies are unbroken and have no fixed start",
    }
  }

  if table_blocks(pieces, quotas, manifest.chip) > manifest.chip.blocks {
    fail InvalidImage { reason: "the layout table is larger than the chip" }
  }

  image = Image { chip: manifest.chip, pieces, quotas }
  _ = image.lay_out(List.filled(image.chip.blocks, false)) catch misfit {
    fail InvalidImage { reason: "the image doesn't fit a perfect chip: {image.explain(misfit)}" }
  }

  image
}

// `quota` is the position that the section's quota will have, if it has slots.
fn pieces_of(section: Section, quota: Size, shape: Chip) -> List<Piece> fails InvalidImage {
  claim if succeeds {
    result.size == section.rules.copies
      and every at, piece in result { is_copy(piece, section, at, shape) }
  }

  rules = section.rules
  content = shape.blocks_for(section.content.size)
  if content == 0 {
    fail InvalidImage { reason: "section {rules.name} is empty" }
  }

  if content > shape.blocks {
    fail InvalidImage { reason: "section {rules.name} is larger than the chip" }
  }

  if rules.starts.size > rules.copies {
    fail InvalidImage { reason: "section {rules.name} has more starts than copies" }
  }

  blocks = cut(section.content, shape)
  checksum = crc.crc32(0, section.content)
  List.filled_by(rules.slots?.size else rules.copies, at => Piece {
    name: rules.name,
    role: if rules.slots is none { :numbered(u8(at + 1)) } else { :slot(quota) },
    size: section.content.size,
    checksum,
    need: Need {
      content,
      spares: rules.spares,
      start: if rules.slots is some(starts) { Block(starts[at]) } else { rules.starts.get(at) },
      is_unbroken: rules.unbroken,
    },
    blocks,
  })
}

// Cuts bytes into blocks of whole pages. The last page is filled up as erased flash is.
fn cut(bytes: [u8], shape: Chip) -> List<Pages> {
  claim holds(result, bytes, shape)

  bytes.chunks(shape.pages_per_block * shape.page_size)
    .map(block => Frozen.of(pages_of(block, shape.page_size)))
}

fn pages_of(bytes: [u8], page_size: PageSize) -> List<List<u8>> {
  claim is_paged(result, bytes, page_size)

  bytes.chunks(page_size).map(part => {
    var page = copy part
    page.grow_to(page_size, chip.erased_byte)
    page
  })
}

// The table is unbroken, since a board is only told where it begins.
pub spec fn Image.all_needs(self) -> [Need] {
  claim result.size == @pieces.size + 1
  claim result.count(need => planner.is_movable_run(need)) <= packing.max_runs

  @pieces.map(piece => piece.need)
    + [Need { content: table_blocks(@pieces, @quotas, @chip), is_unbroken: true, is_table: true }]
}

fn Image.needs(self) -> List<Need> {
  claim result == @all_needs()

  content = table_blocks(@pieces, @quotas, @chip)
  @pieces.map(piece => piece.need) + [Need { content, is_unbroken: true, is_table: true }]
}

pub spec fn Image.is_placed_by(self, placed: Placement) -> Bool {
  placed.layout.needs == @all_needs()
    and placed.is_bad.size == @chip.blocks
    and placed.layout.is_bad == slots.bad_outside(@pieces, placed.is_bad)
}

// No layout of this image avoids these bad blocks, and the misfit gives a true reason.
pub spec fn Image.is_ruled_out(self, misfit: Misfit, is_bad: [Bool]) -> Bool {
  claim if result { @can_explain(misfit) }

  planner.has_no_layout(@all_needs(), is_bad) and planner.is_true(misfit, @all_needs(), is_bad)
}

// These blocks hold the table that says where `placed` has each copy.
pub spec fn Image.is_table(self, blocks: [Pages], placed: Placement) -> Bool {
  places = placed.layout.places
  places.size == @pieces.size + 1
    and holds(
      blocks,
      layout_table.table_bytes(@pieces, places[..@pieces.size], placed.copy_numbers),
      @chip,
    )
}

// Returns the pages that belong in each piece's blocks, from its first. A block with no pages has
// to be blank, and the blocks past the end of a piece's list are left alone.
pub fn Image.contents(self, placed: Placement) -> List<List<Pages>> {
  proved require @is_placed_by(placed)
  claim never panics
  claim result.size == @pieces.size + 1
  claim @is_table(result[@pieces.size], placed)
  claim result[@pieces.size].size <= placed.layout.places[@pieces.size].size

  places = placed.layout.places
  proof planner.layout_has_room(placed.layout.needs, placed.layout.is_bad, places)
  encoded = layout_table.encode(@pieces, places[..@pieces.size], placed.copy_numbers)
  List.filled_by(@pieces.size, at => @pieces[at].contents(placed.copy_numbers[at], placed.is_bad))
    + [cut(encoded, @chip)]
}

fn Piece.contents(self, copy_number: u8?, is_bad: [Bool]) -> List<Pages> {
  blank: Pages = Frozen.of([])
  if copy_number is not none { return @blocks + List.filled(@need.spares, blank) }

  // The ROM mustn't find older firmware, or an abandoned copy, in an empty slot.
  if @need.start is some(first) and not is_bad[first] { [blank] } else { [] }
}

pub fn Image.lay_out(self, is_bad: [Bool]) -> Placement fails Misfit {
  proved require is_bad.size == @chip.blocks
  claim if succeeds { @is_placed_by(result) and result.is_bad == is_bad }
  claim if fails misfit { @is_ruled_out(misfit, is_bad) }

  copy_numbers = slots.number_copies(@pieces, @quotas, is_bad)
  planned = planner.lay_out(@needs(), slots.bad_outside(@pieces, is_bad))
  Placement { is_bad, copy_numbers, layout: planned }
}

// Returns a placement without the block that failed.
pub fn Image.revise(self, before: Placement, failed: Block) -> Placement fails Misfit {
  proved require @is_placed_by(before) and failed < @chip.blocks
  claim never panics
  claim terminates
  spec now_bad = before.is_bad.with_item_at(failed, true)
  claim if succeeds { @is_placed_by(result) and result.is_bad == now_bad }
  claim if fails misfit { @is_ruled_out(misfit, now_bad) }

  var is_bad = copy before.is_bad
  is_bad[failed] = true
  copy_numbers = slots.number_copies(@pieces, @quotas, is_bad)
  is_in_slot = @pieces.any(piece => slots.has_block(piece, failed))
  planned = if is_in_slot { copy before.layout } else { planner.revise(before.layout, failed) }
  Placement { is_bad, copy_numbers, layout: planned }
}

// Returns the end of a bootable board's log line, which is empty if it has every copy.
pub fn Image.describe_shortfalls(self, placed: Placement) -> LogLine {
  proved require @is_placed_by(placed)
  claim never panics

  // A section's last copy has the highest number.
  var counts = List<u8>.filled(@quotas.size, 0)
  for at, piece in @pieces {
    if piece.role is :slot(quota) and placed.copy_numbers[at] is some(number) {
      counts[quota] = number
    }
  }

  var line: LogLine = "", lead: LogLine = ", with"
  for at, quota in @quotas {
    if counts[at] == quota.copies { continue }
    line.add("{lead} {counts[at]} of {quota.copies} copies of {quota.name}")
    lead = ","
  }

  line
}

// The misfit names only this image's pieces and its table.
pub spec fn Image.can_explain(self, misfit: Misfit) -> Bool {
  match misfit {
    :too_few_slots(quota, _) => quota < @quotas.size
    :too_few_blocks(_, _) => true
    :fixed_block(piece, _, _) | :no_run(piece, _) => piece <= @pieces.size
    :crowded_runs(pieces) => every piece in pieces { piece <= @pieces.size }
  }
}

pub fn Image.explain(self, misfit: Misfit) -> Text {
  proved require @can_explain(misfit)
  claim never panics

  match misfit {
    :too_few_slots(at, good) => {
      quota = @quotas[at]
      "{quota.name} needs {quota.min_copies} of its {quota.slots} slots, and can use {good}"
    }
    :too_few_blocks(needed, good) => {
      // The planner counts every block of a slot as both needed and good.
      in_slots = @pieces.sum(piece => if piece.role is :slot(_) { piece.need.size() } else { 0 })
      which = if @quotas.is_empty() { "good blocks" } else { "good blocks outside its slots" }
      "the image needs {needed - in_slots} {which}, and the chip has {good - in_slots}"
    }
    :fixed_block(piece, block, obstacle) => {
      why = match obstacle {
        :bad => "is bad"
        :taken => "another fixed section needs too"
        :missing => "is past the end of the chip"
      }

      "{@title(piece)} needs block {block}, which {why}"
    }
    :no_run(piece, longest) => {
      length = @needs()[piece].size()
      "{@title(piece)} needs {length} blocks in a row, and the longest free run has {longest}"
    }
    :crowded_runs(pieces) => {
      titles = pieces.map(piece => @title(piece)).join(", ")
      "the free runs can't hold all of these unbroken: {titles}"
    }
  }
}

fn Image.title(self, at: Size) -> Text {
  if at == @pieces.size { return "the layout table" }
  piece = @pieces[at]
  has_twin = @pieces.count(other => other.name == piece.name) > 1
  if has_twin and piece.role is :numbered(number) {
    "{piece.name} copy {number}"
  } else {
    piece.name
  }
}
