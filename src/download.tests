// Downloads to a simulated board, with an observer that checks the rules in NOTES.md from the lines
// that are sent.
import ../demo/board { Board }
import ./brute_force { can_fit, filled_slots, has_layout, slots_of }
import ./history
import ./layout { Layout }
import ./manifest { Rules, Section }
import ./planner { Misfit }
import ./protocol
import ./samples { image_of, rules, sample_sections, section, small_chip }

type Kept = Int where 0 <= it < 32

// How far a command gets before the board loses its power, and so its connection.
type Cut =
  | unheard
  | torn(Kept)  // A write or an erase reaches only some of each page's bytes. See `Bench.tear`.
  | unanswered

type Bench {
  sections: List<Section>,
  target: Board,
  reports: Map<Int, Int> = Map(),  // the block that the board says has failed, by command number
  cuts: Map<Int, Cut> = Map(),     // by command number
  lines: List<Text> = [],
  known_bad: Set<Int> = Set(),  // on any connection so far
  read_back: Map<(Int, Int), List<u8>> = Map(),  // what this connection saw since the last erase
  written: Set<(Int, Int)> = Set(),  // the pages sent whose content hasn't moved since
  unretired: List<Block> = [],  // what the server's ledger would hold
  spares: Set<Int> = Set(),  // those of the current layout, and empty slots' first blocks
  passed: Set<Int> = Set(),  // the spares that this connection has read to the end as blank
  erased: Set<Int> = Set(),  // the blocks that this connection has erased for their present content
  places: List<List<Block>>? = none,  // the layout that the last connection ended with
}

fn bench_for(sections: [Section], shape: chip.Chip = small_chip) -> Bench {
  chip.Chip { blocks, pages_per_block, page_size } = shape
  Bench { sections: copy sections, target: Board { blocks, pages_per_block, page_size } }
}

// Connects as often as it takes, and returns whether the board ended up bootable. It may be
// rejected only if no layout is left.
fn Bench.run(edit self) -> Bool {
  firmware = image_of(@sections, @shape())
  loop {
    is_finished = @connect(firmware) catch Misfit(_) {
      expect not has_layout(@sections, @shape(), @known_bad)
      return false
    }

    if is_finished { break }
  }

  @expect_bootable()
  true
}

// Returns false if the connection is cut.
fn Bench.connect(edit self, firmware: Image) -> Bool {
  @known_bad.extend(@target.bad + @target.retired)
  @read_back.clear()
  @passed.clear()
  @erased.clear()

  // A stuck bit is a wrong page to a board that reconnects, so its block may be sent again.
  for (block, _, _) in @target.stuck { @written.retain(place => place.0 != block) }
  bad = @target.bad.map(block => Block(block))
  retired = @target.retired.map(block => Block(block))
  var download = Download(firmware, history.latest_layout(firmware, bad, retired))
  if @places is some(earlier) { expect download.placed.layout.places == earlier }
  @places = download.placed.layout.places

  while download.command() is some(command) {
    expect @lines.size < 5_000
    cut = copy @cuts.get(@lines.size)
    if cut is some(:unheard | :torn(_)) {
      @lines.push("cut")
      if cut is some(:torn(kept)) { @tear(command, kept) }
      return false
    }

    before = copy download.placed
    @spares = spares_of(before.layout)
    for slot in @empty_slots() { @spares.add(slot[0]) }
    @passed.retain(block => @spares.has(block))
    reply = @exchange(protocol.command_line(command))
    download.answer(protocol.read_reply(reply, firmware.chip)) catch Misfit(misfit) {
      expect @target.boot() fails :no_table
      fail misfit
    }

    if command is :retire(block) {
      expect_sections_stay(before.layout, download.placed.layout, block)
    }

    @unretired.retain(block => not @target.retired.has(block))
    if download.failed_block() is some(block) { @unretired.push(block) }
    download.heed(@unretired)

    // Even if the reply is lost, the next connection has to find the layout that it led to.
    @forget_moved(before, download.placed)
    @places = download.placed.layout.places
    if cut is not none { return false }
  }

  true
}

fn Bench.shape(self) -> chip.Chip {
  chip.Chip {
    blocks: @target.blocks,
    pages_per_block: @target.pages_per_block,
    page_size: @target.page_size,
  }
}

// Returns the blocks of each slot that should have no copy.
fn Bench.empty_slots(self) -> List<List<Int>> {
  @sections.flat_map(wanted => {
    filled = filled_slots(wanted, @shape(), @known_bad)
    slots_of(wanted, @shape()).filter(slot => not filled.has(slot))
  })
}

fn spares_of(placed: Layout) -> Set<Int> {
  var spares = Set<Int>()
  for piece, blocks in placed.places {
    for block in blocks[placed.needs[piece].content..] { spares.add(block) }
  }

  spares
}

// A command as the bench reads it from its line, with none of the server's code.
type Sent =
  | withdraw
  | read(block: Int, page: Int)
  | erase(block: Int)
  | write(block: Int, page: Int, hex: Text)
  | retire(block: Int)
  | commit(block: Int)

fn parse_sent(line: Str) -> Sent? {
  match line.words().list() {
    ["WITHDRAW"] => :withdraw
    ["READ", block, page] => :read(try block.to_int(), try page.to_int())
    ["ERASE", block] => :erase(try block.to_int())
    ["WRITE", block, page, hex] => :write(try block.to_int(), try page.to_int(), hex)
    ["RETIRE", block] => :retire(try block.to_int())
    ["COMMIT", block] => :commit(try block.to_int())
    else => none
  }
}

// Judges a command, has the board carry it out or report a failure, and returns the reply.
fn Bench.exchange(edit self, line: Str) -> Text {
  sent = parse_sent(line) else panic("the bench doesn't know a command")
  @expect_allowed(sent)
  failed = @report_failure(sent)
  @lines.push(line.words().list().first_items(3).join(" "))
  if failed is some(block) { return "FAIL {block}" }

  reply = @target.answer(line) else panic("the board doesn't know a command")
  @record(sent, reply)
  if sent is :commit(_) { @expect_bootable() }
  reply
}

// ## The board's faults

// Returns the block that the board reports in place of carrying out the next command, if any.
fn Bench.report_failure(edit self, sent: Sent) -> Int? {
  if sent is :withdraw | :retire(_) { return none }
  failed = try @reports.get(@lines.size)
  if not @known_bad.add(failed) { return none }
  @damage(failed, 0, List.filled(@target.page_size, 0))
  failed
}

fn Bench.is_blank(self, block: Int, page: Int) -> Bool {
  @target.page(block, page) == List.filled(@target.page_size, u8(0xff))
}

fn Bench.is_stuck(self, block: Int, page: Int) -> Bool {
  @target.stuck.any(cell => cell.0 == block and cell.1 == page)
}

// Puts wrong bytes in a page. Its block then has to be erased, so its pages may be sent again.
fn Bench.damage(edit self, block: Int, page: Int, take bytes: List<u8>) {
  @target.flash[(block, page)] = bytes
  @written.retain(place => place.0 != block)
}

// A torn write leaves the page's first bytes blank, and a torn erase makes only those blank.
fn Bench.tear(edit self, command: Command, kept: Kept) {
  blanked = List.filled(kept, u8(0xff))
  if command is :write(block, page, bytes) {
    torn = blanked + bytes[kept..]
    if torn == bytes {
      @target.flash[(block, page)] = torn
    } else if torn.any(byte => byte != 0xff) {
      @damage(block, page, torn)
    }
  } else if command is :erase(block) {
    for page in 0..@target.pages_per_block {
      @target.flash[(block, page)] = blanked + @target.page(block, page)[kept..]
    }
  }
}

// ## The bench's records

// Takes a command that the board has carried out.
fn Bench.record(edit self, sent: Sent, reply: Str) {
  match sent {
    :erase(block) => {
      @read_back.retain((place, _) => place.0 != block)
      if not @spares.has(block) { @erased.add(block) }
    }
    :write(block, page, hex) => {
      @read_back[(block, page)] = @target.page(block, page)
      @written.add((block, page))
      if reply != "DATA {hex}" {
        @lose_block(block, is_faulty: @target.weak.has((block, page)) or @is_stuck(block, page))
      }
    }
    :read(block, page) => {
      @read_back[(block, page)] = @target.page(block, page)

      // A spare's page has to be blank, and so does one that's read after an erase and not written.
      if (@spares.has(block) or @erased.has(block)) and not @is_blank(block, page) {
        @lose_block(block, is_faulty: @is_stuck(block, page))
      } else if @spares.has(block) and page == @target.pages_per_block - 1 {
        @passed.add(block)
      }
    }
    :withdraw | :retire(_) | :commit(_) => {}
  }
}

// A page has read back wrong. That has to be the chip's fault, or the server has lost a good block.
fn Bench.lose_block(edit self, block: Int, is_faulty: Bool) {
  expect is_faulty
  @known_bad.add(block)
}

// A block that has been given other content may be written again, and so may a changed table.
fn Bench.forget_moved(edit self, earlier: Placement, later: Placement) {
  before = earlier.layout.places
  after = later.layout.places
  if before == after and earlier.copy_numbers == later.copy_numbers { return }
  for piece, blocks in before {
    for at, block in blocks {
      if piece == before.size - 1 or after[piece][at] != block {
        @written.retain(place => place.0 != block)
        @erased.swap_remove(block)
      }
    }
  }
}

// ## The rules on each command

fn Bench.expect_allowed(self, sent: Sent) {
  if sent is :read(block, _) | :erase(block) | :write(block, _, _) | :commit(block) {
    @expect_usable(block)
  }

  if sent is :erase(_) | :write(_, _, _) { @expect_withdrawn() }
  if sent is :write(block, page, hex) {
    @expect_writable(block, page, hex)
    @expect_not_sent_yet(block, page)
  }
}

// A bad block is left alone (rule 1). So are a spare that has passed, and an empty slot's blocks
// after its first.
fn Bench.expect_usable(self, block: Int) {
  expect not @known_bad.has(block)
  expect not @passed.has(block)
  expect not @empty_slots().any(slot => slot[1..].has(block))
}

// The board can't boot from a table while the flash is changing under it (rule 3).
fn Bench.expect_withdrawn(self) { expect @target.table_block is none }

// The page isn't all ff, and neither it nor a later one in its block is programmed (rule 4).
fn Bench.expect_writable(self, block: Int, page: Int, hex: Str) {
  expect hex != "ff".repeat(@target.page_size)
  for later in page..@target.pages_per_block {
    expect @is_blank(block, later) or @is_stuck(block, later)
  }
}

// Neither this page nor a later one has been sent for the block's present content (rule 5).
fn Bench.expect_not_sent_yet(self, block: Int, page: Int) {
  expect not @written.any(place => place.0 == block and place.1 >= page)
}

// The sections that didn't have the failed block stay where they are, if any layout allows that.
fn expect_sections_stay(before: Layout, after: Layout, failed: Block) {
  var is_used = copy after.is_avoided, movable = List<layout.Need>(), have_stayed = true
  for piece, blocks in before.places {
    if blocks.has(failed) or piece == before.places.size - 1 {
      movable.push(before.needs[piece])
    } else {
      for block in blocks { is_used[block] = true }
      if after.places[piece] != blocks { have_stayed = false }
    }
  }

  expect have_stayed or not can_fit(movable, is_used)
}

// ## The rules on a committed board

fn Bench.table_size(self) -> Int {
  first = @target.table_block else panic("no table")
  Int(@target.page(first, 0).be32(4) else panic("a page is too short"))
}

// Returns the blocks that the committed table reaches.
fn Bench.table_blocks(self) -> List<Int> {
  first = @target.table_block else panic("no table")
  count = @table_size().ceil_div(@target.pages_per_block * @target.page_size)
  List.filled_by(count, at => first + at)
}

// Checks the board's own view of the flash against the sections' rules.
fn Bench.expect_bootable(self) {
  entries = @target.boot()
  @expect_read_back(@table_blocks(), @table_size())

  var used = Set.of(@table_blocks()), names = List<Text>()
  for wanted in @sections {
    copies = entries.filter(entry => entry.name == wanted.rules.name)
    names.grow_by(copies.size, wanted.rules.name)
    if wanted.rules.slots is none {
      expect copies.size == wanted.rules.copies
    } else {
      expect copies.map(entry => entry.blocks + entry.spares)
        == filled_slots(wanted, @shape(), @known_bad)
      expect copies.size >= (wanted.rules.min_copies else wanted.rules.copies)
    }

    for at, entry in copies {
      blocks = entry.blocks + entry.spares
      expect entry.copy_number == at + 1 and entry.bytes == wanted.content
      expect entry.spares.size == wanted.rules.spares
      if wanted.rules.starts.get(at) is some(start) { expect blocks[0] == start }
      if wanted.rules.unbroken {
        expect blocks == List.filled_by(blocks.size, i => blocks[0] + i)
      }

      for block in blocks { expect used.add(block) }
      @expect_read_back(entry.blocks, entry.bytes.size)
      @expect_read_back(entry.spares, 0)
    }
  }

  for slot in @empty_slots() {
    expect not slot.any(block => used.has(block))
    if not @known_bad.has(slot[0]) { @expect_read_back([slot[0]], 0) }
  }

  expect entries.map(entry => entry.name) == names
  expect not used.has_any(@known_bad)
  expect Set.of(@target.retired + @target.bad) == @known_bad
}

// This connection has read back every page of these blocks as it is now, and the pages after the
// first `size` bytes are blank.
fn Bench.expect_read_back(self, blocks: [Int], size: Int) {
  for at in 0..blocks.size * @target.pages_per_block {
    (block, page) = (blocks[at / @target.pages_per_block], at % @target.pages_per_block)
    expect @read_back.get((block, page)) == @target.page(block, page)
    if at * @target.page_size >= size { expect @is_blank(block, page) }
  }
}

// ## Failures

// With no bad blocks, the sample has boot in 0 and 5, the kernel in 1 to 4, the files in 6 to 8 and
// the table in 9.
fn lines_with_no_failure() -> List<Text> {
  var bench = bench_for(sample_sections())
  expect bench.run()
  bench.lines
}

test "any block may fail at any command, and only the fixed start is fatal" {
  failed = each(0..16)
  for number in 1..lines_with_no_failure().size {
    var bench = bench_for(sample_sections())
    bench.reports[number] = failed
    expect bench.run() == (failed != 0)
  }
}

test "a failure at the commit moves one block, and then the table is written again" {
  commit = lines_with_no_failure().size - 1
  var bench = bench_for(sample_sections())
  bench.reports[commit] = 5
  expect bench.run()
  expect bench.lines[commit..] == [
    "COMMIT 9", "RETIRE 5",
    "READ 10 0", "ERASE 10", "WRITE 10 0", "WRITE 10 1", "WRITE 10 2", "READ 10 3",
    "READ 9 0", "READ 9 1", "ERASE 9", "WRITE 9 0", "WRITE 9 1", "WRITE 9 2", "WRITE 9 3",
    "COMMIT 9",
  ]
}

test "a failure in a block that isn't used costs no page" {
  commit = lines_with_no_failure().size - 1
  var bench = bench_for(sample_sections())
  bench.reports[commit] = 15
  expect bench.run()
  expect bench.lines[commit..] == ["COMMIT 9", "RETIRE 15", "COMMIT 9"]
}

// The kernel is in 0 to 2, the files are in 3 to 12, and the table is in 13.
test "a run takes the table's place rather than push out a section" {
  kernel = section(Rules { ..rules("kernel"), unbroken: true }, 3 * 128)
  var bench = bench_for([kernel, section(rules("files"), 10 * 128)])
  expect bench.run()
  bench.reports[bench.lines.size + 1] = 0
  expect bench.run()
  expect bench.target.boot().map(entry => entry.blocks)
    == [[13, 14, 15], List.filled_by(10, at => 3 + at)]
}

test "a chip on which every write but the first block's fails is rejected in the end" {
  var bench = bench_for(sample_sections())
  bench.target.weak = List.filled_by(15, at => (at + 1, 0))
  expect not bench.run()
}

test "four boot copies each begin at their own start, and any of those is fatal" {
  starts: List<Block> = [0, 4, 8, 12]
  boot = Rules { ..rules("boot"), copies: 4, starts, unbroken: each(false, true) }
  bad = each(0..16)
  var bench = bench_for([section(boot, 200)])
  bench.target.bad = [bad]
  expect bench.run() == (bad % 4 >= if boot.unbroken { 2 } else { 1 })
}

// The table has one block with pages of 64 bytes, and two with pages of 32.
test "on a crowded chip, any two failures move no section needlessly" {
  shape = chip.Chip { blocks: each(12..=14), pages_per_block: 2, page_size: each(32, 64) }
  block_size = 2 * shape.page_size
  sections = [
    section(Rules { ..rules("a"), unbroken: true }, each(3, 4) * block_size),
    section(Rules { ..rules("b"), unbroken: each(false, true) }, 2 * block_size),
    section(rules("c"), block_size),
  ]
  for first in 0..shape.blocks {
    for second in 0..shape.blocks {
      var bench = bench_for(sections, shape)
      bench.reports = Map.of_pairs([(10, first), (25, second)])
      _ = bench.run()
    }
  }
}

test "a stuck bit anywhere in a spare retires it" {
  var bench = bench_for(sample_sections())
  spare = each(4, 8)
  bench.target.stuck = [(spare, each(0..4), each(0..32))]
  expect bench.run() and bench.target.retired == [spare]
}

// The run is in 0 to 3, and moves to 1 to 4. So its second spare's block now has its first.
test "a spare that has passed is left alone when its run shifts around it" {
  shape = chip.Chip { ..small_chip, blocks: 6 }
  var bench = bench_for([section(Rules { ..rules("a"), unbroken: true, spares: 2 }, 256)], shape)
  commit = 29
  bench.reports[commit] = 0
  expect bench.run()
  expect bench.lines[commit] == "COMMIT 4" and bench.target.boot()[0].spares == [3, 4]
  expect bench.lines.count(line => line == "ERASE 3") == 1
}

// ## Lost connections

test "the power may be cut at any command, before or after a failure" {
  cut = each(Cut.unheard, :torn(1), :torn(31), :unanswered)
  weak = each((2, 1), (5, 2), (9, 3))  // in the kernel, a boot copy and the table
  for number in 0..lines_with_no_failure().size + 20 {
    var bench = bench_for(sample_sections())
    bench.target.weak = [weak]
    bench.cuts[number] = cut
    expect bench.run() and bench.target.retired == [weak.0]
  }
}

test "a half-written page is erased before it's written again, and its block isn't lost" {
  var bench = bench_for(sample_sections())
  bench.cuts[4] = :torn(each(1..6))
  bench.cuts[11] = :torn(each(1, 31))
  expect bench.run() and bench.target.retired == []
}

test "any two failures may come before a cut, in either order" {
  first = each(1..10)
  for second in 1..16 {
    var bench = bench_for(sample_sections())
    bench.reports = Map.of_pairs([(30, first), (45, second)])
    bench.cuts[55] = :unanswered
    _ = bench.run()
  }
}

// ## Generated faults and images

type AnyBlock = Int where 0 <= it < 24
type AnyPage = Int where 0 <= it < 4
type Gap = Int where 1 <= it <= 30

type Fault =
  | bad(AnyBlock)
  | weak(AnyBlock, AnyPage)
  | stuck(AnyBlock, AnyPage, at: Kept)
  | report(after: Gap, block: AnyBlock)
  | cut(after: Gap, how: Cut)
  | old_byte(AnyBlock, AnyPage, at: Kept)  // The flash isn't blank to begin with.

type Faults = List<Fault> where it.size <= 12

const wide_chip = chip.Chip { blocks: 24, pages_per_block: 2, page_size: 32 }
const deep_chip = chip.Chip { ..wide_chip, pages_per_block: 4 }

fn Bench.add_faults(edit self, faults: [Fault]) {
  var number = 0
  for fault in faults {
    match fault {
      :bad(block) => @target.bad.push(block)
      :weak(block, page) => @target.weak.push((block, page % @target.pages_per_block))
      :stuck(block, page, at) => @target.stuck.push((block, page % @target.pages_per_block, at))
      :report(after, block) => {
        number += after
        @reports[number] = block
      }
      :cut(after, how) => {
        number += after
        @cuts[number] = how
      }
      :old_byte(block, page, at) => {
        bytes = List.filled_by(32, i => if i == at { u8(0) } else { 0xff })
        @damage(block, page % @target.pages_per_block, bytes)
      }
    }
  }
}

// This image has every kind of rule, and a table of three blocks.
test "whatever fails, the rules hold" (faults: Faults) {
  var bench = bench_for(
    [
      section(Rules { ..rules("boot"), copies: 2, starts: [23], spares: 1 }, 40),
      section(Rules { ..rules("loader"), starts: [20], unbroken: true }, 100),
      section(Rules { ..rules("kernel"), unbroken: true, spares: 1 }, 150),
      section(Rules { ..rules("files"), spares: 1 }, 128),
    ],
    wide_chip,
  )
  bench.add_faults(faults)
  _ = bench.run()
}

type Few = Int where 0 <= it <= 2
type Copies = Int where 1 <= it <= 4
type Length = Int where 1 <= it <= 130
type Starts = List<AnyBlock> where it.size <= 4
data Drawn { copies: Copies, starts: Starts, unbroken: Bool, spares: Few, size: Length }

fn section_of(name: Str, drawn: Drawn) -> Section {
  Drawn { copies, starts, unbroken, spares, size } = drawn
  fixed = starts.first_items(copies).map(start => Block(start))
  section(Rules { ..rules(name), copies, starts: fixed, unbroken, spares }, size)
}

test "whatever the image, it's refused only if it can't fit, and else the rules hold" (
  first: Drawn,
  second: Drawn?,
  faults: Faults,
) {
  var sections: List<Section> = [section_of("a", first)]
  if second is some(drawn) { sections.push(section_of("b", drawn)) }
  _ = image_of(sections, wide_chip) catch _ {
    expect not has_layout(sections, wide_chip, Set())
    return
  }

  var bench = bench_for(sections, wide_chip)
  bench.add_faults(faults)
  _ = bench.run()
}

// Pages that are all ff can't be told from erased ones, and equal pages can't be told apart.
type Page = blank | zeros | ones | blank_but_last
type Pages = List<Page> where 1 <= it.size <= 10

fn sections_of(pages: [Page]) -> List<Section> {
  content = pages.flat_map(page => List.filled_by(32, at => match page {
    :blank => u8(0xff)
    :zeros => 0
    :ones => 1
    :blank_but_last => if at < 31 { 0xff } else { 7 }
  }))

  [
    Section { rules: Rules { ..rules("run"), unbroken: true, spares: 1 }, content },
    Section { rules: Rules { ..rules("loose"), copies: 2, spares: 1 }, content },
  ]
}

test "whatever the pages hold, and whatever image was there before, the rules hold" (
  pages: Pages,
  older: Pages?,
  faults: Faults,
) {
  var bench = bench_for(sections_of(pages), deep_chip)
  if older is some(old_pages) {
    var earlier = bench_for(sections_of(old_pages), deep_chip)
    expect earlier.run()
    bench.target = earlier.target
  }

  bench.add_faults(faults)
  _ = bench.run()
}

// With these, the first section has blocks 0 to 2, and a spare in 3.
const sparse_pages: List<Page> = [
  :ones,
  :blank,
  :zeros,
  :blank,
  :blank,
  :blank,
  :blank,
  :blank,
  :blank,
  :blank_but_last,
]

fn sparse_bench() -> Bench {
  var bench = bench_for(sections_of(sparse_pages), deep_chip)
  for page in 0..24 * 4 { bench.damage(page / 4, page % 4, List.filled(32, 0)) }
  bench
}

test "a stuck bit in a skipped page retires its block" {
  page = each(1, 3, 4, 5, 6, 7, 8)
  var bench = sparse_bench()
  bench.target.stuck = [(page / 4, page % 4, each(0, 31))]
  expect bench.run() and bench.target.retired == [page / 4]
}

test "with skipped pages, the power may be cut at any command" {
  cut = each(Cut.unheard, :torn(1), :torn(31), :unanswered)
  var steady = sparse_bench()
  expect steady.run()
  for number in 0..steady.lines.size {
    var bench = sparse_bench()
    bench.cuts[number] = cut
    expect bench.run() and bench.target.retired == []
  }
}

// ## Slots

// On `wide_chip`, boot's slots have a block and a spare, and the loader's have two blocks. The
// table has four blocks, and reaches only three if a copy is missing.
fn slotted_sections() -> List<Section> {
  boot = Rules { ..rules("boot"), copies: 2, min_copies: 1, unbroken: true }
  [
    section(Rules { ..boot, slots: [4, 0, 2], spares: 1 }, 40),
    section(Rules { ..rules("kernel"), unbroken: true }, 100),
    section(Rules { ..boot, name: "loader", copies: 3, min_copies: 2, slots: [22, 6, 20] }, 70),
    section(Rules { ..rules("files"), spares: 1 }, 64),
  ]
}

test "with slots, any block may fail at any command, and the power may be cut soon after" {
  failed = each(0..24)
  var steady = bench_for(slotted_sections(), wide_chip)
  expect steady.run()
  for number in 1..steady.lines.size {
    var bench = bench_for(slotted_sections(), wide_chip)
    bench.reports[number] = failed
    bench.cuts[number + number % 7] = :unanswered
    expect bench.run()
  }
}

test "a table that's short of a copy doesn't move, and its last block is left alone" {
  var whole = bench_for(slotted_sections(), wide_chip), short = copy whole
  short.target.bad = [7]
  expect whole.run() and short.run()
  expect whole.table_blocks() == [8, 9, 10, 11]
  expect short.table_blocks() == [8, 9, 10]
  expect not short.lines.any(line => line.words().get(1) == "11")
}

test "with slots, whatever fails and whatever was there before, the rules hold" (
  faults: Faults,
  was_flashed: Bool,
) {
  var bench = bench_for(slotted_sections(), wide_chip)
  if was_flashed {
    // This leaves a sound copy of boot in its last slot.
    var earlier = copy bench
    earlier.target.bad = [4]
    expect earlier.run()
    bench.target.flash = earlier.target.flash
  }

  bench.add_faults(faults)
  _ = bench.run()
}

// Each slot is in a fifth of the chip, so two overlap only if they're drawn the same.
type Fifth = Int where 0 <= it < 5
type Fifths = List<Fifth> where 1 <= it.size <= 4
type Short = Int where 1 <= it <= 128
data Slotted { fifths: Fifths, extra_slots: Few, may_lose: Few, spares: Few, size: Short }

test "whatever the slots, an image is refused only if it can't fit, and else the rules hold" (
  drawn: Slotted,
  other: Drawn?,
  faults: Faults,
) {
  slots = Set.of(drawn.fifths).keys().map(fifth => 5 * fifth)
  copies = max(slots.size - drawn.extra_slots, 1)
  min_copies = max(copies - drawn.may_lose, 1)
  slotted = section(
    Rules { ..rules("a"), copies, min_copies, slots, unbroken: true, spares: drawn.spares },
    drawn.size,
  )
  var sections: List<Section> = [slotted]
  if other is some(rest) { sections.insert(0, section_of("b", rest)) }
  _ = image_of(sections, wide_chip) catch _ {
    expect not has_layout(sections, wide_chip, Set())
    return
  }

  var bench = bench_for(sections, wide_chip)
  bench.add_faults(faults)
  _ = bench.run()
}
