// One board's download, as a machine that never waits. `command` is what to send next, and `answer`
// takes the board's reply to it.
part download/flash_model

import ./carry_over
import ./chip { Block }
import ./image { Image }
import ./job { Job }
import ./placement { Placement }
import ./planner
import ./worklist { Position, are_jobs_for, first_unfinished, is_first_unfinished, jobs_for }

pub type Command =
  | withdraw  // The board mustn't boot from an older table while its content is overwritten.
  | read(Block, page: Size)
  | erase(Block)
  | write(Block, page: Size, bytes: List<u8>)
  | retire(Block)  // The board adds it to the bad blocks that it reports.
  | commit(Block)

pub type Reply = ok | data(List<u8>) | failed(Block)

// The reply isn't one that the command can have.
pub data WrongReply {}

type Phase =
  | withdrawing
  | filling
  | retiring(Block)
  | bootable
  | recalling(Block)  // It failed during the commit, so the table is withdrawn before it's retired.

pub type Download {
  pub readonly firmware: read Image,
  pub readonly placed: Placement,
  phase: Phase = :withdrawing,
  jobs: List<List<Job>>,  // They're done in order, so the table is last.
  current: Position?,     // none when every job is done
}
  claim @placed.is_of(@firmware) and are_jobs_for(@jobs, @firmware, @placed)
  claim @jobs.size > 0 and is_first_unfinished(@jobs, @current)
  claim planner.is_plannable(@placed.layout.needs, @placed.layout.is_avoided)
  claim if @phase is :retiring(block) | :recalling(block) { @placed.is_bad.get(block) == false }

pub fn Download.new(firmware: Image, take placed: Placement) -> Download {
  require placed.layout.places.size == firmware.pieces.size + 1
  proved require placed.is_of(firmware)
  claim never panics
  claim result.placed == placed and result.firmware == firmware
  claim result.command() == :withdraw
  claim every list in result.jobs {
    every each in list { each.is_new() }
  }

  // It takes nothing for granted about the flash.
  claim every list in result.jobs {
    every each in list {
      every flash: List<List<u8>> { each.is_true_of(flash) }
    }
  }

  jobs = jobs_for(firmware, placed)
  Download { firmware, placed, current: first_unfinished(jobs, 0, 0), jobs }
}

// Returns none once the board is bootable.
pub fn Download.command(self) -> Command? {
  claim never panics

  // No bad block is touched.
  claim if result is some(:erase(block) | :write(block, _, _) | :commit(block)) {
    not @placed.is_bad[block]
  }

  // No write carries a page that's all ff.
  claim if result is some(:write(_, _, bytes)) { not job.is_erased(bytes) }

  // The table is committed only when every page of every block has been verified.
  claim if result is some(:commit(block)) {
    block == @placed.layout.places[@placed.layout.places.size - 1][0] and every list in @jobs {
      every each in list { each.verified == each.page_count }
    }
  }

  // By then, the first block of each slot with no copy is bad, or has been read back blank.
  claim if result is some(:commit(_)) {
    every at, piece in @firmware.pieces {
      if @placed.copy_numbers[at] is none and piece.need.start is some(first) {
        @placed.is_bad.get(first) != false or carry_over.is_blanked(first, @jobs)
      }
    }
  }

  // A write is of its block's first page that isn't verified, and a block that's being filled isn't
  // erased.
  claim every list in @jobs {
    every each in list {
      if result is some(:write(block, page, bytes)) and block == each.block {
        page == each.verified and bytes == each.pages.value[page] and each.stage is :verifying
      }
    }
  }

  claim every list in @jobs {
    every each in list {
      if result == :erase(each.block) { each.stage is :dirty }
    }
  }

  // A block whose job is done, such as a spare that has passed, isn't read again.
  claim every list in @jobs {
    every each in list {
      if result is some(:read(block, _)) and block == each.block { not each.is_done() }
    }
  }

  // So on the real flash, a page is written only if it and all after it in its block are blank. The
  // commit finds each block with its pages and nothing else.
  claim @is_safe_on_flash(result)

  match @phase {
    :withdrawing | :recalling(_) => :withdraw
    :filling => {
      position =
        @current else return :commit(@placed.layout.places[@placed.layout.places.size - 1][0])
      command_for(@jobs[position.piece][position.at])
    }
    :retiring(block) => :retire(block)
    :bootable => none
  }
}

fn command_for(current: Job) -> Command {
  match current.next_step() {
    :read(page) => :read(current.block, page)
    :erase => :erase(current.block)
    :write(page, bytes) => :write(current.block, page, bytes)
  }
}

// Returns the block that has failed, until the board confirms that it has retired it.
pub fn Download.failed_block(self) -> Block? {
  claim result == if @command() is some(:retire(block)) { some(block) } else { none }

  if @phase is :retiring(block) { block } else { none }
}

// Unless all these blocks count as bad, the download won't touch the flash, commit or end.
pub spec fn Download.has_heeded(self, failures: [Block]) -> Bool {
  @command() is some(:withdraw | :retire(_))
    or every block in failures { @placed.is_bad.get(block) != false }
}

// Takes the blocks that the server has seen fail on any of this board's connections, oldest first.
// The first that isn't bad yet is retired next, unless a withdrawal or a retirement is due.
pub fn Download.heed(edit self, failures: [Block]) {
  claim never panics
  claim @has_heeded(failures)
  claim identical(self, Download { ..old self, phase: @phase })
  claim @phases_left() <= (old self).phases_left()

  // It adds only the retirement of the oldest of them, and withdraws a committed table first.
  claim @phase == old @phase
    or (failures.first_where(failed => @placed.is_bad.get(failed) == false) is some(block)
      and match old @phase {
        :filling => @phase == :retiring(block)
        :bootable => @phase == :recalling(block)
        else => false
      })

  block = failures.first_where(failed => @placed.is_bad.get(failed) == false) else return
  match @phase {
    :filling => @phase = :retiring(block)
    :bootable => @phase = :recalling(block)
    :withdrawing | :retiring(_) | :recalling(_) => {}
  }
}

// Fails with a Misfit if a block has failed and no layout fits what's left.
pub fn Download.answer(edit self, reply: Reply) {
  // A block that fails is retired next, and is bad from then on.
  claim if succeeds and reply is :failed(block) { @command() == :retire(block) }
  claim if succeeds
      and (old self).command() is some(:write(block, _, sent))
      and reply is :data(bytes) {
    if bytes != sent { @command() == :retire(block) }
  }

  claim if succeeds and (old self).shows_failed_erase(reply) is some(block) {
    @command() == :retire(block)
  }

  claim if succeeds and (old self).command() is some(:retire(block)) { @placed.is_bad[block] }
  claim @placed.is_bad.size == (old @placed.is_bad).size
  claim every block, was_bad in old @placed.is_bad {
    if was_bad { @placed.is_bad[block] }
  }

  // No other block is retired, so a board isn't rejected for want of one that's good.
  claim if succeeds and @command() is some(:retire(block)) {
    reply == :failed(block)
      or ((old self).command() is some(:write(written, _, sent))
        and written == block
        and reply != :data(sent))
      or (old self).shows_failed_erase(reply) == block
      or old @phase == :recalling(block)
  }

  // A page that's written and read back correctly is counted, so the next write is of a later one.
  claim if succeeds
      and (old self).command() is some(:write(block, page, sent))
      and reply == :data(sent) {
    every list in @jobs {
      every each in list {
        if each.block == block { each.verified == page + 1 }
      }
    }
  }

  // Every reply that the protocol allows is taken, and brings the end nearer.
  claim never panics
  claim terminates
  claim (fails WrongReply) == not is_allowed((old self).command(), reply, old @placed.is_bad)
  claim if succeeds { @is_nearer_than(old self) }

  // A board is rejected only when it has retired a block, and no layout fits what's left.
  claim if fails planner.Misfit(misfit) {
    (old self).command() is some(:retire(block))
      and placement.is_ruled_out(@firmware, misfit, (old @placed.is_bad).with_item_at(block, true))
  }

  // The layout changes only as a block is retired, so the list of those is enough to resume.
  claim if succeeds {
    if (old self).command() is some(:retire(block)) {
      placement.revise(@firmware, old @placed, block) returns revised and @placed == revised
    } else {
      @placed == old @placed
    }
  }

  // A revision gives up no spare, or any other rule.
  claim @placed.layout.needs == old @placed.layout.needs and @firmware == old @firmware

  // When anything moves, none of the earlier table counts as verified.
  claim if @placed.layout.places != old @placed.layout.places
      or @placed.copy_numbers != old @placed.copy_numbers {
    every each in @jobs[@jobs.size - 1] { each.is_new() }
  }

  // The download ends only with a commit that the board has confirmed.
  claim if succeeds and @command() is none {
    (old self).command() is some(:commit(_)) and reply is :ok
  }

  claim every piece, list in @jobs {
    every at, after in list {
      is_earned((old @jobs)[piece].get(at), after, (old self).command(), reply)
        or carry_over.is_finished_blanking(after, old @jobs)
    }
  }

  claim every piece in 0..@jobs.size - 1 {
    every at, after in @jobs[piece] {
      if (old @jobs)[piece].get(at) is some(before) { is_kept(before, after) }
    }
  }

  claim carry_over.keeps_blanked_blocks(old @jobs, @jobs)

  // If the board follows the protocol, the download stays right about what each block holds.
  claim if succeeds { stays_right_about_flash(old self, reply, self) }

  // The pages that an earlier connection left in a block are kept.
  claim keeps_earlier_pages(old self, reply, self)

  // No two jobs share a block, so the one whose page is being read is the current job.
  prove if @shows_failed_erase(reply) is not none {
    @current is some(position)
      and @command() is some(:read(_, page))
      and reply is :data(bytes)
      and @jobs[position.piece][position.at].is_failed_erase(page, bytes)
  }

  // Whether it's written or skipped, the page that's read back is the first that isn't verified.
  prove if @phase is :filling and @current is some(position) {
    current = @jobs[position.piece][position.at]
    if current.stage is :verifying {
      @command() is some(:read(block, page) | :write(block, page, _))
        and block == current.block
        and page == current.verified
    }
  }

  match (@phase, reply) {
    (:withdrawing, :ok) => @phase = :filling
    (:recalling(block), :ok) => @phase = :retiring(block)
    (:filling, :failed(block)) => {
      // A block can fail only once, or a board could keep a download going forever.
      if @placed.is_bad.get(block) != false { fail WrongReply {} }
      @phase = :retiring(block)
    }
    (:filling, _) => @record(reply)
    (:retiring(block), :ok) => {
      revised = placement.revise(@firmware, @placed, block)
      carry_over.revise_jobs(edit @jobs, @firmware, @placed, revised)
      @placed = revised
      @current = first_unfinished(@jobs, 0, 0)
      @phase = :filling
    }
    else => fail WrongReply {}
  }
}

// The replies that PROTOCOL.md allows.
spec fn is_allowed(sent: Command?, reply: Reply, is_bad: [Bool]) -> Bool {
  command = sent else return false
  match reply {
    :ok => command is :withdraw | :erase(_) | :retire(_) | :commit(_)
    :data(_) => command is :read(_, _) | :write(_, _, _)
    :failed(block) => command is not :withdraw | :retire(_) and is_bad.get(block) == false
  }
}

// None of these three numbers is ever negative, so a download can't get nearer forever.
spec fn Download.is_nearer_than(self, earlier: Download) -> Bool {
  if @good_blocks() != earlier.good_blocks() { return @good_blocks() < earlier.good_blocks() }
  if @phases_left() != earlier.phases_left() { return @phases_left() < earlier.phases_left() }
  @steps_left() < earlier.steps_left()
}

pub spec fn Download.good_blocks(self) -> Int {
  claim result >= 0

  @placed.is_bad.count(bad => not bad)
}

// Retiring comes last, since it goes back to filling only with one good block fewer.
pub spec fn Download.phases_left(self) -> Int {
  claim result >= 0

  match @phase {
    :withdrawing => 4
    :filling => 3
    :bootable => 2
    :recalling(_) => 1
    :retiring(_) => 0
  }
}

pub spec fn Download.steps_left(self) -> Int {
  claim result >= 0

  @jobs.sum(list => list.sum(each => each.steps_left()))
}

// Returns the block that's being read, if the reply has a page that should be blank and isn't.
spec fn Download.shows_failed_erase(self, reply: Reply) -> Block? {
  if @command() is some(:read(block, page)) and reply is :data(bytes) and any list in @jobs {
    any each in list { each.block == block and each.is_failed_erase(page, bytes) }
  } {
    block
  } else {
    none
  }
}

// A page counts as verified only if it did before, in the same block, or if the board has just
// read it back from there correctly.
spec fn is_earned(earlier: Job?, after: Job, sent: Command?, reply: Reply) -> Bool {
  if after.verified == 0 { return true }
  before = earlier else return false
  if after.block != before.block or after.pages != before.pages { return false }
  after.verified == before.verified
    or (after.verified == before.verified + 1
      and sent is some(:read(block, page) | :write(block, page, _))
      and block == before.block
      and page == before.verified
      and reply is :data(bytes)
      and before.belongs(page, bytes))
}

// Once a block is being written or is done, it loses nothing for as long as its content stays.
spec fn is_kept(before: Job, after: Job) -> Bool {
  if after.block != before.block or after.has_no_pages() != before.has_no_pages() { return true }
  (if before.is_done() { after == before })
    and (if before.stage is :verifying {
      after.stage is :verifying and after.verified >= before.verified
    })
}

fn Download.record(edit self, reply: Reply) fails WrongReply {
  Position { piece, at } = @current else {
    if reply is not :ok { fail WrongReply {} }
    @phase = :bootable
    return
  }

  edit current = @jobs[piece][at]
  match (current.stage, reply) {
    (:unknown | :blank_until(_), :data(bytes)) => current.record_read(bytes)
    (:dirty, :ok) => current.record_erase()
    (:verifying, :data(bytes)) => if not current.record_read_back(bytes) {
      @phase = :retiring(current.block)
    }
    else => fail WrongReply {}
  }

  @current = first_unfinished(@jobs, piece, at)
}
