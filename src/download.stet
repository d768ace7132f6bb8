// One board's download, as a machine that never waits. `command` is what to send next, and `answer`
// takes the board's reply to it. Their claims are numbered as the rules in NOTES.md are.
part download/flash_model, download/rules, proofs/download

import ./carry_over
import ./chip { Block }
import ./image { Image }
import ./job { Job }
import ./placement { Placement }
import ./planner
import ./worklist {
  Position, are_good, carry_image, covers, first_unfinished, is_first_unfinished, jobs_for,
}

pub type Command =
  | withdraw  // The board mustn't boot from an older table while its content is overwritten.
  | read(Block, page: Size)
  | erase(Block)
  | write(Block, page: Size, bytes: List<u8>)
  | retire(Block)  // The board adds it to the bad blocks that it reports.
  | commit(Block)

pub type Reply = ok | data(List<u8>) | failed(Block)

// The reply isn't one that the command can have.
pub data WrongReply {}

type Phase =
  | withdrawing
  | filling
  | retiring(Block)
  | bootable
  | recalling(Block)  // It failed during the commit, so the table is withdrawn before it's retired.

pub type Download {
  pub readonly firmware: read Image,
  pub readonly placed: Placement,
  phase: Phase = :withdrawing,
  jobs: List<List<Job>>,  // They're done in order, so the table is last.
  current: Position?,     // none when every job is done
}
  claim @jobs.size > 0 and covers(@jobs, @placed.layout.places)
  claim is_first_unfinished(@jobs, @current) and are_good(@jobs, @placed.is_bad)
  claim @placed.is_of(@firmware) and carry_image(@jobs, @firmware, @placed)
  claim planner.is_plannable(@placed.layout.needs, @placed.layout.is_avoided)
  claim if @phase is :retiring(block) | :recalling(block) { @placed.is_bad.get(block) == false }

pub fn Download.new(firmware: Image, take placed: Placement) -> Download {
  require placed.layout.places.size == firmware.pieces.size + 1
  proved require placed.is_of(firmware)
  claim never panics
  claim result.placed == placed and result.firmware == firmware
  claim result.command() == :withdraw
  claim every list in result.jobs {
    every each in list { each.is_new() }
  }

  // It takes nothing for granted about the flash.
  claim every list in result.jobs {
    every each in list {
      every flash: List<List<u8>> { each.is_true_of(flash) }
    }
  }

  jobs = jobs_for(firmware, placed)
  Download { firmware, placed, current: first_unfinished(jobs, 0, 0), jobs }
}

// Returns none once the board is bootable.
pub fn Download.command(self) -> Command? {
  claim never panics

  // Rule 1. No bad block is touched.
  claim if result is some(:erase(block) | :write(block, _, _) | :commit(block)) {
    not @placed.is_bad[block]
  }

  // Rule 4. No write carries a page that's all ff.
  claim if result is some(:write(_, _, bytes)) { not job.is_erased(bytes) }

  // Rule 3. The table is committed only when every page of every block has been verified.
  claim if result is some(:commit(block)) {
    block == @placed.layout.places[@placed.layout.places.size - 1][0] and every list in @jobs {
      every each in list { each.verified == each.page_count }
    }
  }

  // By then, the first block of each slot with no copy is bad, or has been read back blank.
  claim if result is some(:commit(_)) {
    every at, piece in @firmware.pieces {
      if @placed.copy_numbers[at] is none and piece.need.start is some(first) {
        @placed.is_bad.get(first) != false or carry_over.is_blanked(first, @jobs)
      }
    }
  }

  // Rule 5. A write is of its block's first page that isn't verified, and a block that's being
  // filled isn't erased.
  claim every list in @jobs {
    every each in list {
      if result is some(:write(block, page, bytes)) and block == each.block {
        page == each.verified and bytes == each.pages.value[page] and each.stage is :verifying
      }
    }
  }

  claim every list in @jobs {
    every each in list {
      if result == :erase(each.block) { each.stage is :dirty }
    }
  }

  // A block whose job is done, such as a spare that has passed, isn't read again.
  claim every list in @jobs {
    every each in list {
      if result is some(:read(block, _)) and block == each.block { not each.is_done() }
    }
  }

  // Rules 3 and 4, on the real flash. A write or a commit finds there what it should.
  claim @is_safe_on_flash(result)

  match @phase {
    :withdrawing | :recalling(_) => :withdraw
    :filling => {
      position =
        @current else return :commit(@placed.layout.places[@placed.layout.places.size - 1][0])
      command_for(@jobs[position.piece][position.at])
    }
    :retiring(block) => :retire(block)
    :bootable => none
  }
}

fn command_for(current: Job) -> Command {
  match current.next_step() {
    :read(page) => :read(current.block, page)
    :erase => :erase(current.block)
    :write(page, bytes) => :write(current.block, page, bytes)
  }
}

// Returns the block that has failed, until the board confirms that it has retired it.
pub fn Download.failed_block(self) -> Block? {
  claim result == if @command() is some(:retire(block)) { some(block) } else { none }

  if @phase is :retiring(block) { block } else { none }
}

// Unless all these blocks count as bad, the download won't touch the flash, commit or end.
pub spec fn Download.has_heeded(self, failures: [Block]) -> Bool {
  @command() is some(:withdraw | :retire(_))
    or every block in failures { @placed.is_bad.get(block) != false }
}

// Takes the blocks that the server has seen fail on any of this board's connections, oldest first.
// The first that isn't bad yet is retired next, unless a withdrawal or a retirement is due.
pub fn Download.heed(edit self, failures: [Block]) {
  claim never panics
  claim @has_heeded(failures)
  claim identical(self, Download { ..old self, phase: @phase })
  claim @phases_left() <= (old self).phases_left()

  // It adds only the retirement of the oldest of them, and withdraws a committed table first.
  claim @phase == old @phase
    or (failures.first_where(failed => @placed.is_bad.get(failed) == false) is some(block)
      and match old @phase {
        :filling => @phase == :retiring(block)
        :bootable => @phase == :recalling(block)
        else => false
      })

  block = failures.first_where(failed => @placed.is_bad.get(failed) == false) else return
  match @phase {
    :filling => @phase = :retiring(block)
    :bootable => @phase = :recalling(block)
    :withdrawing | :retiring(_) | :recalling(_) => {}
  }
}

// Fails with a Misfit if a block has failed and no layout fits what's left.
pub fn Download.answer(edit self, reply: Reply) {
  spec sent = (old self).command()

  // Rule 1, bad blocks. One that fails is retired next, and is bad from then on.
  claim if succeeds { retires_each_failure(old self, reply, self) }
  claim if succeeds and sent is some(:retire(block)) { @placed.is_bad[block] }
  claim keeps_bad_blocks(old self, self)

  // Rule 2, the layout. A revision gives up no spare, or any other rule.
  claim @placed.layout.needs == old @placed.layout.needs and @firmware == old @firmware

  // Rule 3, reading back. Nothing counts as verified until it has been, in its present place, and
  // the download ends only with a commit that the board has confirmed.
  claim counts_only_read_backs(old self, reply, self)
  claim restarts_changed_table(old self, self)
  claim if succeeds and @command() is none { sent is some(:commit(_)) and reply is :ok }

  // Rules 3 and 4, on the real flash. The download stays right about what each block holds.
  claim if succeeds { stays_right_about_flash(old self, reply, self) }

  // Rule 5, sending once. No progress is lost, whether this connection made it or an earlier one.
  claim if succeeds { counts_good_write(old self, reply, self) }
  claim keeps_progress(old self, self)
  claim carry_over.keeps_blanked_blocks(old @jobs, @jobs)
  claim keeps_earlier_pages(old self, reply, self)

  // Rule 5 again. The layout changes only as a block is retired, so their list is enough to resume.
  claim if succeeds {
    if sent is some(:retire(block)) {
      placement.revise(@firmware, old @placed, block) returns revised and @placed == revised
    } else {
      @placed == old @placed
    }
  }

  // Rule 6, a verdict. Every reply that the protocol allows is taken, and brings the end nearer.
  claim never panics
  claim terminates
  claim (fails WrongReply) == not is_allowed(sent, reply, old @placed.is_bad)
  claim if succeeds { @is_nearer_than(old self) }

  // Rule 6 again. A board is rejected only if no layout fits what its real failures have left.
  claim if succeeds { retires_only_failures(old self, reply, self) }
  claim if fails planner.Misfit(misfit) {
    sent is some(:retire(block))
      and placement.is_ruled_out(@firmware, misfit, (old @placed.is_bad).with_item_at(block, true))
  }

  proof replies_are_for_current_job(self, reply)

  match (@phase, reply) {
    (:withdrawing, :ok) => @phase = :filling
    (:recalling(block), :ok) => @phase = :retiring(block)
    (:filling, :failed(block)) => {
      // A block can fail only once, or a board could keep a download going forever.
      if @placed.is_bad.get(block) != false { fail WrongReply {} }
      @phase = :retiring(block)
    }
    (:filling, _) => @record(reply)
    (:retiring(block), :ok) => {
      revised = placement.revise(@firmware, @placed, block)
      carry_over.revise_jobs(edit @jobs, @firmware, @placed, revised)
      @placed = revised
      @current = first_unfinished(@jobs, 0, 0)
      @phase = :filling
    }
    else => fail WrongReply {}
  }
}

fn Download.record(edit self, reply: Reply) fails WrongReply {
  Position { piece, at } = @current else {
    if reply is not :ok { fail WrongReply {} }
    @phase = :bootable
    return
  }

  edit current = @jobs[piece][at]
  match (current.stage, reply) {
    (:unknown | :blank_until(_), :data(bytes)) => current.record_read(bytes)
    (:dirty, :ok) => current.record_erase()
    (:verifying, :data(bytes)) => if not current.record_read_back(bytes) {
      @phase = :retiring(current.block)
    }
    else => fail WrongReply {}
  }

  @current = first_unfinished(@jobs, piece, at)
}
