// The terms of the claims on `Download.answer`, under the rules in NOTES.md that they serve. In
// each, `earlier` is the download before the reply, and `later` is the download after it.
part of download

// ## Rule 1, bad blocks

// A block is retired next if the board reports it, or if a page of it reads back wrong.
spec fn retires_each_failure(earlier: Download, reply: Reply, later: Download) -> Bool {
  (if reply is :failed(block) { later.command() == :retire(block) })
    and (if earlier.command() is some(:write(block, _, sent)) and reply is :data(bytes) {
      if bytes != sent { later.command() == :retire(block) }
    })
    and (if earlier.shows_failed_erase(reply) is some(block) { later.command() == :retire(block) })
}

// Returns the block that's being read, if the reply has a page that should be blank and isn't.
spec fn Download.shows_failed_erase(self, reply: Reply) -> Block? {
  if @command() is some(:read(block, page)) and reply is :data(bytes) and any list in @jobs {
    any each in list { each.block == block and each.is_failed_erase(page, bytes) }
  } {
    block
  } else {
    none
  }
}

spec fn keeps_bad_blocks(earlier: Download, later: Download) -> Bool {
  later.placed.is_bad.size == earlier.placed.is_bad.size
    and every block, was_bad in earlier.placed.is_bad {
      if was_bad { later.placed.is_bad[block] }
    }
}

// ## Rule 3, reading back

spec fn counts_only_read_backs(earlier: Download, reply: Reply, later: Download) -> Bool {
  later.jobs.size == earlier.jobs.size and every piece, list in later.jobs {
    every at, after in list {
      is_earned(earlier.jobs[piece].get(at), after, earlier.command(), reply)
        or carry_over.is_finished_blanking(after, earlier.jobs)
    }
  }
}

// A page counts as verified only if it did before, in the same block, or if the board has just
// read it back from there correctly.
spec fn is_earned(earlier: Job?, after: Job, sent: Command?, reply: Reply) -> Bool {
  if after.verified == 0 { return true }
  before = earlier else return false
  if after.block != before.block or after.pages != before.pages { return false }
  after.verified == before.verified
    or (after.verified == before.verified + 1
      and sent is some(:read(block, page) | :write(block, page, _))
      and block == before.block
      and page == before.verified
      and reply is :data(bytes)
      and before.belongs(page, bytes))
}

// When anything moves, none of the earlier table counts as verified.
spec fn restarts_changed_table(earlier: Download, later: Download) -> Bool {
  if later.placed.layout.places != earlier.placed.layout.places
      or later.placed.copy_numbers != earlier.placed.copy_numbers {
    every each in later.jobs[later.jobs.size - 1] { each.is_new() }
  }
}

// ## Rule 5, sending once

// A page that's written and read back correctly is counted, so the next write is of a later one.
spec fn counts_good_write(earlier: Download, reply: Reply, later: Download) -> Bool {
  if earlier.command() is some(:write(block, page, sent)) and reply == :data(sent) {
    every list in later.jobs {
      every each in list {
        if each.block == block { each.verified == page + 1 }
      }
    }
  }
}

// This leaves out the last piece, which is the table.
spec fn keeps_progress(earlier: Download, later: Download) -> Bool {
  later.jobs.size == earlier.jobs.size and every piece in 0..later.jobs.size - 1 {
    every at, after in later.jobs[piece] {
      if earlier.jobs[piece].get(at) is some(before) { is_kept(before, after) }
    }
  }
}

// Once a block is being written or is done, it loses nothing for as long as its content stays.
spec fn is_kept(before: Job, after: Job) -> Bool {
  if after.block != before.block or after.has_no_pages() != before.has_no_pages() { return true }
  (if before.is_done() { after == before })
    and (if before.stage is :verifying {
      after.stage is :verifying and after.verified >= before.verified
    })
}

// ## Rule 6, a verdict

// No good block is retired, so a board isn't rejected for want of one.
spec fn retires_only_failures(earlier: Download, reply: Reply, later: Download) -> Bool {
  if later.command() is some(:retire(block)) {
    reply == :failed(block)
      or (earlier.command() is some(:write(written, _, sent))
        and written == block
        and reply != :data(sent))
      or earlier.shows_failed_erase(reply) == block
      or earlier.phase == :recalling(block)
  }
}

// The replies that PROTOCOL.md allows.
spec fn is_allowed(sent: Command?, reply: Reply, is_bad: [Bool]) -> Bool {
  command = sent else return false
  match reply {
    :ok => command is :withdraw | :erase(_) | :retire(_) | :commit(_)
    :data(_) => command is :read(_, _) | :write(_, _, _)
    :failed(block) => command is not :withdraw | :retire(_) and is_bad.get(block) == false
  }
}

// None of these three numbers is ever negative, so a download can't get nearer forever.
spec fn Download.is_nearer_than(self, earlier: Download) -> Bool {
  if @good_blocks() != earlier.good_blocks() { return @good_blocks() < earlier.good_blocks() }
  if @phases_left() != earlier.phases_left() { return @phases_left() < earlier.phases_left() }
  @steps_left() < earlier.steps_left()
}

pub spec fn Download.good_blocks(self) -> Int {
  claim result >= 0

  @placed.is_bad.count(bad => not bad)
}

// Retiring comes last, since it goes back to filling only with one good block fewer.
pub spec fn Download.phases_left(self) -> Int {
  claim result >= 0

  match @phase {
    :withdrawing => 4
    :filling => 3
    :bootable => 2
    :recalling(_) => 1
    :retiring(_) => 0
  }
}

pub spec fn Download.steps_left(self) -> Int {
  claim result >= 0

  @jobs.sum(list => list.sum(each => each.steps_left()))
}
