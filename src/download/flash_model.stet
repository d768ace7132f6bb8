// A model of the board's flash, for the claims alone. It ties what a download believes to what the
// chip holds. In each of these, `flash` is the pages that one block really has.
part of download

// A block that's being retired may hold anything.
spec fn Download.is_right_about(self, each: Job, flash: [List<u8>]) -> Bool {
  @phase == :retiring(each.block) or each.is_true_of(flash)
}

spec fn Download.is_right_about_block(self, block: Block, flash: [List<u8>]) -> Bool {
  every list in @jobs {
    every each in list {
      if each.block == block { @is_right_about(each, flash) }
    }
  }
}

// What PROTOCOL.md lets a command do to the pages of a job's block, which go from `flash` to
// `next`. A blanking job's erase isn't trusted, so it may leave anything.
spec fn is_obeyed(
  sent: Command?,
  reply: Reply,
  each: Job,
  flash: [List<u8>],
  next: [List<u8>],
) -> Bool {
  block = each.block
  if reply is :failed(failed) { return failed == block or next == flash }
  match sent {
    some(:erase(erased)) if erased == block => {
      each.has_no_pages() or every bytes in next { job.is_erased(bytes) }
    }
    some(:write(written, page, _)) if written == block => {
      page < flash.size and reply is :data(bytes) and next == flash.with_item_at(page, bytes)
    }
    else => next == flash and is_read_from(sent, reply, block, flash)
  }
}

// If the command reads a page of `block`, the bytes in the reply are those that are there.
spec fn is_read_from(sent: Command?, reply: Reply, block: Block, flash: [List<u8>]) -> Bool {
  if sent is some(:read(source, page)) and source == block and reply is :data(bytes) {
    page < flash.size and flash[page] == bytes
  } else {
    true
  }
}

// A write finds its page and the rest of its block blank, and a commit finds each block with its
// pages and nothing else.
spec fn Download.is_safe_on_flash(self, sent: Command?) -> Bool {
  every list in @jobs {
    every each in list {
      every flash: List<List<u8>> {
        if @is_right_about(each, flash) {
          (if sent is some(:write(block, page, _)) and block == each.block {
            each.is_blank_from(flash, page)
          }) and (if sent is some(:commit(_)) { each.is_held_by(flash) })
        }
      }
    }
  }
}

// A download that was right about a block is still right, once the board has obeyed its command.
spec fn stays_right_about_flash(earlier: Download, reply: Reply, later: Download) -> Bool {
  every list in later.jobs {
    every after in list {
      every flash: List<List<u8>> {
        every next: List<List<u8>> {
          if earlier.is_right_about_block(after.block, flash)
              and is_obeyed(earlier.command(), reply, after, flash, next) {
            later.is_right_about(after, next)
          }
        }
      }
    }
  }
}

// The pages that an earlier connection left in a block are kept, if the rest of it is blank, unless
// they're those of a copy that has left its slot.
spec fn keeps_earlier_pages(earlier: Download, reply: Reply, later: Download) -> Bool {
  later.jobs.size == earlier.jobs.size and every piece, list in later.jobs {
    every at, after in list {
      every flash: List<List<u8>> {
        every count: Size {
          if earlier.jobs[piece].get(at) is some(before)
              and not after.has_no_pages()
              and before.was_begun_in(flash, count)
              and before.leaves_alone(count)
              and is_read_from(earlier.command(), reply, before.block, flash) {
            after.leaves_alone(count)
          }
        }
      }
    }
  }
}
