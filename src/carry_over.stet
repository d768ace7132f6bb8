// Carries a download's progress into a revised placement, so that no work is done twice.
import ./chip { Block }
import ./image { Image }
import ./job { Job }
import ./placement { Placement }
import ./worklist { are_good, carry_image, covers, jobs_for }

// Turns the jobs for one placement into those for its revision.
pub fn revise_jobs(
  edit jobs: List<List<Job>>,
  firmware: Image,
  placed: Placement,
  revised: Placement,
) {
  proved require placed.is_of(firmware) and revised.is_of(firmware)
  proved require covers(jobs, placed.layout.places) and carry_image(jobs, firmware, placed)
  proved require are_good(jobs, placed.is_bad)
  proved require every block, was_bad in placed.is_bad {
    if was_bad { revised.is_bad[block] }
  }

  claim never panics
  claim covers(jobs, revised.layout.places)
  claim are_good(jobs, revised.is_bad)
  claim carry_image(jobs, firmware, revised)

  // A table that has changed starts again.
  claim if not revised.has_same_table(placed) {
    every each in jobs[jobs.size - 1] { each.is_new() }
  }

  // Any other job with the same work keeps its progress. New work has none, unless it's to blank a
  // block that has just been blanked.
  claim every piece, list in jobs {
    every at, after in list {
      if (old jobs)[piece].get(at) is some(before) and is_same_work(before, after) {
        after == before or (after.is_new() and piece == jobs.size - 1)
      } else {
        after.is_new() or is_finished_blanking(after, old jobs)
      }
    }
  }

  claim keeps_blanked_blocks(old jobs, jobs)

  if revised.has_same_table(placed) {
    proof placement.copies_avoid_bad_blocks(firmware, revised)
    revise_in_place(edit jobs, revised)
  } else {
    fresh = jobs_for(firmware, revised)
    prove every each in fresh[fresh.size - 1] { not each.has_no_pages() }
    prove every each in jobs[jobs.size - 1] { not each.has_no_pages() }
    jobs = with_progress(fresh, jobs)
  }
}

// ## When nothing has moved

// The block that failed is unused or in an empty slot, so the jobs and the table needn't be made
// again. All that can change is that an empty slot has no first block left to blank.
fn revise_in_place(edit jobs: List<List<Job>>, revised: Placement) {
  proved require jobs.size == revised.copy_numbers.size + 1
  proved require every list in jobs {
    every each in list { each.block < revised.is_bad.size }
  }

  claim never panics
  claim jobs.size == (old jobs).size
  claim every piece, list in old jobs {
    is_empty_slot = revised.copy_numbers.get(piece) is some(none)
    if is_empty_slot and list.size > 0 and revised.is_bad[list[0].block] {
      jobs[piece].size == 0
    } else {
      jobs[piece] == list
    }
  }

  for piece, number in revised.copy_numbers {
    if number is none and jobs[piece].first() is some(first) and revised.is_bad[first.block] {
      jobs[piece].clear()
    }
  }
}

// ## When something has moved

// Puts an earlier job in place of each fresh one that's for the same block and content. The table
// has changed, so it starts again.
fn with_progress(fresh: [List<Job>], earlier: [List<Job>]) -> List<List<Job>> {
  proved require fresh.size == earlier.size > 0
  claim never panics
  claim result.size == fresh.size and result[fresh.size - 1] == fresh[fresh.size - 1]
  claim every piece, list in result { list.size == fresh[piece].size }
  claim every piece in 0..fresh.size - 1 {
    every at, after in result[piece] {
      next = fresh[piece][at]
      after.block == next.block
        and if next.has_no_pages() and is_blanked(next.block, earlier) {
          is_finished_blanking(after, earlier)
        } else if earlier[piece].get(at) is some(before) and is_same_work(before, next) {
          after == before
        } else {
          after == next
        }
    }
  }

  finished = finished_blankings(earlier)
  List.filled_by(fresh.size, piece => {
    if piece == fresh.size - 1 { return fresh[piece] }
    List.filled_by(fresh[piece].size, at => {
      next = fresh[piece][at]
      if next.is_blanking() and finished.get(next.block) is some(blanking) { return blanking }
      if earlier[piece].get(at) is some(before) and is_same_work(before, next) {
        before
      } else {
        next
      }
    })
  })
}

// Takes two jobs for the same position in a piece. A slot's first block gains and loses its pages
// as a copy comes and goes.
fn is_same_work(before: Job, after: Job) -> Bool {
  before.block == after.block and before.is_blanking() == after.is_blanking()
}

// ## Blocks that have been blanked

pub spec fn is_blanked(block: Block, jobs: [List<Job>]) -> Bool {
  any list in jobs {
    any each in list {
      each.block == block and each.has_no_pages() and each.is_done()
    }
  }
}

pub spec fn is_finished_blanking(blanking: Job, jobs: [List<Job>]) -> Bool {
  blanking.has_no_pages() and blanking.is_done() and any list in jobs {
    any each in list { each == blanking }
  }
}

// A block that has been blanked is left as it is for as long as it has to be blank.
pub spec fn keeps_blanked_blocks(earlier: [List<Job>], later: [List<Job>]) -> Bool {
  every earlier_list in earlier {
    every before in earlier_list {
      every list in later {
        every after in list {
          if before.has_no_pages()
              and before.is_done()
              and after.has_no_pages()
              and after.block == before.block {
            after == before
          }
        }
      }
    }
  }
}

// One blank block is as good as another, so these are found by their blocks and not by their
// positions.
fn finished_blankings(jobs: [List<Job>]) -> Map<Block, Job> {
  claim every block, blanking in result {
    blanking.block == block and is_finished_blanking(blanking, jobs)
  }

  claim every list in jobs {
    every each in list {
      if each.has_no_pages() and each.is_done() { result.has(each.block) }
    }
  }

  var finished = Map<Block, Job>()
  for list in jobs {
    for each in list {
      if each.is_blanking() and each.is_done() { finished[each.block] = each }
    }
  }

  finished
}
