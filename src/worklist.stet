// The jobs that put a placement on a board. There's a list for each piece, and they're done in
// order, so the table is last.
import ./chip { Block }
import ./image { Image }
import ./job { Job }
import ./placement { Placement }

// Each piece's jobs are for its blocks, from the first.
pub spec fn covers(jobs: [List<Job>], places: [List<Block>]) -> Bool {
  jobs.size == places.size
    and (every piece, list in jobs { list.size <= places[piece].size })
    and (every piece, list in jobs {
      every at, each in list { each.block == places[piece][at] }
    })
}

pub spec fn are_good(jobs: [List<Job>], is_bad: [Bool]) -> Bool {
  every list in jobs {
    every each in list { is_bad.get(each.block) == false }
  }
}

// A piece's jobs have the pages that belong in its blocks, in order. The last jobs have the pages
// of the table that describes `placed`.
pub spec fn carry_image(jobs: [List<Job>], firmware: Image, placed: Placement) -> Bool {
  jobs.size == firmware.pieces.size + 1
    and placed.copy_numbers.size == firmware.pieces.size
    and (every list in jobs {
      every each in list { each.page_count == firmware.chip.pages_per_block }
    })
    and (every number, piece in firmware.pieces {
      placement.is_filled(
        piece,
        jobs[number].map(each => each.pages),
        placed.copy_numbers[number],
        placed.is_bad,
      )
    })
    and placement.is_table(firmware, jobs[firmware.pieces.size].map(each => each.pages), placed)
}

pub fn jobs_for(firmware: Image, placed: Placement) -> List<List<Job>> {
  proved require placed.is_of(firmware)
  claim never panics
  claim covers(result, placed.layout.places) and carry_image(result, firmware, placed)
  claim are_good(result, placed.is_bad)
  claim every list in result {
    every each in list { each.is_new() }
  }

  contents = placement.contents(firmware, placed)
  jobs = List.filled_by(placed.layout.places.size, piece => {
    blocks = placed.layout.places[piece]
    List.filled_by(contents[piece].size, at => {
      Job(blocks[at], firmware.chip.pages_per_block, contents[piece][at])
    })
  })

  prove every list in jobs {
    every each in list { each.page_count == firmware.chip.pages_per_block }
  }

  prove every piece, list in jobs { list.map(each => each.pages) == contents[piece] }
  jobs
}

// ## The next job

pub data Position { piece: Size, at: Size }

pub spec fn is_done_before(jobs: [List<Job>], end_piece: Int, end_at: Int) -> Bool {
  every piece, list in jobs {
    every at, each in list {
      if piece < end_piece or (piece == end_piece and at < end_at) { each.is_done() }
    }
  }
}

pub spec fn is_first_unfinished(jobs: [List<Job>], position: Position?) -> Bool {
  first = position else return is_done_before(jobs, jobs.size, 0)
  first.piece < jobs.size
    and first.at < jobs[first.piece].size
    and not jobs[first.piece][first.at].is_done()
    and is_done_before(jobs, first.piece, first.at)
}

pub fn first_unfinished(jobs: [List<Job>], from_piece: Size, from_at: Size) -> Position? {
  proved require is_done_before(jobs, from_piece, from_at)
  claim is_first_unfinished(jobs, result)

  for piece in from_piece..jobs.size {
    for at in (if piece == from_piece { from_at } else { 0 })..jobs[piece].size {
      if not jobs[piece][at].is_done() { return Position { piece, at } }
    }
  }

  none
}
