// One board's download, as a machine that never waits. `command` is what to send next, and `answer`
// takes the board's reply to it.
import ./chip { Block }
import ./image { Image }
import ./job { Job }
import ./layout { Layout }
import ./planner

pub type Command =
  | withdraw  // The board mustn't boot from an older table while its content is overwritten.
  | read(Block, page: Size)
  | erase(Block)
  | write(Block, page: Size, bytes: List<u8>)
  | retire(Block)  // The board adds it to the bad blocks that it reports.
  | commit(Block)

pub type Reply = ok | data(List<u8>) | failed(Block)

// The reply isn't one that the command can have.
pub data WrongReply {}

pub type Download {
  firmware: read Image,
  pub readonly placed: Layout,
  pub readonly command: Command? = :withdraw,  // none once the board is bootable

  // There's a job for each block in `placed.places`. They're done in order, so the table is last.
  jobs: List<List<Job>>,

  // The position of the job that's under way.
  piece: Size = 0,
  at: Size = 0,
}

pub fn Download.new(firmware: Image, take placed: Layout) -> Download {
  Download { firmware, jobs: jobs_for(firmware, placed), placed }
}

fn jobs_for(firmware: Image, placed: Layout) -> List<List<Job>> {
  contents = firmware.contents(placed)
  no_pages: image.Pages = Frozen.of([])
  List.filled_by(placed.places.size, piece => {
    blocks = placed.places[piece]
    List.filled_by(blocks.size, at => Job(blocks[at], contents[piece].get(at) else no_pages))
  })
}

// Fails with a Misfit if a block has failed and no layout fits what's left.
pub fn Download.answer(edit self, reply: Reply) {
  sent = @command else fail WrongReply {}
  match (sent, reply) {
    (:withdraw, :ok) => @advance()
    (:read(_, _), :data(bytes)) => {
      @jobs[@piece][@at].record_read(bytes)
      @advance()
    }
    (:erase(_), :ok) => {
      @jobs[@piece][@at].record_erase()
      @advance()
    }
    (:write(block, _, _), :data(bytes)) => {
      if @jobs[@piece][@at].record_write(bytes) { @advance() } else { @command = :retire(block) }
    }
    (:read(_, _) | :erase(_) | :write(_, _, _) | :commit(_), :failed(block)) => {
      // A block can fail only once, or a board could keep a download going forever.
      if @placed.is_bad.get(block) != false { fail WrongReply {} }
      @command = :retire(block)
    }
    (:retire(block), :ok) => {
      @follow(planner.revise(@placed, block))
      @advance()
    }
    (:commit(_), :ok) => @command = none
    else => fail WrongReply {}
  }
}

// Changes to a revised layout, and keeps the progress of each block whose content is the same.
fn Download.follow(edit self, take revised: Layout) {
  if revised.places != @placed.places {
    var jobs = jobs_for(@firmware, revised)
    for piece in 0..jobs.size - 1 {  // The table has changed, so it starts again.
      for at, earlier in @jobs[piece] {
        if earlier.block == jobs[piece][at].block { jobs[piece][at] = earlier }
      }
    }

    @jobs = jobs
    @piece = 0
    @at = 0
  }

  @placed = revised
}

// Moves on to the first job that isn't done, or to the commit if there's none.
fn Download.advance(edit self) {
  while @piece < @jobs.size {
    if @at == @jobs[@piece].size {
      @piece += 1
      @at = 0
    } else if @jobs[@piece][@at].is_done() {
      @at += 1
    } else {
      @command = command_for(@jobs[@piece][@at])
      return
    }
  }

  @command = :commit(@placed.places[@piece - 1][0])
}

fn command_for(current: Job) -> Command {
  match current.next_step() {
    :read(page) => :read(current.block, page)
    :erase => :erase(current.block)
    :write(page, bytes) => :write(current.block, page, bytes)
  }
}
