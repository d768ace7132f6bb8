// One board's download, as a machine that never waits. `command` is what to send next, and `answer`
// takes the board's reply to it.
import ./chip { Block }
import ./image { Image }
import ./job { Job }
import ./layout { Layout }

pub type Command =
  | withdraw  // The board mustn't boot from an older table while its content is overwritten.
  | read(Block, page: Size)
  | erase(Block)
  | write(Block, page: Size, bytes: List<u8>)
  | commit(Block)

pub type Reply = ok | data(List<u8>)

// The reply isn't one that the command can have.
pub data WrongReply {}

pub type Download {
  pub readonly placed: Layout,
  pub readonly command: Command? = :withdraw,  // none once the board is bootable

  // There's a job for each block in `placed.places`. They're done in order, so the table is last.
  jobs: List<List<Job>>,

  // The position of the job that's under way.
  piece: Size = 0,
  at: Size = 0,
}

pub fn Download.new(firmware: Image, take placed: Layout) -> Download {
  Download { jobs: jobs_for(firmware, placed), placed }
}

fn jobs_for(firmware: Image, placed: Layout) -> List<List<Job>> {
  contents = firmware.contents(placed)
  no_pages: image.Pages = Frozen.of([])
  List.filled_by(placed.places.size, piece => {
    blocks = placed.places[piece]
    List.filled_by(blocks.size, at => Job(blocks[at], contents[piece].get(at) else no_pages))
  })
}

pub fn Download.answer(edit self, reply: Reply) fails WrongReply {
  sent = @command else fail WrongReply {}
  match (sent, reply) {
    (:withdraw, :ok) => @advance()
    (:read(_, _), :data(bytes)) => {
      @jobs[@piece][@at].record_read(bytes)
      @advance()
    }
    (:erase(_), :ok) => {
      @jobs[@piece][@at].record_erase()
      @advance()
    }
    (:write(_, _, _), :data(bytes)) => {
      if not @jobs[@piece][@at].record_write(bytes) { fail WrongReply {} }
      @advance()
    }
    (:commit(_), :ok) => @command = none
    else => fail WrongReply {}
  }
}

// Moves on to the first job that isn't done, or to the commit if there's none.
fn Download.advance(edit self) {
  while @piece < @jobs.size {
    if @at == @jobs[@piece].size {
      @piece += 1
      @at = 0
    } else if @jobs[@piece][@at].is_done() {
      @at += 1
    } else {
      @command = command_for(@jobs[@piece][@at])
      return
    }
  }

  @command = :commit(@placed.places[@piece - 1][0])
}

fn command_for(current: Job) -> Command {
  match current.next_step() {
    :read(page) => :read(current.block, page)
    :erase => :erase(current.block)
    :write(page, bytes) => :write(current.block, page, bytes)
  }
}
