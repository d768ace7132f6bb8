// Gets one block to hold the right pages, and keeps count of those that were read back correctly.
import ./chip { Block }
import ./image { Pages }

pub type Stage =
  | dirty   // The block has to be erased.
  | erased  // The pages after the verified ones can be written.

pub type Step = erase | write(page: Size, bytes: List<u8>)

// A spare is a job with no pages. It's still erased, which shows that it works.
pub type Job {
  pub readonly block: Block,
  pub readonly pages: Pages,
  pub readonly verified: Size = 0,  // how many pages, from the first
  pub readonly stage: Stage,
}

pub fn Job.new(block: Block, take pages: Pages) -> Job { Job { block, pages, stage: :dirty } }

pub fn Job.is_done(self) -> Bool { @stage is not :dirty and @verified == @pages.value.size }

pub fn Job.next_step(self) -> Step {
  require not @is_done()

  match @stage {
    :dirty => :erase
    :erased => :write(@verified, @pages.value[@verified])
  }
}

pub fn Job.record_erase(edit self) {
  @verified = 0
  @stage = :erased
}

// Takes what the board read back after a write. Returns false if that's not what was sent.
pub fn Job.record_write(edit self, read_back: [u8]) -> Bool {
  if read_back != @pages.value[@verified] { return false }
  @verified += 1
  true
}
