// Gets one block to hold the right pages, and keeps count of those that were read back correctly.
//
// A job begins by reading the block, since an earlier connection may have filled some or all of it.
// It goes on from there if it finds the right pages followed by blank ones, and else it erases.
import ./chip { Block }
import ./image { Pages }

pub type Stage =
  | unknown            // The page after the verified ones has to be read.
  | blank_until(Size)  // The pages from the verified ones up to this one are blank.
  | dirty              // The block has to be erased.
  | erased             // The pages after the verified ones can be written.

pub type Step = read(page: Size) | erase | write(page: Size, bytes: List<u8>)

// A spare is a job with no pages. It's still erased, which shows that it works.
pub type Job {
  pub readonly block: Block,
  pub readonly pages: Pages,
  pub readonly verified: Size = 0,  // how many pages, from the first
  pub readonly stage: Stage,
}
  claim @verified <= @pages.value.size

pub fn Job.new(block: Block, take pages: Pages) -> Job {
  Job { block, stage: if pages.value.is_empty() { :dirty } else { :unknown }, pages }
}

pub spec fn Job.is_spare(self) -> Bool { @pages.value.size == 0 }

pub fn Job.is_done(self) -> Bool { @stage is not :dirty and @verified == @pages.value.size }

pub fn Job.next_step(self) -> Step {
  require not @is_done()

  match @stage {
    :unknown => :read(@verified)
    :blank_until(page) => :read(page)
    :dirty => :erase
    :erased => :write(@verified, @pages.value[@verified])
  }
}

pub fn Job.record_erase(edit self) {
  @verified = 0
  @stage = :erased
}

// Takes the bytes of the page that `next_step` asked to read.
pub fn Job.record_read(edit self, bytes: [u8]) {
  if @stage is :unknown and bytes == @pages.value[@verified] {
    @verified += 1
  } else if @verified == 0 or not is_blank(bytes) {
    // With no page to keep, an erase is quicker and surer than reading the rest.
    @stage = :dirty
  } else {
    next = (if @stage is :blank_until(page) { page } else { @verified }) + 1
    @stage = if next == @pages.value.size { :erased } else { :blank_until(next) }
  }
}

fn is_blank(bytes: [u8]) -> Bool { bytes.all(byte => byte == chip.erased_byte) }

// Takes what the board read back after a write. Returns false if that's not what was sent.
pub fn Job.record_write(edit self, read_back: [u8]) -> Bool {
  if read_back != @pages.value[@verified] { return false }
  @verified += 1
  true
}
