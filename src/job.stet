// Gets one block to hold the right pages, and keeps count of those that were read back correctly.
//
// A job begins by reading the block, since an earlier connection may have filled some or all of it.
// It goes on from there if it finds the right pages followed by blank ones, and else it erases.
//
// A page that's all ff is never written, since a page can be programmed only once between erases,
// and the board may want to fill it later. It's read in its turn instead, as an erase can fail. The
// same goes for the block's pages after the job's own.
//
// A blanking job has no pages. It's for a spare or an empty slot's first block. It always begins
// with an erase, and takes no page as blank until it has read it.
import ./chip { Block, PageCount }
import ./image { Pages }

pub type Stage =
  | unknown            // The page after the verified ones has to be read.
  | blank_until(Size)  // The pages from the verified ones up to this one are blank.
  | dirty              // The block has to be erased.
  | verifying          // Each other page is written or read in turn, and a wrong one is a failure.

pub type Step = read(page: Size) | erase | write(page: Size, bytes: List<u8>)

pub type Job {
  pub readonly block: Block,
  pub readonly page_count: PageCount,  // the whole block's
  pub readonly pages: Pages,
  pub readonly verified: Size = 0,  // how many of the block's pages, from the first
  pub readonly stage: Stage,
}
  claim @verified <= @page_count and @pages.value.size <= @page_count
  claim if @has_no_pages() { @stage is :dirty | :verifying }
  claim if @stage is :blank_until(page) { 0 < @verified < page < @page_count }

// In these, `flash` is what the job's block really holds, page by page.

pub spec fn is_erased(bytes: [u8]) -> Bool {
  every byte in bytes { byte == 0xff }
}

// The bytes are the job's page, or are blank if it has none there.
pub spec fn Job.belongs(self, page: Size, bytes: [u8]) -> Bool {
  if page < @pages.value.size { bytes == @pages.value[page] } else { is_erased(bytes) }
}

// The pages that the job counts as verified are right, and those that it takes as blank are blank.
pub spec fn Job.is_true_of(self, flash: [List<u8>]) -> Bool {
  blank_end = match @stage {
    :unknown | :dirty => 0
    :blank_until(page) => page
    :verifying => if @has_no_pages() { 0 } else { @page_count }
  }

  every page, bytes in flash {
    (if page < @verified { @belongs(page, bytes) })
      and (if @verified <= page < blank_end { is_erased(bytes) })
  }
}

// The block has the job's pages, and is blank after them.
pub spec fn Job.is_held_by(self, flash: [List<u8>]) -> Bool {
  every page, bytes in flash {
    (if page < @pages.value.size { bytes == @pages.value[page] })
      and (if @pages.value.size <= page < @page_count { is_erased(bytes) })
  }
}

// Neither this page of the block nor any later one has been programmed.
pub spec fn Job.is_blank_from(self, flash: [List<u8>], first: Int) -> Bool {
  every page, bytes in flash {
    if first <= page < @page_count { is_erased(bytes) }
  }
}

// The block is as an earlier connection left it: `count` right pages, and then blank ones.
pub spec fn Job.was_begun_in(self, flash: [List<u8>], count: Int) -> Bool {
  0 < count <= @pages.value.size and every page, bytes in flash {
    (if page < count { bytes == @pages.value[page] })
      and (if count <= page < @page_count { is_erased(bytes) })
  }
}

// The bytes were read from a page that gets no write, and aren't blank. Until a job is
// verifying, a wrong page only means that its block needs an erase.
pub spec fn Job.is_failed_erase(self, page: Size, bytes: [u8]) -> Bool {
  @stage is :verifying and is_erased(@pages.value.get(page) else []) and not @belongs(page, bytes)
}

// The job isn't about to erase its block, or to write one of the first `count` pages.
pub spec fn Job.leaves_alone(self, count: Int) -> Bool {
  @stage is :unknown or (@stage is not :dirty and @verified >= count)
}

pub fn Job.new(block: Block, page_count: PageCount, take pages: Pages) -> Job {
  proved require pages.value.size <= page_count
  claim result.block == block and result.page_count == page_count and result.pages == pages
  claim result.is_new()

  var job = Job { block, page_count, pages, stage: :dirty }
  if not job.is_blanking() { job.stage = :unknown }
  job
}

pub spec fn Job.has_no_pages(self) -> Bool { @pages.value.size == 0 }

pub fn Job.is_blanking(self) -> Bool {
  claim result == @has_no_pages()

  @pages.value.is_empty()
}

// The job takes nothing for granted about its block.
pub spec fn Job.is_new(self) -> Bool {
  @verified == 0 and @stage == if @has_no_pages() { Stage.dirty } else { :unknown }
}

// The most steps that the job may still take.
pub spec fn Job.steps_left(self) -> Int {
  claim result >= 0

  match @stage {
    :unknown => (@page_count - @verified) + 1 + @page_count
    :blank_until(page) => (@page_count - page) + 1 + @page_count
    :dirty => 1 + @page_count
    :verifying => @page_count - @verified
  }
}

pub fn Job.is_done(self) -> Bool { @stage is not :dirty and @verified == @page_count }

pub fn Job.next_step(self) -> Step {
  require not @is_done()

  match @stage {
    :unknown => :read(@verified)
    :blank_until(page) => :read(page)
    :dirty => :erase
    :verifying => {
      bytes = @pages.value.get(@verified) else return :read(@verified)
      if is_blank(bytes) { :read(@verified) } else { :write(@verified, bytes) }
    }
  }
}

pub fn Job.record_erase(edit self) {
  @verified = 0
  @stage = :verifying
}

// Takes the bytes of the page that `next_step` asked to read, to see what the block holds already.
pub fn Job.record_read(edit self, bytes: [u8]) {
  proved require @stage is :unknown | :blank_until(_) and not @is_done()

  if @stage is :unknown and @is_next_page(bytes) {
    @verified += 1
  } else if @verified == 0 or not is_blank(bytes) {
    // With no page to keep, an erase is quicker and surer than reading the rest.
    @stage = :dirty
  } else {
    next = (if @stage is :blank_until(page) { page } else { @verified }) + 1
    @stage = if next == @page_count { :verifying } else { :blank_until(next) }
  }
}

fn Job.is_next_page(self, bytes: [u8]) -> Bool {
  claim result == @belongs(@verified, bytes)

  if @pages.value.get(@verified) is some(wanted) { bytes == wanted } else { is_blank(bytes) }
}

fn is_blank(bytes: [u8]) -> Bool {
  claim result == is_erased(bytes)

  bytes.all(byte => byte == chip.erased_byte)
}

// Takes what the board read back from a page that was written or skipped. Returns false if that's
// not what belongs there.
pub fn Job.record_read_back(edit self, read_back: [u8]) -> Bool {
  proved require @stage is :verifying and not @is_done()

  if not @is_next_page(read_back) { return false }
  @verified += 1
  true
}
