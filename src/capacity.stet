// Works out how many boards the server can take at once, and sets the listener's limits.
import tasks
import server/config
import server/listener
import ./image { Image }
import ./layout_table
import ./protocol { max_line_size }

// What a page takes in memory besides its bytes, with a margin.
const page_overhead = 48

// What a download takes for each of the chip's blocks. Any block may be a piece by itself, with a
// job, a place in the layout and its marks, and lists to hold those. The figure was measured on the
// largest chip, and `the_largest_tables` in test/run.stet fills a server with such downloads.
const block_overhead = 256

// What the planner takes while it packs the most runs on the largest chip.
const planner_memory = 4 << 20

// Returns the most that one board's connection takes: a line each way, its download and its table.
fn memory_per_board(firmware: Image) -> Int {
  shape = firmware.chip
  table_pages = layout_table.full_size(firmware.pieces, firmware.quotas).ceil_div(shape.page_size)
  table_memory = table_pages * (shape.page_size + page_overhead)
  2 * max_line_size + block_overhead * shape.blocks + table_memory
}

// Returns none if the image, which is in memory by now, leaves no room for a board.
pub fn listener_options(firmware: Image) -> listener.Options? {
  board_memory = memory_per_board(firmware)
  wanted = listener.Options {
    files_per_connection: 0,
    memory_per_connection: board_memory,
    shutdown_timeout: 4s,  // The listener keeps the last 0.6 s of this for closing.
    // A busy server would otherwise let connections begin out of order, and mislead the roster.
    queues_new_callers: false,
    // This doesn't count pages, which are Frozen.
    limits: tasks.Limits { cpu: :per_slice(10s), memory: 256 << 20 },
  }

  // The listener gives its connections half of the memory, whatever the image has taken. So take
  // only as many as fit beside it. A revision briefly doubles a board's memory, but only one runs
  // at a time.
  for boards in reverse 1..=wanted.effective_max_connections() {
    if config.has_memory_for_growth((boards + 1) * board_memory + planner_memory) {
      return listener.Options { ..wanted, max_connections: boards }
    }
  }

  none
}
