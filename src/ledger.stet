// The failures that boards haven't retired yet, by serial. It's all that connections share and can
// change, and it lasts only as long as the server runs.
//
// A board may have several connections, since one that it has left can still seem to be open, and
// its last reply can still arrive there. So each connection has its own list of blocks to retire.
must not panic

import tasks { Notify }
import ./chip { Block }

pub shared port Failures = Ledger { open, close, remember, forget, pending }

// Each list has the oldest failure first. A panic in a method would end the server, so they do
// nothing for a key that isn't open, though a Watch's key always is.
pub type Ledger {
  unretired: Map<Text, List<Block>> = Map(),  // by serial, with no empty list
  connections: Map<Notify, Inbox> = Map(),
}

data Inbox { serial: Text, blocks: List<Block> }

pub fn Ledger.new() -> Ledger { Ledger {} }

spec fn Ledger.unretired_of(self, serial: Text) -> [Block] { @unretired.get(serial) else [] }

spec fn with_newest(blocks: [Block], block: Block) -> [Block] {
  if blocks.has(block) { blocks } else { blocks + [block] }
}

spec fn without(blocks: [Block], gone: [Block]) -> [Block] {
  blocks.filter(block => not gone.has(block))
}

spec fn Ledger.keeps_inboxes(self, earlier: Ledger, key: Notify) -> Bool {
  every other: Notify {
    other == key or @connections.get(other) == earlier.connections.get(other)
  }
}

fn Ledger.open(edit self, key: Notify, serial: Str) {
  claim @connections.get(key) is some(inbox)
    and inbox.serial == serial
    and inbox.blocks == @unretired_of(inbox.serial)
  claim @keeps_inboxes(old self, key) and identical(@unretired, old @unretired)

  @connections[key] = Inbox { serial, blocks: @unretired.get(serial) else [] }
}

fn Ledger.close(edit self, key: Notify) {
  claim @keeps_inboxes(old self, key) and identical(@unretired, old @unretired)

  _ = @connections.swap_remove(key)
}

fn Ledger.remember(edit self, serial: Str, block: Block) {
  claim every board: Text {
    before = (old self).unretired_of(board)
    @unretired_of(board) == if board == serial { with_newest(before, block) } else { before }
  }

  claim every key, before in old @connections {
    @connections.get(key) is some(inbox)
      and inbox.serial == before.serial
      and inbox.blocks
        == if inbox.serial == serial { with_newest(before.blocks, block) } else { before.blocks }
  }

  @unretired.get_or_insert(serial, []).push_unique(block)
  for _, edit inbox in @connections {
    if inbox.serial == serial { inbox.blocks.push_unique(block) }
  }
}

// The board's other connections still have to hear of these, since their layouts may use them.
fn Ledger.forget(edit self, key: Notify, blocks: [Block]) {
  claim every board: Text {
    before = (old self).unretired_of(board)
    is_its_board = (old @connections).get(key) is some(inbox) and inbox.serial == board
    @unretired_of(board) == if is_its_board { without(before, blocks) } else { before }
  }

  claim @keeps_inboxes(old self, key)
  claim if (old @connections).get(key) is some(before) {
    @connections.get(key) is some(inbox)
      and inbox.serial == before.serial
      and inbox.blocks == without(before.blocks, blocks)
  }

  edit inbox = @connections.get(key) else return
  inbox.blocks.retain(block => not blocks.has(block))
  edit left = @unretired.get(inbox.serial) else return
  left.retain(block => not blocks.has(block))
  if left.is_empty() { _ = @unretired.swap_remove(inbox.serial) }
}

fn Ledger.pending(self, key: Notify) -> List<Block> {
  claim if @connections.get(key) is some(inbox) { result == inbox.blocks }

  @connections.get(key)?.blocks else []
}

// One connection's view of its board's failures.
pub unique type Watch { key: Notify, serial: Text } cleanup Failures.close(key)

pub fn Watch.new(serial: Str) -> Watch {
  watch = Watch { key: Notify.new(), serial }
  Failures.open(watch.key, serial)
  watch
}

pub fn Watch.remember(self, block: Block) { Failures.remember(@serial, block) }

// The board has these blocks in its own lists now.
pub fn Watch.forget(self, blocks: [Block]) { Failures.forget(@key, blocks) }

// Returns the failures that were remembered when this connection began or have been since, and that
// it hasn't forgotten.
pub fn Watch.pending(self) -> List<Block> { Failures.pending(@key) }
