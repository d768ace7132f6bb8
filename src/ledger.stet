// The failures that the server remembers, by serial. They last only as long as it runs.
//
// A board may have several connections, since one that it has left can still seem to be open, and
// its last reply can still arrive there. So each connection has its own list of blocks to retire.
must not panic

import tasks { Notify }
import ./chip { Block }

pub shared port Failures = Ledger { open, close, remember, settle, pending, sweep }

// A greeting that the board sent before it recorded a failure may be read up to this long after.
const grace = 2m

// Each list has the oldest failure first. A panic in a method would end the server, so they do
// nothing for a key that isn't open, though a Watch's key always is.
pub type Ledger {
  failures: Map<Text, List<Failure>> = Map(),  // by serial, and some may be forgotten by now
  connections: Map<Notify, Inbox> = Map(),
}

data Failure {
  block: Block,
  settled_at: MonotonicTime? = none,  // when the board last confirmed its RETIRE or listed it
}

data Inbox { serial: Text, blocks: List<Block> }

pub fn Ledger.new() -> Ledger { Ledger {} }

fn Failure.is_remembered(self, now: MonotonicTime) -> Bool {
  if @settled_at is some(time) { now - time < grace } else { true }
}

fn Ledger.remembered(self, serial: Str, now: MonotonicTime) -> List<Failure> {
  // Nothing is forgotten until two minutes after it's settled.
  claim every failure in @failures.get(serial) else [] {
    result.has(failure) == not (failure.settled_at is some(time) and now - time >= 2m)
  }

  (@failures.get(serial) else []).filter(failure => failure.is_remembered(now))
}

spec fn blocks_of(failures: [Failure]) -> [Block] { failures.map(failure => failure.block) }

spec fn with_newest(blocks: [Block], block: Block) -> [Block] {
  if blocks.has(block) { blocks } else { blocks + [block] }
}

spec fn without(blocks: [Block], gone: [Block]) -> [Block] {
  blocks.filter(block => not gone.has(block))
}

spec fn Ledger.keeps_inboxes(self, earlier: Ledger, key: Notify) -> Bool {
  every other: Notify {
    other == key or @connections.get(other) == earlier.connections.get(other)
  }
}

spec fn Ledger.keeps_failures(self, earlier: Ledger, serial: Str) -> Bool {
  every other: Text {
    other == serial or @failures.get(other) == earlier.failures.get(other)
  }
}

fn Ledger.open(edit self, key: Notify, serial: Str, now: MonotonicTime) {
  claim @connections.get(key) is some(inbox)
    and inbox.serial == serial
    and inbox.blocks == blocks_of(@remembered(inbox.serial, now))
  claim @keeps_inboxes(old self, key) and identical(@failures, old @failures)

  @connections[key] = Inbox {
    serial,
    blocks: @remembered(serial, now).map(failure => failure.block),
  }
}

fn Ledger.close(edit self, key: Notify) {
  claim @keeps_inboxes(old self, key) and identical(@failures, old @failures)

  _ = @connections.swap_remove(key)
}

fn Ledger.remember(edit self, serial: Text, block: Block, now: MonotonicTime) {
  spec before = (old self).remembered(serial, now)
  claim @failures.get(serial) is some(after)
    and blocks_of(after) == with_newest(blocks_of(before), block)
    and every at, failure in after {
      if failure.block == block { failure.settled_at is none } else { failure == before[at] }
    }

  claim @keeps_failures(old self, serial)

  claim every key, earlier in old @connections {
    @connections.get(key) is some(inbox)
      and inbox.serial == earlier.serial
      and inbox.blocks
        == if inbox.serial == serial { with_newest(earlier.blocks, block) } else { earlier.blocks }
  }

  @failures[serial] = with_failure(@remembered(serial, now), block)
  for _, edit inbox in @connections {
    if inbox.serial == serial { inbox.blocks.push_unique(block) }
  }
}

// A block that fails again keeps its place, and doesn't expire until it's settled again.
fn with_failure(failures: [Failure], block: Block) -> List<Failure> {
  claim blocks_of(result) == with_newest(blocks_of(failures), block)
  claim every at, failure in result {
    if failure.block == block { failure.settled_at is none } else { failure == failures[at] }
  }

  if failures.any(failure => failure.block == block) {
    settled(failures, [block], none)
  } else {
    failures + [Failure { block }]
  }
}

// The board has these blocks in its own lists. Its other connections still have to hear of them,
// and so do those that open soon, since their greetings may be older than that.
fn Ledger.settle(edit self, key: Notify, blocks: [Block], now: MonotonicTime) {
  claim if (old @connections).get(key) is some(inbox) {
    before = (old self).remembered(inbox.serial, now)
    after = @failures.get(inbox.serial) else []
    @keeps_failures(old self, inbox.serial)
      and after.size == before.size
      and every at, failure in after {
        failure.block == before[at].block
          and failure.settled_at
            == if blocks.has(failure.block) { some(now) } else { before[at].settled_at }
      }
  } else {
    identical(self, old self)
  }

  claim @keeps_inboxes(old self, key)
  claim if (old @connections).get(key) is some(before) {
    @connections.get(key) is some(inbox)
      and inbox.serial == before.serial
      and inbox.blocks == without(before.blocks, blocks)
  }

  edit inbox = @connections.get(key) else return
  inbox.blocks.retain(block => not blocks.has(block))
  serial = copy inbox.serial
  if @failures.has(serial) {
    @failures[serial] = settled(@remembered(serial, now), blocks, now)
  }
}

fn settled(failures: [Failure], blocks: [Block], time: MonotonicTime?) -> List<Failure> {
  failures.map(each => if blocks.has(each.block) {
    Failure { ..each, settled_at: time }
  } else {
    each
  })
}

fn Ledger.pending(self, key: Notify) -> List<Block> {
  claim if @connections.get(key) is some(inbox) { result == inbox.blocks }

  @connections.get(key)?.blocks else []
}

fn Ledger.sweep(edit self, now: MonotonicTime) {
  claim every serial: Text {
    before = (old self).remembered(serial, now)
    if @failures.get(serial) is some(after) {
      after == old @failures[serial]
    } else {
      before.size == 0
    }
  }

  claim identical(@connections, old @connections)

  @failures.retain((_, failures) => failures.any(failure => failure.is_remembered(now)))
}

// Frees the memory of boards whose failures have all been forgotten, until the server stops.
pub fn keep_sweeping() {
  while tasks.sleep(1m) is :woke { Failures.sweep(Clock.monotonic()) }
}

// One connection's view of its board's failures.
pub unique type Watch { key: Notify, serial: Text } cleanup Failures.close(key)

pub fn Watch.new(serial: Str) -> Watch {
  watch = Watch { key: Notify.new(), serial }
  Failures.open(watch.key, serial, Clock.monotonic())
  watch
}

pub fn Watch.remember(self, block: Block) { Failures.remember(@serial, block, Clock.monotonic()) }

// The board has these blocks in its own lists now.
pub fn Watch.settle(self, blocks: [Block]) { Failures.settle(@key, blocks, Clock.monotonic()) }

// Returns the failures that were remembered when this connection began or have been since, and that
// it hasn't settled.
pub fn Watch.pending(self) -> List<Block> { Failures.pending(@key) }
