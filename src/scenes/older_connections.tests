// A board that greets again while a connection that it has left is still open.
import server/scenarios { checkpoint, close, wait, write_bytes }
import /demo/board { Board }
import ./demo
import ./playing {
  can_fail, carry_on, connect, connect_until, expect_left_behind, leave_failures, leave_open,
  left_behind, send, writes_in,
}
import ./small

test "a failure that arrives late on an old connection is retired on the new one" with scenarios {
  commit = 24
  number = each(0..=commit)
  small.serve(() => {
    var target = small.new_board()
    leave_open("old", edit target)
    var line = send("new", target.greeting())
    for _ in 0..number {
      line = send("new", "{target.answer(line) else panic("it has ended")}\n")
    }

    expect_left_behind("old", "FAIL 4\n")

    lines = carry_on("new", edit target, line)
    if number == commit {
      expect lines[..3] == ["COMMIT 5", "WITHDRAW", "RETIRE 4"]
    } else {
      expect lines[1] == "RETIRE 4"
    }

    expect lines.last() == "DONE"
    small.expect_boots_without(target, [4])
  })
}

test "a failure during the commit may still reject the board, with no table" with scenarios {
  small.serve(() => {
    var target = small.new_board()
    leave_open("old", edit target)
    _ = connect_until("new", edit target, "COMMIT 5")
    expect_left_behind("old", "FAIL 0\n")

    expect carry_on("new", edit target, "COMMIT 5") == [
      "COMMIT 5",
      "WITHDRAW",
      "RETIRE 0",
      "REJECTED fixed-block boot copy 1 needs block 0, which is bad",
    ]
    expect target.boot() fails :no_table
  })
}

test "a late OK for a WITHDRAW doesn't keep a retired failure from expiring" with scenarios {
  small.serve(() => {
    var target = small.new_board(), new_chip = small.new_board()
    leave_open("first", edit target)
    _ = connect_until("second", edit target, "COMMIT 5")
    expect_left_behind("first", "FAIL 4\n")
    expect send("second", "OK\n") == "WITHDRAW\n"
    expect connect("third", edit target).last() == "DONE" and target.retired == [4]
    expect_left_behind("second", "OK\n")

    wait(2m)
    expect connect("fourth", edit new_chip, 2) == ["WITHDRAW", "READ 0 0"]
  })
}

test "an old connection that wakes up doesn't use a block that a newer one retired" with scenarios {
  small.serve(() => {
    var target = Board { ..small.new_board(), weak: [(4, 0)] }
    leave_open("old", edit target)
    expect connect("new", edit target).last() == "DONE"
    target.weak = []

    expect carry_on("old", edit target, "READ 0 0") == ["READ 0 0", left_behind.trim()]
    small.expect_boots_without(target, [4])
  })
}

test "a failure that arrives late isn't retired again if the board has listed it" with scenarios {
  small.serve(() => {
    var target = small.new_board()
    leave_open("old", edit target)
    target.bad = [4]
    leave_open("new", edit target)
    expect_left_behind("old", "FAIL 4\n")
    expect carry_on("new", edit target, "READ 0 0").last() == "DONE" and target.retired == []
  })
}

test "an old connection that wakes up can't commit a block that's now listed as bad"
    with scenarios {
  demo.serve(() => {
    var target = demo.new_board("A")
    leave_open("old", edit target)
    target.bad = [9]
    expect connect("new", edit target).last() == "DONE"
    expect target.boot()[3].blocks == [8, 10, 11, 12] and target.table_block == 15
    expect_left_behind("old", "{target.answer("READ 0 0") else panic("no reply")}\n")
  })
}

test "an old connection's OK for its COMMIT doesn't get the board called bootable" with scenarios {
  demo.serve(() => {
    since = checkpoint()
    var target = demo.new_board("A")
    _ = connect_until("old", edit target, "COMMIT 14")
    _ = target.answer("COMMIT 14")
    leave_open("new", edit target)
    close("new")

    expect_left_behind("old", "OK\n")
    expect not since.was_logged("bootable")
  })
}

test "an old connection's failure counts, though it's answered with an error" with scenarios {
  reply = each("FAIL 9\n", "DATA {"00".repeat(64)}\n")
  demo.serve(() => {
    var target = demo.new_board("A")
    _ = connect_until("old", edit target, "WRITE 9 0")
    leave_open("new", edit target)
    expect_left_behind("old", reply)

    lines = carry_on("new", edit target, "READ 0 0")
    expect lines[1] == "RETIRE 9" and lines.last() == "DONE"
    demo.expect_files_in(target, [8, 15, 10, 11])
  })
}

test "a failure that arrives after DONE is retired at the board's next greeting" with scenarios {
  demo.serve(() => {
    var target = demo.new_board("A")
    _ = connect_until("old", edit target, "WRITE 3 1")
    expect connect("new", edit target).last() == "DONE" and target.boot()[2].blocks == [2, 3, 4]
    expect_left_behind("old", "FAIL 3\n")

    lines = connect("next", edit target)
    expect lines[..2] == ["WITHDRAW", "RETIRE 3"] and lines.last() == "DONE"
    expect writes_in(lines).size == 14 and demo.places_of(target)[2] == ([15, 16, 17], [18])
  })
}

test "only a whole greeting for the right chip ends older connections, even if it's rejected"
    with scenarios {
  (greeting, is_whole) = each(
    ("HELLO A 24 4 64\nBAD 0\nRETIRED\n", true),
    ("HELLO A 24 4 64\nBAD\n", false),
    ("HELLO A 24 4 64\nBAD\nRETIRED x\n", false),
    ("HELLO A 24 4 32\nBAD\nRETIRED\n", false),
    ("HELLO B 24 4 64\nBAD\nRETIRED\n", false),
  )
  demo.serve(() => {
    var target = demo.new_board("A")
    leave_open("old", edit target)
    _ = send("new", greeting)
    expect carry_on("old", edit target, "READ 0 0").last()
      == if is_whole { left_behind.trim() } else { "DONE" }
  })
}

test "an old connection isn't rejected, nor told to retire the failures after a fatal one"
    with scenarios {
  last = each(0, 9)
  small.serve(() => {
    var target = small.new_board()
    leave_failures(edit target, [0, 9])
    _ = connect_until("old", edit target, "RETIRE {last}")
    _ = send("new", target.greeting())
    expect_left_behind("old", each("OK\n", "FAIL 3\n", "NO\n"))
  })
}

test "an older connection whose greeting is the last to arrive doesn't end the newer"
    with scenarios {
  greeting = demo.new_board("A").greeting()
  early = each(0, 5, 16, 20)
  demo.serve(() => {
    var target = Board { ..demo.new_board("A"), bad: [9] }
    expect send("old", greeting[..early]) == ""
    leave_open("new", edit target)
    expect_left_behind("old", greeting[early..])
    expect carry_on("new", edit target, "READ 0 0").last() == "DONE"
  })
}

// ## Generated crossings

type AnyBlock = Int where 0 <= it < 12
type Few = Int where 0 <= it <= 3
type Commands = Int where 1 <= it <= 25

// What a board does next. `back` picks a connection, counting from the last that it opened.
type Move =
  | open(bad: AnyBlock?, held_lines: Few)  // It may list one more block, and its greeting may lag.
  | finish_greeting(back: Few)
  | answer(back: Few, count: Commands)
  | report(back: Few, block: AnyBlock)
  | hang_up(back: Few)

type Moves = List<Move> where it.size <= 12

data Link {
  listed: List<Int>,
  held: Text? = none,     // the end of its greeting, which hasn't arrived
  command: Text? = none,  // the one that's waiting for its reply
  verdict: Text? = none,
  has_hung_up: Bool = false,
}

// One board and all of its connections, oldest first.
type Tangle {
  target: Board = small.new_board(),
  links: List<Link> = [],
  newest: Int = 0,  // the last of the links whose whole greeting has arrived
  failed: List<Int> = [],
}

fn Tangle.play(edit self, move: Move) {
  match move {
    :open(bad, held_lines) => {
      if bad is some(block) { @target.bad.push(block) }
      lines = @target.greeting().lines().map(line => "{line}\n")
      at = @links.size
      @links.push(Link { listed: @target.bad + @target.retired, held: lines.join("") })
      if held_lines == 0 { return @finish_greeting(at) }
      expect write_bytes("{at}", lines[..3 - held_lines].join(""), 10ms).bytes() == ""
      @links[at].held = lines[3 - held_lines..].join("")
    }
    :finish_greeting(back) => @finish_greeting(@pick(back))
    :answer(back, count) => for _ in 0..count { @answer(@pick(back)) }
    :report(back, block) => @report(@pick(back), block)
    :hang_up(back) => {
      at = @pick(back)
      if not @links[at].has_hung_up { close("{at}") }
      @links[at] = Link { listed: [], has_hung_up: true }
    }
  }
}

fn Tangle.pick(self, back: Few) -> Int { @links.size - 1 - back % @links.size }

fn Tangle.finish_greeting(edit self, at: Int) {
  rest = @links[at].held.take() else return
  @newest = max(@newest, at)
  @say(at, rest)
}

// An older connection still gets its reply, but its command changes no page and no table.
fn Tangle.answer(edit self, at: Int) {
  command = @links[at].command.take() else return
  before = copy @target
  reply = @target.answer(command) else panic("the board doesn't know a command")
  if at < @newest { @target = Board { ..before, retired: @target.retired } }
  @say(at, "{reply}\n")
}

fn Tangle.report(edit self, at: Int, block: Int) {
  if (@failed + @target.bad + @target.retired).has(block) { return }
  if @links[at].command is some(command) and can_fail(command.cut(' ').0) {
    @links[at].command = none
    @failed.push(block)
    @say(at, "FAIL {block}\n")
  }
}

// Sends text, and judges the line that comes back.
fn Tangle.say(edit self, at: Int, text: Str) {
  if at < @newest { return expect_left_behind("{at}", text) }
  line = send("{at}", text)
  words = line.words().list()
  unusable = @failed + @links[at].listed
  expect words[0] != "ERROR"
  if can_fail(words[0]) { expect not unusable.any(block => words[1] == "{block}") }
  if words[0] == "DONE" { small.expect_boots_without(@target, unusable) }
  if words[0] is "DONE" | "REJECTED" {
    @links[at].verdict = line
  } else {
    @links[at].command = line
  }
}

test "however its connections cross, a board hears only from its newest, and gets a verdict there" (
  moves: Moves,
) with scenarios {
  small.serve(() => {
    var tangle = Tangle {}
    for move in [Move.open(none, 0)] + moves + [Move.open(none, 0)] { tangle.play(move) }

    // The older connections wake while the last is at work.
    last = tangle.links.size - 1
    for at in 0..last {
      tangle.finish_greeting(at)
      tangle.answer(at)
      tangle.answer(last)
    }

    while tangle.links[last].verdict is none { tangle.answer(last) }
  })
}
