// Failures that outlast a connection, and when they're forgotten.
import tasks
import server/scenarios { close, kill, wait, write_bytes }
import /demo/board { Board }
import ../main { start_server }
import ./demo
import ./playing {
  can_fail, connect, connect_until, fail_first_write, leave_failures, lines_about, send, writes_in,
}
import ./small

test "a wrong read-back is remembered until it's retired, and only for its board" with scenarios {
  demo.serve(() => {
    var a = Board { ..demo.new_board("A"), weak: [(9, 0)] }, b = demo.new_board("B")
    expect connect_until("a", edit a, "RETIRE 9").last() == "WRITE 9 0"
    close("a")
    a.weak = []

    expect not connect("b", edit b).any(line => line.starts_with("RETIRE"))
    demo.expect_files_in(b, [8, 9, 10, 11])

    expect connect_until("a", edit a, "RETIRE 9") == ["WITHDRAW"]
    close("a")

    lines = connect("a", edit a)
    expect lines[..2] == ["WITHDRAW", "RETIRE 9"] and lines.last() == "DONE"
    expect writes_in(lines).size == 13
    demo.expect_files_in(a, [8, 15, 10, 11])
  })
}

test "a failure is remembered while its connection still seems to be open" with scenarios {
  demo.serve(() => {
    var target = demo.new_board("A")
    fail_first_write("a", edit target, 9)

    lines = connect("b", edit target)
    expect lines[..2] == ["WITHDRAW", "RETIRE 9"] and lines.last() == "DONE"
    demo.expect_files_in(target, [8, 15, 10, 11])
  })
}

test "a block that the board retired without saying so isn't retired again" with scenarios {
  demo.serve(() => {
    var target = demo.new_board("A")
    fail_first_write("a", edit target, 9)
    _ = target.answer("RETIRE 9")
    close("a")

    lines = connect("a", edit target)
    expect not lines.any(line => line.starts_with("RETIRE")) and lines.last() == "DONE"
    expect writes_in(lines).size == 13
    demo.expect_files_in(target, [8, 15, 10, 11])
  })
}

test "a remembered failure that leaves no layout is retired, and then rejected" with scenarios {
  demo.serve(() => {
    var target = demo.new_board("A")
    fail_first_write("a", edit target, 1)
    close("a")

    expect connect("a", edit target)
      == ["WITHDRAW", "RETIRE 1", "REJECTED fixed-block boot copy 1 needs block 1, which is bad"]
  })
}

type Forgetting = retired | listed(Text) | restarted

test "a failure is forgotten two minutes after it's retired or listed, and at a restart"
    with scenarios {
  how = each(Forgetting.retired, :listed("BAD 9\nRETIRED"), :listed("BAD 0\nRETIRED 9"), :restarted)
  pause = each(118s, 120s)
  demo.serve(() => {
    var target = demo.new_board("A")
    fail_first_write("a", edit target, 9)
    match how {
      :retired => _ = send("a", "OK\n")
      :listed(lists) => _ = send("b", "HELLO A 24 4 64\n{lists}\n")
      :restarted => {
        kill()
        start_server()
      }
    }

    wait(pause)
    is_forgotten = how is :restarted or pause == 120s
    expect connect("c", edit target, 2)
      == ["WITHDRAW", if is_forgotten { "READ 0 0" } else { "RETIRE 9" }]
  })
}

test "a failure is remembered through an error, a timeout and a rejected greeting" with scenarios {
  demo.serve(() => {
    var target = demo.new_board("A")
    fail_first_write("a", edit target, 9)
    expect write_bytes("a", each("", "FAIL 9\n", "NO\n"), 70s).is_closed()
    expect send("b", "HELLO A 24 4 64\nBAD 0\nRETIRED\n").starts_with("REJECTED fixed-block")
    expect send("c", "HELLO A 24 4 32\nBAD 9\nRETIRED\n").starts_with("REJECTED wrong-chip")
    expect connect("d", edit target, 2) == ["WITHDRAW", "RETIRE 9"]
  })
}

// ## Several failures at once

test "several remembered failures are retired oldest first, but for listed ones" with scenarios {
  small.serve(() => {
    var target = small.new_board()
    leave_failures(edit target, [4, 11, 2])
    target.bad = [11]
    expect connect("new", edit target)[..4] == ["WITHDRAW", "RETIRE 4", "RETIRE 2", "READ 0 0"]
    expect target.boot().map(entry => entry.blocks) == [[0], [6], [7, 8]]
  })
}

test "every remembered failure is retired, even after one that's fatal" with scenarios {
  small.serve(() => {
    var target = small.new_board()
    leave_failures(edit target, [4, 0, 9, 2])
    expect connect("new", edit target) == [
      "WITHDRAW",
      "RETIRE 4",
      "RETIRE 0",
      "RETIRE 9",
      "RETIRE 2",
      "REJECTED fixed-block boot copy 1 needs block 0, which is bad",
    ]
    target.retired = []
    wait(2m)
    expect connect("new", edit target, 2) == ["WITHDRAW", "READ 0 0"]
  })
}

test "a failure that follows a fatal one is remembered until its RETIRE is confirmed"
    with scenarios {
  small.serve(() => {
    var target = small.new_board()
    leave_failures(edit target, [0, 9])
    _ = connect_until("a", edit target, "RETIRE 9")
    expect send("a", "FAIL 9\n") == "ERROR that isn't a reply to the last command\n"
    target.retired = []
    wait(2m)
    expect connect("b", edit target, 2) == ["WITHDRAW", "RETIRE 9"]
  })
}

// ## Drops before a RETIRE

// What the board does in place of confirming a RETIRE. It then greets again.
type Drop = hang_up | go_silent | retire_and_hang_up
type Drops = List<Drop> where it.size <= 3
type Writes = Int where 0 <= it <= 10
type AnyBlock = Int where 0 <= it < 12

// A failure that happens only once, after this many more writes. The board reports the block, and
// if there's none, its next write reads back wrong.
data Mishap { after: Writes, reported: AnyBlock?, drops: Drops }
type Mishaps = List<Mishap> where it.size <= 4

data Ending { verdict: Text, writes: List<Text>, target: Board }

fn suffer(serial: Str, mishaps: [Mishap]) -> Ending {
  var target = Board { ..small.new_board(), serial }, attempt = 0, drops = List<Drop>()
  var next = 0, writes = List<Text>(), writes_before = 0, failed = Set<Int>()
  var line = send("{serial}-{attempt}", target.greeting())
  loop {
    words = line.words().list()
    if words[0] == "RETIRE" and drops.pop() is some(drop) {
      if drop is :retire_and_hang_up { _ = target.answer(line) }
      if drop is not :go_silent { close("{serial}-{attempt}") }
      attempt += 1
      line = send("{serial}-{attempt}", target.greeting())
      continue
    }

    // A block fails only once. Skipping it takes no command, since those differ after a drop.
    while mishaps.get(next)?.reported is some(block) and failed.has(block) { next += 1 }

    var report: Int? = none
    if mishaps.get(next) is some(mishap)
        and writes.size >= writes_before + mishap.after
        and (words[0] == "WRITE" or (mishap.reported is not none and can_fail(words[0]))) {
      block = mishap.reported else (words[1].to_int() else panic("no block"))
      if mishap.reported is none { target.weak = [(block, 0), (block, 1)] }
      expect failed.add(block)
      report = mishap.reported
      drops = mishap.drops
      next += 1
      writes_before = writes.size
    }

    reply = if report is some(block) { "FAIL {block}" } else { target.answer(line) else break }
    if words[0] == "WRITE" and report is none { writes.push(line) }
    target.weak = []
    line = send("{serial}-{attempt}", "{reply}\n")
  }

  expect Set.of(target.retired) == failed and target.retired.size == failed.size
  if line == "DONE\n" { small.expect_boots_without(target, failed.keys()) }
  Ending { verdict: line, writes, target: Board { ..target, serial: "any" } }
}

fn expect_drops_change_nothing(mishaps: [Mishap]) {
  small.serve(() => {
    expect suffer("dropped", mishaps)
      == suffer("steady", mishaps.map(mishap => Mishap { ..mishap, drops: [] }))
  })
}

test "whatever fails, drops before its RETIRE change no write, layout or verdict" (mishaps: Mishaps)
    with scenarios {
  expect_drops_change_nothing(mishaps)
}

test "a drop changes nothing when a block is drawn to fail twice" with scenarios {
  expect_drops_change_nothing([
    Mishap { after: 1, reported: 1, drops: [:go_silent] },
    Mishap { after: 0, reported: 1, drops: [] },
    Mishap { after: 0, reported: none, drops: [] },
  ])
}

test "boards that fail and drop at once each retire only their own blocks" with scenarios {
  small.serve(() => {
    simulate(only: [], () => {
      _ = tasks.map([1, 4, 5], block => {
        mishap = Mishap { after: 1, reported: block, drops: [:hang_up, :go_silent] }
        expect suffer("board-{block}", [mishap]).verdict == "DONE\n"
      })
    })
  })
}

// ## Late greetings

// The board reports `block` and confirms its RETIRE. Returns what the server says next.
fn fail_and_retire(connection: Str, edit target: Board, block: Int) -> Text {
  fail_first_write(connection, edit target, block)
  send(connection, "OK\n")
}

test "a block is retired again for a greeting that crossed its RETIRE" with scenarios {
  hangs_up = each(false, true)
  demo.serve(() => {
    var target = demo.new_board("A")
    _ = fail_and_retire("old", edit target, 9)
    if hangs_up { close("old") }

    lines = connect("new", edit target)
    expect lines[..2] == ["WITHDRAW", "RETIRE 9"] and lines.last() == "DONE"
    expect lines_about(9, lines) == ["RETIRE 9"]
    demo.expect_files_in(target, [8, 15, 10, 11])
  })
}

test "a fatal failure rejects a late greeting, but not a new chip three minutes on" with scenarios {
  verdict = "REJECTED fixed-block boot copy 1 needs block 1, which is bad"
  demo.serve(() => {
    var target = demo.new_board("A"), new_chip = demo.new_board("A")
    expect fail_and_retire("a", edit target, 1) == "{verdict}\n"
    expect connect("b", edit target) == ["WITHDRAW", "RETIRE 1", verdict]

    wait(3m)
    lines = connect("c", edit new_chip)
    expect not lines.any(line => line.starts_with("RETIRE"))
    expect lines.last() == "DONE" and writes_in(lines).size == 38
  })
}

type Suspect = Int where 8 <= it <= 11
type Suspects = List<Suspect> where it.size <= 2
type Few = Int where 0 <= it <= 3

// One connection, after some pauses of 45 seconds. Its greeting may be of any age, so it may list
// anything. The board may report a block, and hangs up once it has confirmed enough RETIREs.
data Visit { pauses: Few, listed: Suspects, reported: Suspect?, confirms: Few }
type Visits = List<Visit> where it.size <= 6

// Each failure that the server should remember, oldest first, with the seconds that it has left.
type Memory = Map<Int, Int?>

fn pay_visit(visit: Visit, edit memory: Memory) {
  wait(45s * visit.pauses)
  for _, edit left in memory { left = left.map(seconds => seconds - 45 * visit.pauses) }
  memory.retain((_, left) => left is none | some(1..=120))

  listed = visit.listed.map(block => Int(block))
  expect send("a", Board { ..demo.new_board("A"), retired: listed }.greeting()) == "WITHDRAW\n"
  for block in listed {
    if memory.has(block) { memory[block] = 120 }
  }

  var line = send("a", "OK\n"), due = memory.keys().filter(block => not listed.has(block))
  if visit.reported is some(block) and not listed.has(block) { due.push_unique(block) }
  for at, block in due {
    if not memory.has(block) {
      expect line == "READ 0 0\n"
      line = send("a", "FAIL {block}\n")
      memory[block] = none
    }

    expect line == "RETIRE {block}\n"
    if at == visit.confirms { return }
    line = send("a", "OK\n")
    memory[block] = 120
  }

  expect line == "READ 0 0\n"
}

test "whenever a greeting is read, just the failures that should be remembered are retired" (
  visits: Visits,
) with scenarios {
  demo.serve(() => {
    var memory = Memory(), target = demo.new_board("A")
    for visit in visits {
      pay_visit(visit, edit memory)
      close("a")
    }

    expect connect("a", edit target).last() == "DONE" and target.retired == memory.keys()
    expect not target.boot().any(entry => entry.blocks.any(block => memory.has(block)))
  })
}
