// A scene runs the real main on a simulated network, disk and clock. This file sets one up, and has
// the scenes on starting and stopping. The others are in scenes/, by subject.
import tasks
import server/scenarios {
  checkpoint, close, run_command, send_sigterm, start, start_command, wait, write_bytes,
}
import ./scenes/demo
import ./scenes/playing { carry_on, connect, connect_until, send, writes_in }
import ./scenes/small

// The files of an image's folder, by name.
pub type Folder = Map<Text, List<u8>>

// Runs the scene on a machine that has the folder at `path`. The server hasn't been started.
fn with_folder(path: Str, folder: Folder, scene: fn()) {
  placed: List<(Text, List<u8>)> = folder.map((name, bytes) => ("{path}/{name}", bytes))
  files: List<(Str, [u8])> = placed.map(file => (file.0[..], file.1[..]))
  scenarios.run(main, autostart: false, files: files, scene)
}

pub fn start_server(path: Str = "image") { start(["--listen", "127.0.0.1:8090", "--image", path]) }

pub fn with_image(folder: Folder, scene: fn()) {
  with_folder("image", folder, () => {
    start_server()
    scene()
  })
}

// Expects that the server won't start with this image, and that it says `reason`.
pub fn expect_refused(broken: Folder, reason: Str) {
  with_folder("image", broken, () => {
    outcome = run_command("--listen 127.0.0.1:8090 --image image")
    expect outcome.exit_code == 2
    expect outcome.stderr.contains(reason)
  })
}

pub fn folder_of(files: [(Str, [u8])]) -> Folder {
  Map.of(files, ((name, bytes)) => (copy name, copy bytes))
}

// ## Starting

test "a mistake in the image stops the server from starting" with scenarios {
  (right, wrong, reason) = each(
    ("\"spares\"", "\"spare\"", "spare"),
    ("\"copies\": 2", "\"copies\": 0", "sections[0].copies"),
    ("\"app\"", "\"my app\"", "sections[1].name"),
    ("[0]", "[12]", "past the end of the chip"),
    ("app.bin", "missing.bin", "missing.bin"),
    ("app.bin", "../app.bin", "isn't in the image's folder"),
  )
  expect_refused(small.image(small.listing.replace(right, wrong)), reason)
}

test "a section's file may have a path that begins with a dot" with scenarios {
  with_image(small.image(small.listing.replace("app.bin", each("./app.bin", ".//app.bin"))), () => {
    var target = small.new_board()
    _ = connect("a", edit target)
    small.expect_boots(target)
  })
}

test "the image's folder may be the current one" with scenarios {
  with_folder(".", small.image(), () => {
    start_server(".")
    var target = small.new_board()
    _ = connect("a", edit target)
    small.expect_boots(target)
  })
}

test "a server whose port is in use exits with 1, and doesn't say that it's listening"
    with scenarios {
  with_folder("image", demo.image(), () => {
    first = start_command("--listen 127.0.0.1:8090 --image image")
    wait(1s)
    expect first.stdout() == "listening on 127.0.0.1:8090\n"

    second = run_command("--listen 127.0.0.1:8090 --image image")
    expect second.exit_code == 1 and second.stdout == "" and not second.stderr.contains("listening")
  })
}

test "a server that's given no image exits with 2" with scenarios {
  with_folder("image", demo.image(), () => {
    expect run_command("--listen 127.0.0.1:8090").exit_code == 2
  })
}

// ## Stopping

test "a shutdown doesn't wait for a board that hasn't begun" with scenarios {
  small.serve(() => {
    expect send("a", "") == ""
    since = checkpoint()
    send_sigterm()
    expect since.exit_codes() == [0]
    elapsed_ms = checkpoint().at - since.at
    expect elapsed_ms < 1000
  })
}

test "a shutdown waits a few seconds for downloads, and one that it drops can resume"
    with scenarios {
  demo.serve(() => {
    var finishing = demo.new_board("A"), silent = demo.new_board("B")
    _ = connect_until("a", edit finishing, "COMMIT 14")
    _ = connect_until("b", edit silent, "WRITE 9 0")

    since = checkpoint()
    _ = tasks.all(
      () => {
        wait(2.5s)
        expect carry_on("a", edit finishing, "COMMIT 14") == ["COMMIT 14", "DONE"]
      },
      () => send_sigterm(),
    )
    elapsed_ms = checkpoint().at - since.at
    expect since.exit_codes() == [0] and elapsed_ms <= 4000
    last = write_bytes("b", "", 1s)
    expect last.bytes() == "" and last.is_closed()

    close("b")
    start_server()
    lines = connect("b", edit silent)
    expect lines.last() == "DONE" and writes_in(lines).size == 13
  })
}
