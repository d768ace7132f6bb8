// These tests run the real main on a simulated network, disk and clock.
import server/scenarios { checkpoint, run_command, send_sigterm, write_bytes }

const listing = """
  \{
    "chip": \{"blocks": 12, "pages_per_block": 2, "page_size": 64},
    "sections": [
      \{"name": "boot", "file": "boot.bin", "copies": 2, "starts": [0]},
      \{"name": "app", "file": "app.bin", "unbroken": true, "spares": 1}
    ]
  }
  """

const boot: List<u8> = List.filled_by(70, i => u8(i))
const app: List<u8> = List.filled_by(200, i => u8(250 - i))
const hello = "HELLO b1 12 2 64\n"

fn with_server(scene: fn()) {
  scenarios.run(
    main,
    settings: ["--listen", "127.0.0.1:8090", "--image", "image"],
    files: [("image/image.json", listing), ("image/boot.bin", boot), ("image/app.bin", app)],
    scene,
  )
}

// Sends text on the named connection, which stays open, and returns what arrives within a second.
fn send(connection: Str, text: Str) -> Text {
  write_bytes(connection, text, 1s).bytes().utf8_lossy()
}

// Expects that the server won't start with this image.json, and that it says `reason`.
fn expect_refused(broken: Str, reason: Str) {
  files: List<(Str, [u8])> = [
    ("image/image.json", broken),
    ("image/boot.bin", boot),
    ("image/app.bin", app),
  ]
  scenarios.run(main, autostart: false, files: files, () => {
    outcome = run_command("--listen 127.0.0.1:8090 --image image")
    expect outcome.exit_code == 2
    expect outcome.stderr.contains(reason)
  })
}

test "a board with another chip is rejected" with scenarios {
  with_server(() => {
    reply = write_bytes("a", "HELLO b1 12 4 64\n", 1s)
    expect reply.bytes()
      == "REJECTED wrong-chip the image is for 12 blocks of 2 pages of 64 bytes\n"
    expect reply.is_closed()
  })
}

test "a malformed greeting closes the connection" with scenarios {
  with_server(() => {
    line =
      each("\n", "hello b1 12 2 64\n", "HELLO b1 12 2\n", "HELLO b/1 12 2 64\n", "HELLO b 0 2 64\n")
    reply = write_bytes("a", line, 1s)
    expect reply.bytes() == "ERROR expected HELLO serial blocks pages-per-block page-size\n"
    expect reply.is_closed()
  })
}

test "a mistake in the image stops the server from starting" with scenarios {
  (right, wrong, reason) = each(
    ("\"spares\"", "\"spare\"", "spare"),
    ("\"copies\": 2", "\"copies\": 0", "sections[0].copies"),
    ("\"app\"", "\"my app\"", "sections[1].name"),
    ("[0]", "[12]", "past the end of the chip"),
    ("app.bin", "missing.bin", "missing.bin"),
    ("app.bin", "../app.bin", "isn't in the image's folder"),
  )
  expect_refused(listing.replace(right, wrong), reason)
}

test "a shutdown doesn't wait for a board that hasn't begun" with scenarios {
  with_server(() => {
    expect send("a", "") == ""
    since = checkpoint()
    send_sigterm()
    expect since.exit_codes() == [0]
    elapsed_ms = checkpoint().at - since.at
    expect elapsed_ms < 1000
  })
}
