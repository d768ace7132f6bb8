// Runs a job on a block whose pages are one byte each, and returns its steps.
fn steps(wanted: [u8], take flash: List<u8>) -> Text {
  var job = Job(0, flash.size, Frozen.of(wanted.map(byte => List.filled(1, byte))))
  var taken = List<Text>()
  while not job.is_done() {
    match job.next_step() {
      :read(page) => {
        taken.push("read {page}")
        if job.stage is :verifying {
          expect job.record_read_back([flash[page]])
        } else {
          job.record_read([flash[page]])
        }
      }
      :erase => {
        taken.push("erase")
        flash = List.filled(flash.size, 0xff)
        job.record_erase()
      }
      :write(page, bytes) => {
        taken.push("write {page}")
        expect bytes != [0xff]
        flash[page] &= bytes[0]
        expect job.record_read_back([flash[page]])
      }
    }
  }

  expect flash == wanted + List.filled(flash.size - wanted.size, u8(0xff))
  taken.join(", ")
}

expect steps([], [0, 0]) == "erase, read 0, read 1"
expect steps([1, 2], [0xff, 0xff]) == "read 0, erase, write 0, write 1"
expect steps([1, 2], [1, 2]) == "read 0, read 1"

test "a block that was partly filled is finished without an erase" {
  expect steps([1, 2, 3], [1, 0xff, 0xff]) == "read 0, read 1, read 2, write 1, write 2"
}

test "a wrong page after the right ones needs an erase, even behind a blank one" {
  expect steps([1, 2], [1, 7]) == "read 0, read 1, erase, write 0, write 1"
  expect steps([1, 2, 3], [1, 0xff, 3])
    == "read 0, read 1, read 2, erase, write 0, write 1, write 2"
}

test "a page of ff is read where another would be written" {
  expect steps([0xff, 2, 0xff, 4], [0, 0, 0, 0])
    == "read 0, erase, read 0, write 1, read 2, write 3"
}

test "older content in a page of ff needs an erase, and nothing else does" {
  expect steps([1, 0xff], [1, 7]) == "read 0, read 1, erase, write 0, read 1"
  expect steps([0xff, 0xff], [0xff, 7]) == "read 0, read 1, erase, read 0, read 1"
  expect steps([0xff, 0xff], [0xff, 0xff]) == "read 0, read 1"
}

test "a block with pages of ff that was partly filled is finished without an erase" {
  expect steps([1, 0xff, 3, 0xff], [1, 0xff, 0xff, 0xff])
    == "read 0, read 1, read 2, read 3, write 2, read 3"
}

test "the pages after the job's own are treated just as pages of ff" {
  flash: List<u8> = [each(u8(0), 1, 0xff), each(u8(0), 2, 0xff), each(u8(0), 0xff)]
  expect steps([1, 2], flash) == steps([1, 2, 0xff], flash)
  expect steps([1], flash) == steps([1, 0xff, 0xff], flash)
}

test "whatever a block holds, it ends up right, and no page is written twice" {
  wanted = [each(u8(1), 0xff), each(u8(2), 0xff), each(u8(3), 0xff)]
  flash: List<u8> = [each(u8(0), 1, 0xff), each(u8(0), 2, 0xff), each(u8(0), 3, 0xff)]
  expect steps(wanted, flash).count("write {each(0..3)}") <= 1
}

test "a page that reads back wrong isn't counted" {
  var job = Job(0, 1, Frozen.of([[each(u8(1), 0xff)]]))
  job.record_erase()
  expect not job.record_read_back([0])
  expect job.verified == 0
}
