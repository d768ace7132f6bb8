// Knows which connections a board has left, by greeting on a newer one.
//
// Connections are numbered as they open, and not as they greet, since an older one's greeting may
// be the last to arrive.
must only panic explicitly

pub shared port Arrivals = Roster { arrive, leave, greet, is_replaced }

pub type Roster {
  next: Int = 0,
  open: List<Int> = [],
  newest: Map<Text, Int> = Map(),  // each serial's newest that has greeted, while an older is open
}
  claim every number in @open { number < @next }
  claim every _, number in @newest { number < @next }

pub fn Roster.new() -> Roster { Roster {} }

fn Roster.arrive(edit self) -> Int {
  claim @open == old @open + [result] and every earlier in old @open { earlier < result }
  claim every serial: Text { not @is_replaced(result, serial) }
  claim identical(@newest, old @newest)

  number = @next
  @next += 1
  @open.push(number)
  number
}

fn Roster.leave(edit self, gone: Int) {
  claim @open == (old @open).filter(number => number != gone)
  claim every number in @open {
    every serial: Text {
      @is_replaced(number, serial) == (old self).is_replaced(number, serial)
    }
  }

  @open.retain(number => number != gone)
  oldest = @open.min() else @next
  if gone < oldest { @newest.retain((_, number) => number > oldest) }
}

// A greeting replaces all of its serial's older connections, and no others.
fn Roster.greet(edit self, greeter: Int, greeted: Str) {
  claim @open == old @open
  claim every number in @open {
    every serial: Text {
      @is_replaced(number, serial)
        == ((old self).is_replaced(number, serial)
          or (@open.has(greeter) and serial == greeted and number < greeter))
    }
  }

  if @open.has(greeter) and not @is_replaced(greeter, greeted) { @newest[greeted] = greeter }
}

fn Roster.is_replaced(self, number: Int, serial: Str) -> Bool {
  @newest.get(serial) is some(newest) and number < newest
}

// One connection's place in the order.
pub unique type Arrival { number: Int } cleanup Arrivals.leave(number)

pub fn Arrival.new() -> Arrival { Arrival { number: Arrivals.arrive() } }

// The server has read a whole greeting on this connection, for the right chip.
pub fn Arrival.greet(self, serial: Str) { Arrivals.greet(@number, serial) }

pub fn Arrival.is_replaced(self, serial: Str) -> Bool { Arrivals.is_replaced(@number, serial) }
