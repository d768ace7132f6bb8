// Connects a simulated board to a server.
import net
import server/listener
import ./board { Board }

pub data Session { last_line: Text, pages_sent: Int }

pub fn connect(edit target: Board, host: net.Host, port: net.Port) -> Session {
  socket = net.connect(host, port)
  var connection = listener.wrap_outgoing(socket.id(), 60s), pages_sent = 0
  connection.send(target.greeting())
  loop {
    line = connection.read_line(128 << 10).utf8_lossy()
    if line.starts_with("WRITE") { pages_sent += 1 }
    reply = target.answer(line) else return Session { last_line: line, pages_sent }
    connection.send("{reply}\n")
  }
}
