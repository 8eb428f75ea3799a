import exec { FakeExec, FakeStreams, Scripts }

type Count = Int where 0 <= it <= 12
type Sip = Int where 1 <= it <= 25

test "however slowly a full pipe is read, no line waits, or is lost or out of order" (
  count: Count,
  sips: List<Sip>,
) with Exec, Scripts = FakeExec.new(), Net = FakeStreams.new() {
  :ok(reader, writer) = Exec.pipe() else panic("a fake pipe can be made")
  :sent(filler) = Net.write_some(writer, List.filled(1 << 17, u8(0))) else panic("it's open")
  lines = List.filled_by(count, at => "a: line {at}")
  var received = List<u8>()
  _ = tasks.all(
    () => for size in sips.map(sip => Int(sip)) + List.filled(20, 1 << 16) {
      _ = tasks.sleep(1s)
      _ = Net.read_some(reader, edit received, size)
    },
    () => with Log, Backlog = Lines { stream: writer.id() } {
      write_during(() => {
        start = Clock.monotonic()
        for line in lines { Log.line(system.unquoted_line(line)) }
        expect Clock.monotonic() - start < 1s
        0
      })
    },
  )

  expect received[filler..] == lines.map(line => "{line}\n").join("").bytes
}
