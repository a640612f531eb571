// Has a caller close its sending side inside a line, which a scene can't do.
import ./harness

fn main() {
  harness.with_server(sensor_count: 0, port => {
    var owner = harness.connect(port), quitter = harness.connect(port)
    _ = owner.ask("PLUG 1a000001 1 9600 2ms")

    quitter.send("UNPLUG 1a000001")
    said = quitter.hang_up()
    if not said.is_empty() { panic("a line with no ending was answered with {said}") }
    if owner.ask("SENSORS") != ["1a000001 1 9600 2000us always awake"] {
      panic("a line with no ending was run")
    }
  })
}
