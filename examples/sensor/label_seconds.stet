// Starts the sensor, labels each second in a range, and then crashes or shuts down. test/folders.sh
// runs this on a real disk.
import ./main { epoch, label, shut_down, start }

fn main() {
  [from, to, ending] = Env.args() else panic("it takes three arguments")
  first = from.to_int() else panic("it's a number")
  last = to.to_int() else panic("it's a number")
  var sensor = start(worker: 7)
  for second in first..=last { Console.print("{label(edit sensor, epoch + second * 1s)}") }
  if ending == "shut-down" { shut_down(edit sensor) }
}
