// Starts the built server on data from before a pairing could repeat.
import exec
import io
import ./served

// The server wrote these at commit 164573b. Ann had made one catch, and her first clutch was
// waiting.
const old_data = embed "before_repeats/"

fn main() {
  io.make_folders("data")
  for (name, contents) in old_data { io.save("data/{name}", contents) }

  server = served.start()
  ann = served.log_in("ann")
  if served.hatchlings(ann, "emperor", 1).size != 12 { panic("the eggs were lost") }
  if served.newest_repeats(ann, "emperor") != [0] { panic("an old clutch repeated") }
  if exec.stop(server, :term, 10s) is not :exited(0) { panic("the server didn't stop cleanly") }
}
