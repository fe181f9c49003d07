// Plays a first cross on the built server, with real sockets and files and a kill in the middle.
import exec
import ./served

const emperor: [u8] = embed "../examples/emperor.json"

fn main() {
  if served.try_start(joining: "") is some(unwanted) {
    _ = exec.stop(unwanted, :kill, 0s)
    panic("it started with an empty JOINING")
  }

  var server = served.start()
  _ = served.keeper().post("/species", :bytes("application/json", emperor))
  ann = served.new_player("ann")
  _ = ann.post("/species/emperor/catches", :empty)
  clutch = served.pair(ann, "emperor", 1, 2)
  hatchlings = served.hatchlings(ann, "emperor", clutch)
  if hatchlings.size != 12 { panic("a clutch has twelve eggs") }

  unhatched = served.pair(ann, "emperor", 3, 4)

  _ = exec.stop(server, :kill, 0s)
  server = served.start()
  if served.hatchlings(ann, "emperor", clutch) != hatchlings { panic("the hatchlings changed") }
  if served.hatchlings(ann, "emperor", unhatched).size != 12 { panic("the eggs were lost") }
  if exec.stop(server, :term, 10s) is not :exited(0) { panic("the server didn't stop cleanly") }
}
