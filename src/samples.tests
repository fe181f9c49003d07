// The species that several modules' tests share.
import json
import ./species { Species }

const emperor_file: [u8] = embed "../examples/emperor.json"

pub fn emperor_json() -> Text { emperor_file.utf8_lossy() }

pub fn emperor() -> Species {
  json.decode<Species>(emperor_file) catch _ { panic("it's valid") }
}
