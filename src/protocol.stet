// The messages on the wire. Each is one line of JSON.
import json { Json }
import ./layout { Columns, Layout }

pub type Request = compare(Setup)
pub data Setup { columns: Columns }
pub Request is Json

pub type Reply = ready(Ready) | error(Refusal)
pub data Ready { key: List<Text>, compared: List<Text> }
pub Reply is Json

// Why a batch ends without a verdict. `line` counts the job's lines from 1.
pub data Refusal { code: Code, message: Text, line: Int? = none }
pub type Code = bad_message | bad_columns | line_too_long | idle | busy | shutting_down

pub fn parse_request(line: [u8]) -> Request {
  json.decode_strict<Request>(line) catch e {
    fail Refusal { code: :bad_message, message: e.public_message() }
  }
}

pub fn Reply.line(self) -> Text { "{json.encode(self)}\n" }

pub fn ready(layout: Layout) -> Reply {
  :ready(Ready {
    key: layout.key.map(column => column.name),
    compared: layout.compared.map(column => column.name),
  })
}
