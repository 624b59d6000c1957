// The layouts and blobs that scenes on several subjects use.
import ../blobs { group, value }

// Generated uploads choose among few boards, so that they often share one.
pub type Board = falcon | heron

pub const falcon_layout = `[{"tag":1,"name":"boot","type":"group","records":[`
  + `{"tag":2,"name":"console","type":"value","min_length":1,"max_length":16},`
  + `{"tag":3,"name":"flag","type":"value","min_count":0,"max_count":2}]},`
  + `{"tag":9,"name":"mac","type":"value","min_length":6,"max_length":6}]`

// Returns the layout with these fields added to `mac`.
pub fn with_mac_fields(fields: Str) -> Text {
  falcon_layout.replace(`"min_length":6`, fields + `,"min_length":6`)
}

// This follows `falcon_layout`.
pub fn good_blob() -> List<u8> { concat([group(1, [value(2, "ttyS0")]), value(9, "ABCDEF")]) }

// This has no faults, but its `mac` is missing.
pub fn erased_blob() -> List<u8> { good_blob()[..27] + List.filled(17, u8(0xff)) }

// This marks the time.
pub const release_layout = `[{"tag":1,"name":"boot","type":"group","records":[`
  + `{"tag":2,"name":"console","type":"value"},`
  + `{"tag":5,"name":"time","type":"value","varies":true}]},`
  + `{"tag":9,"name":"mac","type":"value"}]`

pub const time_entry = `{"tag":5,"name":"time","type":"value","varies":true}`
pub const mac_entry = `{"tag":9,"name":"mac","type":"value"}`
