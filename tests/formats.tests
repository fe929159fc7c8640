// The ways to save something and load it again.

import bytes { Anywhere, Bytes }
import codec
import json { Json }
import repair { Entry, History, Job, Start }

// `lenient_json` is read by `json.decode`, which skips the names that it doesn't know.
pub type Format = json | lenient_json | bytes

fn Format.load<T: Json + Bytes<Anywhere> + Owned>(self, saved: [u8]) -> T? {
  match self {
    :json => json.decode_saved<T>(saved) catch _ { return none }
    :lenient_json => json.decode<T>(saved) catch _ { return none }
    :bytes => bytes.try_decode<T>(saved)
  }
}

// Loads whichever of a sample's two forms is in this format.
pub fn Format.load_sample<T: Json + Bytes<Anywhere> + Owned>(self, text: Str, hex: Str) -> T {
  saved = if self is :bytes { codec.from_hex(hex) else panic("bad hex") } else { copy text.bytes }
  @load<T>(saved) else panic("a sample didn't load")
}

// Returns none if what was saved is rejected. A later release may read it as another type.
pub fn Format.try_reload_as<New: Json + Bytes<Anywhere> + Owned, Old: Json + Bytes<Anywhere>>(
  self,
  value: Old,
) -> New? {
  @load<New>(if self is :bytes { bytes.encode(value) } else { json.encode(value).into_bytes() })
}

pub fn Format.reload_as<New: Json + Bytes<Anywhere> + Owned, Old: Json + Bytes<Anywhere>>(
  self,
  value: Old,
) -> New {
  @try_reload_as<New, Old>(value) else panic("what was just saved didn't load")
}

pub fn Format.reload<T: Json + Bytes<Anywhere> + Owned>(self, value: T) -> T { @reload_as(value) }

pub fn Format.reload_each<T: Json + Bytes<Anywhere> + Owned>(self, values: [T]) -> List<T> {
  values.map(value => @reload(value))
}

// Saves the starting state and each entry by itself, as README.md shows, and restores them.
pub fn Format.reload_in_parts<New: Json + Bytes<Anywhere> + Job of Json + Bytes<Anywhere>, Old: Json + Bytes<Anywhere> + Job of Json + Bytes<Anywhere>>(
  self,
  history: History<Old>,
) -> History<New> {
  start: Start<New> = @reload_as(history.start_to_save())
  entries: List<Entry<New>> = history.entries.map(entry => @reload_as(entry))
  History.restore(start.state, entries)
}

pub type Layout = whole | in_parts

pub fn Format.reload_history<J: Json + Bytes<Anywhere> + Job of Json + Bytes<Anywhere>>(
  self,
  history: History<J>,
  layout: Layout,
) -> History<J> {
  match layout {
    :whole => @reload(history)
    :in_parts => @reload_in_parts(history)
  }
}
