// What the server answers, for a scene that compares it with a text.
import calls { ExportCall }
import server/scenarios { TestClient }

// Returns "ok", or else the refusal.
pub fn answer<T: Copy + Owned>(sender: TestClient, call: ExportCall<T>) -> Text {
  _ = sender.send(call) catch refusal { return refusal.message }
  "ok"
}

pub const is_reserved = "Someone used to go by that name."
pub const is_gone = "That spare is gone."
pub const has_ended = "That hold has ended."
pub const is_misfit = "That part is reported not to fit this car."
