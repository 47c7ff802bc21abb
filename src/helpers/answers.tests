// What the server answers, to one request or to several at once.
import calls { ExportCall }
import tasks
import server/scenarios { Call, TestClient }

// Returns "ok", or else the refusal.
pub fn answer<T: Copy + Owned>(sender: TestClient, call: ExportCall<T>) -> Text {
  _ = sender.send(call) catch refusal { return refusal.message }
  "ok"
}

// Sends the requests at the same moment, and returns their statuses. The scene is played again for
// each order that's tried.
pub fn race(requests: [Call]) -> List<Int> {
  simulate(only: [], () => tasks.map(requests, request => request.send().status()))
}

// A race in which each rival sends the same call. It returns their answers.
pub fn race_for<T: Copy + Owned>(rivals: [TestClient], call: ExportCall<T>) -> List<Text> {
  simulate(only: [], () => tasks.map(rivals, rival => answer(rival, call)))
}

pub const is_reserved = "Someone used to go by that name."
pub const has_hidden_character = "That name has a hidden character. Type it again, without pasting."
pub const is_gone = "That spare is gone."
pub const has_ended = "That hold has ended."
pub const is_misfit = "That part is reported not to fit this car."
