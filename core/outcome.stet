// How requests end.

// A volume numbers its requests in the order that they're submitted.
pub type RequestId = Int

// A punch or a truncate ends as a write does. `failed` means that the device failed one of the
// request's commands.
pub type Ending = written | bytes(List<u8>) | synced | failed

pub data Outcome { request: RequestId, ending: Ending }
