// Why a request was rejected. The client gets "ERR" and this text.
pub type Rejection =
  | unknown
  | token
  | denied
  | usage(form: Text)
  | bad(field: Field)
  | missing(what: Text)
  | magnetic
  | future
  | full(what: Text)
  | busy

pub table Field | expected: Str {
  label         | "name: use 1 to 32 letters, digits and hyphens"
  latitude      | "latitude: use degrees from -80 to 80, with south negative"
  longitude     | "longitude: use degrees from -180 to 180"
  bearing       | "bearing: use degrees from 0 to 360, followed by M if magnetic"
  accuracy      | "accuracy: use degrees from 0.1 to 30"
  id            | "id: use a sighting's number"
  radius        | "radius: use whole metres from 1 to 20000"
  hours         | "hours: a burn has to end after it starts"
  time          | "time: write it like 2027-01-07T14:05:00+11:00"
  minutes       | "minutes: use a whole number from 1 to 30"
}

pub Rejection is Shown {
  fn text(self) -> Text {
    match self {
      :unknown => "unknown command"
      :token => "token not accepted"
      :denied => "denied: log in as an officer, or as the lookout that this is about"
      :usage(form) => "usage {form}"
      :bad(field) => "bad {field.expected}"
      :missing(what) => "missing {what}"
      :magnetic => "magnetic bearing: the server has no --declination, so send a true one"
      :future => "future time: check your clock and time zone"
      :busy => "busy: try again later"
      :full(what) => "full list of {what}"
    }
  }
}
