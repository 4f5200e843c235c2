// When a halt's train may run. Times are in beats since the evening began.

// The times that can be chosen are this far apart.
const step = 4

pub const latest_first_train = 180
pub const usual_rest = 16
pub const longest_rest = 64

pub type FirstTrain = Int where 0 <= it <= latest_first_train and it % step == 0
pub type Layover = Int where usual_rest <= it <= longest_rest and it % step == 0

pub data Timetable {
  first_train: FirstTrain = 0,
  // How long the train rests while anyone who uses its halt is at the session.
  layover: Layover = usual_rest,
  waits_for_solos: Bool = false,
}

pub const usual = Timetable {}

pub const first_trains = List.filled_by(latest_first_train + 1, i => i).filter_map(FirstTrain.of)
pub const layovers = List.filled_by(longest_rest + 1, i => i).filter_map(Layover.of)

// A timetable is saved as three numbers, such as "60,16,0".
pub fn Timetable.code(self) -> Text {
  "{@first_train},{@layover},{if @waits_for_solos { 1 } else { 0 }}"
}

pub fn Timetable.from_code(code: Str) -> Timetable? {
  [first_train, layover, waits] = code.split(',').list() else return none
  if waits is not "0" | "1" { return none }
  Timetable {
    first_train: try FirstTrain.of(try first_train.to_int()),
    layover: try Layover.of(try layover.to_int()),
    waits_for_solos: waits == "1",
  }
}

pub proof fn reads_back(timetable: Timetable) {
  claim Timetable.from_code(timetable.code()) == timetable
}
