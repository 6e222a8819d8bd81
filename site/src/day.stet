// What can be open: one of the evenings, or the morning after them.
import ./story/night { Night }

pub type Day = evening(Night) | monday

pub const weekend: List<Day> = Night.all.map(night => Day.evening(night)) + [Day.monday]

pub fn Day.weekday(self) -> Str {
  match self {
    :evening(night) => night.weekday
    :monday => "Monday"
  }
}
