import ../layer { Layer }
import ../remark { Remark }
import ./night { Night }

// A way through each evening in which both of them make their admission with bare hands.
pub table best_play(night: Night) -> List<(Remark, Layer)> {
  :friday   => [
    (:sorrow, :pantry), (:question, :pantry), (:confession, :room), (:question, :wood),
    (:care, :room), (:question, :room),
  ]
  :saturday => [
    (:joke, :pantry), (:complaint, :room), (:sorrow, :room), (:question, :pantry), (:memory, :room),
    (:question, :wood), (:praise, :pantry), (:confession, :room), (:question, :room),
  ]
  :sunday   => [
    (:memory, :room), (:joke, :pantry), (:complaint, :room), (:sorrow, :pantry),
    (:question, :pantry), (:praise, :wood), (:confession, :room), (:question, :wood),
    (:care, :pantry), (:question, :room),
  ]
}

// Only his admission counts. Hers is made through the Fox.
pub const plain_friday: List<(Remark, Layer)> = [
  (:confession, :wood), (:complaint, :wood), (:question, :pantry), (:praise, :room),
  (:question, :wood), (:care, :room), (:question, :room),
]

// This is a remark shorter than any way without the green book.
pub const saturday_with_the_diary: List<(Remark, Layer)> = [
  (:complaint, :room), (:joke, :pantry), (:question, :room), (:book, :pantry), (:confession, :room),
  (:question, :wood), (:care, :room), (:question, :room),
]

pub const sunday_with_both: List<(Remark, Layer)> = [
  (:book, :wood), (:question, :pantry), (:praise, :room), (:confession, :room), (:question, :wood),
  (:envelope, :room), (:question, :room),
]

// He goes to bed, with nothing admitted.
pub const lost_saturday: List<(Remark, Layer)> = [
  (:wound, :room), (:complaint, :room), (:question, :wood),
]

pub const lost_sunday: List<(Remark, Layer)> = [(:complaint, :room)]
