import ../layer { Layer }
import ../remark { Remark }
import ./night { Night }

// A way through each evening in which both of them make their admission with bare hands.
pub table best_play(night: Night) -> List<(Remark, Layer)> {
  :friday   => [
    (:sorrow, :pantry), (:question, :pantry), (:confession, :room), (:question, :wood),
    (:care, :room), (:question, :room),
  ]
  :saturday => [
    (:joke, :pantry), (:complaint, :room), (:sorrow, :room), (:question, :pantry), (:memory, :room),
    (:question, :wood), (:praise, :pantry), (:confession, :room), (:question, :room),
  ]
  :sunday   => [
    (:memory, :room), (:joke, :pantry), (:complaint, :room), (:sorrow, :pantry),
    (:question, :pantry), (:praise, :wood), (:confession, :room), (:question, :wood),
    (:care, :pantry), (:question, :room),
  ]
}
