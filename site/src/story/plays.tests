// Ways through the evenings, for the tests to share.
import ../layer { Layer }
import ../remark { Move, Remark }
import ../talk { Talk, Terms }
import ./night { Night }

// Nell's remarks in an evening, each with its voice.
pub type Play = List<(Remark, Layer)>

// Evenings in the order that they're played. The last is left open.
pub type Weekend = List<(Night, Play)>

pub fn moves_of(play: Play) -> List<Move> { play.map(((remark, voice)) => Move { remark, voice }) }

// She tries each of these in turn, and skips any that the rules refuse.
pub fn talk_after_trying(terms: Terms, moves: [Move]) -> Talk {
  var talk = Talk(terms)
  for move in moves { _ = talk.say(move) }
  talk
}

// The Mouse's question costs neither comfort nor nerve, so it can run down the clock.
pub const stall = Move { remark: :question, voice: :pantry }

pub fn stalling(count: Int) -> Play { List.filled(count, (stall.remark, stall.voice)) }

// A way through each evening in which both of them make their admission with bare hands.
pub table best_play(night: Night) -> Play {
  :friday   => [
    (:sorrow, :pantry), (:question, :pantry), (:confession, :room), (:question, :wood),
    (:care, :room), (:question, :room),
  ]
  :saturday => [
    (:joke, :pantry), (:complaint, :room), (:sorrow, :room), (:question, :pantry), (:memory, :room),
    (:question, :wood), (:praise, :pantry), (:confession, :room), (:question, :room),
  ]
  :sunday   => [
    (:memory, :room), (:joke, :pantry), (:complaint, :room), (:sorrow, :pantry),
    (:question, :pantry), (:praise, :wood), (:confession, :room), (:question, :wood),
    (:care, :pantry), (:question, :room),
  ]
}

// The Moth and the Bear have admitted it, and the man has yet to.
pub const friday_up_to_the_bear: Play = [
  (:sorrow, :room), (:question, :pantry), (:memory, :room), (:question, :wood),
]

// He admits it with bare hands, and she keeps her own to herself.
pub const friday_with_hers_unsaid: Play =
  friday_up_to_the_bear + [(:care, :room), (:question, :room)]

// He admits it with bare hands, and hers is made through the Fox.
pub const friday_with_hers_wasted: Play = [
  (:confession, :wood), (:complaint, :wood), (:question, :pantry), (:praise, :room),
  (:question, :wood), (:care, :room), (:question, :room),
]

// This is a remark shorter than any way without the green book.
pub const saturday_with_the_diary: Play = [
  (:complaint, :room), (:joke, :pantry), (:question, :room), (:book, :pantry), (:confession, :room),
  (:question, :wood), (:care, :room), (:question, :room),
]

pub const sunday_with_both: Play = [
  (:book, :wood), (:question, :pantry), (:praise, :room), (:confession, :room), (:question, :wood),
  (:envelope, :room), (:question, :room),
]

// In each of these he goes to bed, with nothing admitted.
pub const lost_friday: Play = [(:wound, :room)]

pub const lost_saturday: Play = [(:wound, :room), (:complaint, :room), (:question, :wood)]

pub const lost_sunday: Play = [(:complaint, :room)]

// All six admissions count.
pub const best_weekend: Weekend = [
  (:friday, best_play(:friday)),
  (:saturday, saturday_with_the_diary),
  (:sunday, sunday_with_both),
]

// Nell holds both keepsakes, and has used neither.
pub const best_friday_and_saturday: Weekend = [
  (:friday, best_play(:friday)),
  (:saturday, best_play(:saturday)),
]

// A weekend in which Friday goes like this, and the other two evenings are lost.
pub fn lost_after_friday(friday: Play) -> Weekend {
  [(:friday, friday), (:saturday, lost_saturday), (:sunday, lost_sunday)]
}

// Between them these have each ending, each goodbye, and both keepsakes.
pub const varied_weekends: List<Weekend> = [
  best_weekend,
  lost_after_friday(best_play(:friday)),
  [
    (:friday, friday_with_hers_wasted),
    (:saturday, best_play(:saturday)[..4] + [(:wound, :room)]),
    (:sunday, stalling(11)),
  ],
]
