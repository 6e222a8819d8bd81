import ./story/plays { stall }

fn at(comfort: Comfort, sunk_in: Weight = 0, admitted_in: Layer? = none) -> Standing {
  needs = Needs { pantry: 2, wood: 4, room: 6 }
  keepsakes = Keepsakes.of([:diary, :letter])
  Standing { comfort, nerve: 5, turns_left: 9, needs, keepsakes, sunk_in, admitted_in }
}

fn say(standing: Standing, remark: Remark, voice: Layer) -> Exchange {
  standing.respond(Move { remark, voice }) else panic("she couldn't say it")
}

// His comfort, her nerve and what has sunk in.
fn figures(exchange: Exchange) -> (Int, Int, Int) {
  (exchange.after.comfort, exchange.after.nerve, exchange.after.sunk_in)
}

test "each puppet takes one off the sting, the weight and the cost of a hard thing" {
  expect figures(say(at(5), :wound, :room)) == (1, 2, 5)
  expect figures(say(at(5), :wound, :wood)) == (2, 3, 4)
  expect figures(say(at(5), :wound, :pantry)) == (3, 4, 3)
}

test "a warm word is muffled too, but never dismissed" {
  expect figures(say(at(5), :memory, :room)) == (9, 3, 0)
  expect figures(say(at(5), :memory, :pantry)) == (7, 5, 0)
  expect say(at(5), :memory, :pantry).reply == :heard
}

test "a joke from the Mouse gives her nerve back" {
  expect figures(say(at(5), :joke, :pantry)) == (5, 7, 0)
}

test "he answers by the comfort that the remark leaves him with" {
  expect say(at(7), :sorrow, :wood).layer == :wood
  expect say(at(3), :praise, :pantry).layer == :wood
}

test "a hard thing from deeper than he answers still stings, but doesn't sink in" {
  exchange = say(at(6), :complaint, :pantry)
  expect exchange.reply == :dismissed and figures(exchange) == (5, 6, 0)
}

test "her own admission can be waved off too, and then doesn't sink in" {
  exchange = say(at(8), :confession, :wood)
  expect exchange.reply == :dismissed and figures(exchange) == (9, 2, 0)
  expect figures(say(at(8), :confession, :room)) == (10, 1, 2)
  expect figures(say(at(4), :confession, :wood)) == (5, 2, 1)
}

test "the deeper voice is waved off too, when the two leave him in different layers" {
  (fox, mouse) = (say(at(6), :confession, :wood), say(at(6), :confession, :pantry))
  expect (fox.layer, mouse.layer) == (:room, :wood)
  expect (fox.reply, mouse.reply) == (:dismissed, :dismissed)
}

test "he admits it only when enough has sunk in, and that gives her nerve" {
  expect say(at(3, sunk_in: 1), :question, :pantry).reply == :denied
  exchange = say(at(3, sunk_in: 2), :question, :pantry)
  expect exchange.after.admitted_in == :pantry and figures(exchange) == (3, 7, 2)
  expect say(at(6, sunk_in: 3, admitted_in: :pantry), :question, :wood).reply == :denied
  expect say(at(9, sunk_in: 5, admitted_in: :wood), :question, :room).reply == :denied
}

test "the admission can't skip a layer, and isn't lost when he retreats" {
  expect say(at(10, sunk_in: 6, admitted_in: :pantry), :question, :room).reply == :evaded
  retreat = say(at(4, sunk_in: 6, admitted_in: :wood), :question, :room)
  expect retreat.reply == :repeated and retreat.after.admitted_in == :wood
}

test "he walks out when his comfort is gone, even if he was ready to admit it" {
  exchange = say(at(2, sunk_in: 6), :question, :room)
  expect exchange.reply == :walked_out and exchange.after.is_over()
}

test "only the question can be said twice, and nothing without the nerve for it" {
  after = say(say(at(9), :question, :room).after, :memory, :room).after
  expect after.obstacle_to(Move { remark: :memory, voice: :pantry }) == :already_said
  expect after.obstacle_to(Move { remark: :question, voice: :room }) == :too_little_nerve
  expect after.obstacle_to(Move { remark: :question, voice: :wood }) is none
}

test "the meters stop at their ends" {
  brave = Standing { ..at(9, sunk_in: 5), nerve: 9 }
  expect figures(say(brave, :care, :room)) == (10, 6, 5)
  expect figures(say(brave, :joke, :pantry)) == (9, 10, 5)
  expect figures(say(brave, :wound, :room)) == (5, 6, 6)
}

// Each evening's difficulty rests on these, so none of them should change by accident.
test "each remark has its own effect on his comfort, her nerve and what has sunk in" {
  expect Remark.all.map(remark => (remark, figures(say(at(5), remark, :room)))) == [
    (:joke, (7, 5, 0)),
    (:praise, (8, 4, 0)),
    (:memory, (9, 3, 0)),
    (:care, (10, 2, 0)),
    (:complaint, (2, 4, 3)),
    (:sorrow, (3, 3, 3)),
    (:wound, (1, 2, 5)),
    (:confession, (7, 1, 2)),
    (:question, (3, 3, 0)),
    (:book, (4, 5, 3)),
    (:envelope, (8, 3, 2)),
  ]
}

test "nothing more can be said once he has left, admitted it, or the time is up" {
  for over in [at(0), at(8, sunk_in: 6, admitted_in: :room), Standing { ..at(5), turns_left: 0 }] {
    expect over.obstacle_to(stall) == :evening_over and over.respond(stall) is none
  }
}

test "a keepsake is muffled, and waved off from deeper than he answers, even the kind one" {
  expect figures(say(at(5), :book, :wood)) == (5, 6, 2)
  expect figures(say(at(2), :envelope, :pantry)) == (3, 5, 0)
  (book, envelope) = (say(at(5), :book, :pantry), say(at(5), :envelope, :wood))
  expect book.reply == :dismissed and figures(book) == (5, 7, 0)
  expect envelope.reply == :dismissed and figures(envelope) == (7, 4, 0)
}

test "a keepsake can be said once, if she holds it and the evening has a place for it" {
  (book, envelope) =
    (Move { remark: :book, voice: :room }, Move { remark: :envelope, voice: :room })
  now = at(5).holding(Keepsakes.of([:diary]))
  expect now.obstacle_to(book) is none and now.obstacle_to(envelope) == :no_keepsake
  expect now.holding(Keepsakes.of([:letter])).obstacle_to(envelope) == :no_keepsake
  expect say(now, :book, :pantry).after.obstacle_to(book) == :already_said
}
