import ../cast { Figure, counterpart }
import ../layer { Layer }
import ../line { Telling }
import ../names { Names, Puppet }
import ../standing { Reply, Standing, Turns }
import ../talk { Talk }
import ../wording { narrate }
import ./monday
import ./plays { best_play, moves_of, talk_after_trying }

fn tellings(night: Night) -> List<Telling> {
  var all: List<Telling> = [night.script().greeting, night.script().admission]
  for remark in night.remarks() {
    all.extend([night.beat(remark).says, night.beat(remark).answer])
  }

  all
}

// Nell and Dad have tests of their own, since in the room they're mostly "I" and "you".
fn others_in(line: Line) -> List<Text> {
  Figure.all
    .filter(figure => figure is not :daughter | :father)
    .filter(figure => line.pieces.any(piece => piece.figure == figure))
    .map(figure => figure.name)
}

// A character's name gives itself away without its "the" too, as in "old Bear".
fn names_a_character(text: Str) -> Bool {
  text.words().list().any(word => {
    ["Fox", "Mouse", "Bear", "Moth", "Heron", "Candle"].any(name => {
      word.strip_prefix(name) is some(rest) and (rest.is_empty() or rest[0] is not 'a'..='z')
    })
  })
}

expect names_a_character("the old Bear's den") and not names_a_character("Moths have no ears")

fn expect_only_marked_names(line: Line) {
  expect not line.text().is_blank()
  for piece in line.pieces {
    if piece.figure is some(figure) {
      expect piece.text.equals_no_case_ascii(counterpart(figure, line.layer))
      continue
    }

    expect not names_a_character(piece.text)
    for figure in Figure.all {
      for layer in Layer.all {
        expect not piece.text.lower_ascii().contains(counterpart(figure, layer).lower_ascii())
      }
    }
  }
}

test "a line is about the same people and events in every layer" {
  for night in Night.all {
    for telling in tellings(night) {
      real = others_in(telling.told_in(:room))
      expect others_in(telling.told_in(:wood)) == real
      expect others_in(telling.told_in(:pantry)) == real
    }
  }
}

fn nell_and_dad_in(line: Line) -> Text {
  line.pieces
    .filter_map(piece => if piece.figure is :daughter | :father { piece.figure } else { none })
    .map(figure => figure.room)
    .join(", ")
}

// Whom each of her lines means, each time that it names one of the two: in the room, in the wood
// and in the pantry. No rule gives this, so fill in a row from the sense of the line, and not its
// marks.
table meant_by(night: Night, remark: Remark) -> (Str, Str, Str) {
  :friday   | :joke       => ("", "Dad", "Dad")
  :friday   | :praise     => ("", "Nell, Dad", "Dad")
  :friday   | :memory     => ("", "Dad", "Dad")
  :friday   | :care       => ("", "Nell, Dad", "Nell")
  :friday   | :complaint  => ("", "Nell, Dad", "Nell")
  :friday   | :sorrow     => ("", "Nell", "Nell")
  :friday   | :wound      => ("", "Dad, Nell", "Dad, Nell")
  :friday   | :confession => ("", "Nell", "Nell, Dad")
  :friday   | :question   => ("Dad", "Nell, Dad", "")
  :saturday | :joke       => ("", "Nell", "Dad")
  :saturday | :praise     => ("", "Dad, Nell", "Dad, Nell")
  :saturday | :memory     => ("", "Dad", "")
  :saturday | :care       => ("", "Dad", "Nell, Dad")
  :saturday | :complaint  => ("", "Nell, Dad", "Nell, Dad")
  :saturday | :sorrow     => ("", "Nell", "Nell")
  :saturday | :wound      => ("", "Dad, Nell", "Dad, Nell")
  :saturday | :confession => ("", "Nell", "Nell")
  :saturday | :question   => ("Dad", "Nell, Dad", "")
  :saturday | :book       => ("", "Nell, Dad", "Dad, Nell")
  :sunday   | :joke       => ("", "", "")
  :sunday   | :praise     => ("", "Dad", "Dad")
  :sunday   | :memory     => ("", "Nell", "")
  :sunday   | :care       => ("", "Nell", "Nell")
  :sunday   | :complaint  => ("", "Nell", "Nell")
  :sunday   | :sorrow     => ("", "Nell", "Nell")
  :sunday   | :wound      => ("", "Dad, Nell", "Nell")
  :sunday   | :confession => ("", "Nell", "Nell")
  :sunday   | :question   => ("", "Nell, Dad", "")
  :sunday   | :book       => ("", "Nell, Dad", "Nell, Dad")
  :sunday   | :envelope   => ("", "Nell, Dad", "Nell")
  _         | _           => panic("that evening has no such remark")
}

test "none of her lines mistakes Nell and Dad for each other, in any telling" {
  night = each(Night.all)
  remark = each(night.remarks())
  (room, wood, pantry) = meant_by(night, remark)
  says = night.beat(remark).says
  expect nell_and_dad_in(says.told_in(:room)) == room
  expect nell_and_dad_in(says.told_in(:wood)) == wood
  expect nell_and_dad_in(says.told_in(:pantry)) == pantry
}

// In the room he's "I", and may call her Nell. In a fable he has a name, and she's only "she".
fn expect_his_way_of_naming(line: Line) {
  expect not nell_and_dad_in(line).contains(if line.layer == :room { "Dad" } else { "Nell" })
}

test "none of his lines mistakes Nell and Dad for each other, in any telling" {
  night = each(Night.all)
  his: List<Telling> = [night.script().greeting, night.script().admission]
  for telling in his + night.remarks().map(remark => night.beat(remark).answer) {
    for layer in Layer.all { expect_his_way_of_naming(telling.told_in(layer)) }
  }
}

test "no line spells out a name, or borrows one from another layer" {
  for night in Night.all {
    for telling in tellings(night) {
      for layer in Layer.all { expect_only_marked_names(telling.told_in(layer)) }
    }
  }
}

test "the play has its own name in each layer, wherever he speaks of it" {
  for telling in [friday.evening.admission, friday.beat(:wound).answer] {
    expect telling.told_in(:room).text().contains("the play")
    expect telling.told_in(:wood).text().contains("the lonely jig")
    expect telling.told_in(:pantry).text().contains("the prize pudding")
  }
}

test "each keepsake has words on every evening after its own, and they name it in each layer" {
  expect Night.all.map(night => night.remarks()[9..].map(remark => night.beat(remark).title))
    == [[], ["The green book"], ["The green book", "The envelope"]]
  for (night, remark, names) in [
    (Night.saturday, Remark.book, ["the diary", "the secret song", "the hidden crumb"]),
    (Night.sunday, Remark.book, ["the diary", "the secret song", "the hidden crumb"]),
    (Night.sunday, Remark.envelope, ["the letter", "the map", "the key"]),
  ] {
    for telling in [night.beat(remark).says, night.beat(remark).answer] {
      for i, layer in Layer.all { expect telling.told_in(layer).text().contains(names[i]) }
    }
  }
}

test "each of them speaks in the layer that the rules gave" (night: Night, moves: List<Move>) {
  talk = talk_after_trying(night.script().terms, moves)
  for exchange in talk.exchanges {
    expect night.her_line(exchange.move).layer == exchange.move.voice
    expect night.his_line(exchange).layer == exchange.layer
    expect_only_marked_names(night.his_line(exchange))
  }
}

fn answer(night: Night, remark: Remark, reply: Reply, layer: Layer, turns_left: Turns = 1) -> Line {
  after = Standing { ..Talk(night.script().terms).now, turns_left }
  night.his_line(Exchange { move: Move { remark, voice: :pantry }, layer, reply, after })
}

test "each evening is spoken from its own script" {
  for (night, script, beats) in [
    (Night.friday, friday.evening, Night.friday.remarks().map(friday.beat)),
    (Night.saturday, saturday.evening, Night.saturday.remarks().map(saturday.beat)),
    (Night.sunday, sunday.evening, Night.sunday.remarks().map(sunday.beat)),
  ] {
    expect night.script() == script and night.remarks().map(remark => night.beat(remark)) == beats
    for layer in Layer.all {
      expect answer(night, :question, :admitted, layer) == script.admission.told_in(layer)
      for i, remark in night.remarks() {
        reply = if remark == :question { Reply.denied } else { :heard }
        expect night.her_line(Move { remark, voice: layer }) == beats[i].says.told_in(layer)
        expect answer(night, remark, reply, layer) == beats[i].answer.told_in(layer)
      }
    }
  }
}

// These are all the layers in which the rules can give each of these replies.
test "each stock reply has the words of the layer that he gives it in" {
  stock_replies: List<(Reply, Layer, Str)> = [
    (:evaded, :room, "Just like that, with my own face?"),
    (:evaded, :wood, "The Bear is far too large"),
    (:repeated, :wood, "The Bear has said it once, with fur on."),
    (:repeated, :pantry, "The Moth has told that story already."),
    (:walked_out, :pantry, "And then the Moth flew into a crack"),
  ]

  for (reply, layer, opening) in stock_replies {
    line = answer(:friday, :question, reply, layer)
    expect line.layer == layer and line.text().starts_with(opening)
    expect_his_way_of_naming(line)
    expect_only_marked_names(line)
  }
}

test "whichever words he waves it off with, only the Bear speaks of himself by name" {
  for turns_left in 0..=12 {
    for layer in [Layer.room, :wood] {
      line = answer(:friday, :wound, :dismissed, layer, turns_left)
      expect line.pieces.any(piece => piece.figure == :father) == (layer == :wood)
      expect_his_way_of_naming(line)
      expect_only_marked_names(line)
    }
  }
}

test "his goodbye keeps to the same names as the evenings" {
  for layer in Layer.all {
    line = monday.goodbye.told_in(layer)
    expect others_in(line) == ["move"]
    expect_his_way_of_naming(line)
    expect_only_marked_names(line)
  }
}

// The page shows these as they're written.
test "no title, prologue or last passage has a mark in it, or speaks of a puppet" {
  var texts = Layer.all.map(layer => monday.parting(layer).title) + [monday.last_passage]
  for night in Night.all {
    texts.extend([night.script().title, night.script().prologue])
    texts.extend(night.remarks().map(remark => night.beat(remark).title))
  }

  for text in texts {
    expect not text.is_blank() and not text.has('[') and not names_a_character(text)
  }
}

test "the rest of the narration marks each puppet that it speaks of, and no mark is left showing" {
  var names = Names()
  for i, puppet in Puppet.all { expect names.rename(puppet, "x".repeat(i + 1)) }
  endings = Night.all.flat_map(night => [night.script().epilogue, night.script().coda])
  partings =
    Layer.all.flat_map(layer => [monday.parting(layer).before, monday.parting(layer).after])
  for text in endings + partings {
    expect not text.is_blank() and not narrate(text, Names()).has('[')
    expect not names_a_character(narrate(text, names))
  }
}

test "no two of an evening's remarks have the same title" {
  for night in Night.all {
    expect Set.of(night.remarks().map(remark => night.beat(remark).title)).size
      == night.remarks().size
  }
}

test "every evening can end with both admissions made, and no keepsake" {
  for night in Night.all {
    moves = moves_of(best_play(night))
    expect moves.all(move => move.remark is not :book | :envelope)
    expect Talk.replayed(night.script().terms, moves).ending() == :both_admitted
  }
}
