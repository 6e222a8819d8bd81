import ../cast { Figure, counterpart }
import ../layer { Layer }
import ../line { Telling }
import ../talk { Talk }
import ./plays { best_play }

fn tellings(night: Night) -> List<Telling> {
  var all: List<Telling> = [night.script().greeting, night.script().admission]
  for remark in Remark.all {
    all.extend([night.beat(remark).says, night.beat(remark).answer])
  }

  all
}

// Nell and Dad are left out, since in the room they're mostly "I" and "you".
fn others_in(line: Line) -> List<Text> {
  Figure.all
    .filter(figure => figure is not :daughter | :father)
    .filter(figure => line.pieces.any(piece => piece.figure == figure))
    .map(figure => figure.name)
}

fn expect_only_marked_names(line: Line) {
  expect not line.text().is_blank()
  for piece in line.pieces {
    if piece.figure is some(figure) {
      expect piece.text.equals_no_case_ascii(counterpart(figure, line.layer))
      continue
    }

    for figure in Figure.all {
      for layer in Layer.all {
        expect not piece.text.lower_ascii().contains(counterpart(figure, layer).lower_ascii())
      }
    }
  }
}

test "a line is about the same people and events in every layer" {
  for night in Night.all {
    for telling in tellings(night) {
      real = others_in(telling.told_in(:room))
      expect others_in(telling.told_in(:wood)) == real
      expect others_in(telling.told_in(:pantry)) == real
    }
  }
}

test "no line spells out a name, or borrows one from another layer" {
  for night in Night.all {
    for telling in tellings(night) {
      for layer in Layer.all { expect_only_marked_names(telling.told_in(layer)) }
    }
  }
}

test "each of them speaks in the layer that the rules gave" (night: Night, moves: List<Move>) {
  var talk = Talk(night.script().terms)
  for move in moves { _ = talk.say(move) }
  for exchange in talk.exchanges {
    expect night.her_line(exchange.move).layer == exchange.move.voice
    expect night.his_line(exchange).layer == exchange.layer
    expect_only_marked_names(night.his_line(exchange))
  }
}

test "no two of an evening's remarks have the same title" {
  for night in Night.all {
    expect Set.of(Remark.all.map(remark => night.beat(remark).title)).size == Remark.all.size
  }
}

test "every evening can end with both admissions made" {
  for night in Night.all {
    moves = best_play(night).map(((remark, voice)) => Move { remark, voice })
    expect Talk.replayed(night.script().terms, moves).ending() == :both_admitted
  }
}
