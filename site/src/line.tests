test "the same marks give each layer's own names" {
  source = "Ask [father] about [death]."
  expect read_line(source, :room).text() == "Ask Dad about the last night."
  expect read_line(source, :wood).text() == "Ask the Bear about the first frost."
  expect read_line(source, :pantry).text() == "Ask the Moth about the cold draught."
}

test "a name that begins a sentence has a capital letter" {
  line = read_line("[mother] left. [father] stayed, and [daughter]? [daughter] ran.", :wood)
  expect line.text() == "The Heron left. The Bear stayed, and the Fox? The Fox ran."
}

test "a name remembers who it stands for" {
  expect read_line("Poor [mother]", :pantry).pieces
    == [Piece { text: "Poor " }, Piece { text: "the Candle", figure: :mother }]
}

test "a telling is told in the layer that's asked for" (layer: Layer) {
  telling = Telling { room: "room", wood: "wood", pantry: "pantry" }
  expect telling.told_in(layer).text() == layer.name
}
