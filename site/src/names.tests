import ./wording { voice_name }

test "spaces at either end are dropped before a name is measured" {
  var names = Names()
  expect names.rename(:bear, "  Bartholomews\u{a0}") and names.given_to(:bear) == "Bartholomews"
  expect names.rename(:bear, "   ") and names.given_to(:bear) is none
}

test "each puppet's name goes to its own figure, in its own layer" {
  var names = Names()
  for puppet in Puppet.all { expect names.rename(puppet, "my {puppet.name}") }
  expect Layer.all.map(layer => names.called(:daughter, layer)) == ["Nell", "my fox", "my mouse"]
  expect Layer.all.map(layer => names.called(:father, layer)) == ["Dad", "my bear", "my moth"]
  expect names.called(:mother, :wood) == "the Heron"
}

test "a name that stands for someone else is refused, in any capitals" {
  var names = Names()
  expect names.rename(:bear, "Zoé")
  typed =
    each("Zoé", "ZOE\u{301}", " zoé ", "Nell", "dad", "The Heron", "Heron", "the key", "the Bear")
  expect names.refusal(:fox, typed) == :taken
}

test "nothing else that the page names can be a puppet's name, however it's written" {
  for puppet in Puppet.all {
    for figure in Figure.all {
      for layer in Layer.all {
        // Between them, Nell's three voices have "Bare hands" too.
        for name in [counterpart(figure, layer), voice_name(figure, layer, Names())[..]] {
          bare = name.lower_ascii().replace("the ", "")
          for typed in [name, bare, bare.replace(" ", ""), bare.replace(" ", "-"), "THE  {bare}"] {
            is_its_own = figure == puppet.figure and layer == puppet.layer
            expect (Names().refusal(puppet, typed) is none) == is_its_own
          }
        }
      }
    }
  }
}

test "a puppet can have its own name again, and another can once it's given up" {
  var names = Names()
  expect names.rename(:fox, "THE FOX") and names.rename(:bear, "Bruno")
  expect names.rename(:bear, "bruno") and names.rename(:bear, "") and names.rename(:fox, "Bruno")
}

fn fields(typed: [(Puppet, Str)]) -> Map<Puppet, Text> { Map.of(typed, it => (it.0, Text(it.1))) }

test "names that are waiting for each other are all taken, whichever was typed first" {
  var names = Names()
  expect names.rename(:mouse, "Ann") and names.rename(:bear, "Bo") and names.rename(:moth, "Cy")
  typed: List<(Puppet, Str)> = [(:fox, "Ann"), (:mouse, "Bo"), (:bear, "Cy"), (:moth, "Di")]
  expect names.rename_all(fields(each(typed, typed.reversed()))).is_empty()
  expect Puppet.all.map(puppet => names.given_to(puppet) else "") == ["Ann", "Bo", "Cy", "Di"]
}

test "a name that two are waiting for goes to the earlier, and two puppets can't swap theirs" {
  var names = Names()
  expect names.rename(:bear, "Bo")
  expect names.rename_all(fields([(:moth, "Bo"), (:bear, "Cy"), (:mouse, "Bo")])).keys() == [:moth]
  expect names.given_to(:mouse) == "Bo"
  expect names.rename_all(fields([(:mouse, "Cy"), (:bear, "Bo")])).size == 2
  expect names.given_to(:mouse) == "Bo" and names.given_to(:bear) == "Cy"
}
