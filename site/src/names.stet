// Which puppet has been given which name, and the rule that no name stands for two things.
import json { Json }
import unicode
import ./cast { Figure, counterpart, counterparts_are_one_to_one }
import ./layer { Layer }
import ./spelling { Flaw, flaw_in, read_the_same }

// The page shows this where a puppet's name would be, when there's no puppet.
pub const bare_hands = "Bare hands"

pub table Puppet | figure: Figure | layer: Layer {
  fox            | :daughter      | :wood
  mouse          | :daughter      | :pantry
  bear           | :father        | :wood
  moth           | :father        | :pantry
}

pub Puppet is Json

pub fn Puppet.old_name(self) -> Str { counterpart(@figure, @layer) }

fn Puppet.plays(self, figure: Figure, layer: Layer) -> Bool {
  @figure == figure and @layer == layer
}

fn puppet_playing(figure: Figure, layer: Layer) -> Puppet? {
  claim every puppet: Puppet { (result == puppet) == puppet.plays(figure, layer) }

  Puppet.all.first_where(puppet => puppet.plays(figure, layer))
}

pub type Refusal = misspelled(Flaw) | taken | means_no_puppet

// This has the other puppets' old names too, so that they can always go back to them.
fn is_anothers_in_the_cast(name: Str, puppet: Puppet) -> Bool {
  Figure.all.any(figure => Layer.all.any(layer => {
    not puppet.plays(figure, layer) and read_the_same(name, counterpart(figure, layer))
  }))
}

pub type Names { pub readonly given: Map<Puppet, Text> = Map() }
  claim every _, name in @given { flaw_in(name) is none }
  claim every _, name in @given { not read_the_same(name, bare_hands) }
  // No two puppets have names that read the same.
  claim every puppet, name in @given {
    every other, others in @given { puppet == other or not read_the_same(name, others) }
  }
  // No puppet has a name that the cast has for someone else.
  claim every puppet, name in @given {
    Figure.all.all(figure => Layer.all.all(layer => {
      puppet.plays(figure, layer) or not read_the_same(name, counterpart(figure, layer))
    }))
  }

pub fn Names.new() -> Names { Names {} }

pub fn Names.given_to(self, puppet: Puppet) -> Text? { @given.get(puppet) }

// The name of the puppet that plays this figure in this layer, if there's one and it has a name.
pub fn Names.given_for(self, figure: Figure, layer: Layer) -> Text? {
  claim if layer == :room or figure is not :daughter | :father { result is none }
  claim every puppet: Puppet {
    not puppet.plays(figure, layer) or result == @given_to(puppet)
  }

  @given_to(try puppet_playing(figure, layer))
}

pub fn Names.has_named(self, figure: Figure, layer: Layer) -> Bool {
  @given_for(figure, layer) is not none
}

// What this figure is called in this layer, in the middle of a sentence.
pub fn Names.called(self, figure: Figure, layer: Layer) -> Text {
  @given_for(figure, layer) else counterpart(figure, layer)
}

// Why the puppet can't have what's been typed for it, if it can't.
pub fn Names.refusal(self, puppet: Puppet, typed: Str) -> Refusal? {
  name = unicode.trim(typed)
  if name.is_empty() { return none }
  if flaw_in(name) is some(flaw) { return :misspelled(flaw) }
  if read_the_same(name, bare_hands) { return :means_no_puppet }
  is_anothers = @given.any((other, others) => other != puppet and read_the_same(name, others))
  if is_anothers or is_anothers_in_the_cast(name, puppet) { :taken } else { none }
}

// Returns false if the name is refused. A blank one gives the puppet its old name back.
pub fn Names.rename(edit self, puppet: Puppet, typed: Str) -> Bool {
  spec wanted = unicode.trim(typed)
  claim result == ((old self).refusal(puppet, typed) is none)
  claim if not result { identical(self, old self) }
  claim if wanted.is_empty() {
    result and @called(puppet.figure, puppet.layer) == puppet.old_name()
  }

  claim if result and not wanted.is_empty() { @called(puppet.figure, puppet.layer) == wanted }
  claim every other: Puppet {
    other == puppet or @given_to(other) == (old self).given_to(other)
  }

  if @refusal(puppet, typed) is not none { return false }
  name = unicode.trim(typed)
  if name.is_empty() { _ = @given.swap_remove(puppet) } else { @given[puppet] = name }
  true
}

// Takes every typed name that's free, or is freed by another of them, and returns the rest. If two
// are waiting for the same name, the earlier puppet gets it.
pub fn Names.rename_all(edit self, typed: Map<Puppet, Text>) -> Map<Puppet, Text> {
  // What's left is just as it was typed, and has a refusal to show.
  claim every puppet, name in result {
    typed.get(puppet) == name and @refusal(puppet, name) is not none
  }

  // Every other typed name has been given, and nothing else has changed.
  claim every puppet: Puppet {
    if typed.get(puppet) is some(name) and not result.has(puppet) {
      (@given_to(puppet) else "") == unicode.trim(name)
    } else {
      @given_to(puppet) == (old self).given_to(puppet)
    }
  }

  var waiting = typed
  loop {
    puppet = Puppet.all.first_where(
      it => waiting.get(it) is some(name) and @refusal(it, name) is none
    ) else return waiting
    _ = @rename(puppet, waiting.swap_remove(puppet) else panic("it was just found"))
  }
}

// Whatever the puppets have been named, a name never stands for two things.
pub proof fn names_are_one_to_one(
  names: Names,
  a: Figure,
  a_layer: Layer,
  b: Figure,
  b_layer: Layer,
) {
  claim (names.called(a, a_layer) == names.called(b, b_layer)) == (a == b and a_layer == b_layer)

  counterparts_are_one_to_one(a, a_layer, b, b_layer)
}

// Nor does a name that was given read as anyone else's, old or new, or as having no puppet at all.
pub proof fn given_names_read_as_nothing_else(
  names: Names,
  puppet: Puppet,
  figure: Figure,
  layer: Layer,
) {
  claim if names.given_to(puppet) is some(name) { not read_the_same(name, bare_hands) }
  claim if names.given_to(puppet) is some(name) and not puppet.plays(figure, layer) {
    not read_the_same(name, names.called(figure, layer))
      and not read_the_same(name, counterpart(figure, layer))
  }
}
