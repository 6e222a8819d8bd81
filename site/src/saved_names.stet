// How the browser keeps the puppets' names, and what they are now.
import json { Json }
import storage
import ./names { Names, Puppet }

// What a save holds. It may be from before a rule was made, or have been written by hand.
type SavedNames { given: Map<Puppet, Text> = Map() }

SavedNames is Json

fn to_save(names: Names) -> SavedNames { SavedNames { given: names.given } }

// Each saved name is taken as if it had been typed, so one that's refused costs only itself.
fn SavedNames.allowed(self) -> Names {
  var names = Names()
  for puppet in Puppet.all {
    if @given.get(puppet) is some(name) { _ = names.rename(puppet, name) }
  }

  names
}

// These are saved beside the moves, and not among them. So a new name can't cost a remark, and
// doesn't make another tab drop what it was in the middle of.
live saved = storage.slot("smaller-puppet-names", to_save(Names()))

pub live current = @saved.value.allowed()

// Saves each typed name that's free, and returns those that were refused.
pub fn give(typed: Map<Puppet, Text>) -> Map<Puppet, Text> {
  if typed.is_empty() { return typed }
  @saved.change(it => {
    var names = it.allowed()
    refused = names.rename_all(typed)
    it = to_save(names)
    refused
  })
}
