// The puppets' names, as the page has them now.
import storage
import ./names { Names, Puppet }

// These are saved beside the moves, and not among them. So a new name can't cost a remark, and
// doesn't make another tab drop what it was in the middle of.
live saved = storage.slot("smaller-puppet-names", Names().to_save())

pub live current = @saved.value.allowed()

// Saves each typed name that's free, and returns those that were refused.
pub fn give(typed: Map<Puppet, Text>) -> Map<Puppet, Text> {
  if typed.is_empty() { return typed }
  @saved.change(it => {
    var names = it.allowed()
    refused = names.rename_all(typed)
    it = names.to_save()
    refused
  })
}
