// The puppets' names, and what's being typed for them.
import storage
import ./names { Names, Puppet }

// These are saved beside the moves, and not among them. So a new name can't cost a remark, and
// doesn't make another tab drop what it was in the middle of.
live saved = storage.slot("smaller-puppet-names", Names().to_save())

pub live current = @saved.value.allowed()

// A name isn't taken key by key, or refusing "R2D2" would leave the puppet called "R".
var drafts = Map<Puppet, Text>()

pub fn typed_for(puppet: Puppet) -> Text {
  @drafts.get(puppet) else @current.given_to(puppet) else ""
}

pub fn draft(puppet: Puppet, typed: Str) { @drafts[puppet] = typed }

// A name that's refused stays in its field, to be corrected, or taken once it's free.
pub fn take_drafts() {
  typed = @drafts
  if typed.is_empty() { return }
  @drafts = @saved.change(it => {
    var names = it.allowed()
    refused = names.rename_all(typed)
    it = names.to_save()
    refused
  })
}

// A field that's closed while it has the focus never hears that it was left.
pub fn finish() {
  take_drafts()
  @drafts = Map()
}
