// A field for each puppet's name.
import ./names { Puppet, Refusal, bare_hands }
import ./naming
import ./spelling { max_name_length }

table reason(refusal: Refusal) -> Text {
  :misspelled(:stray_character) => "A name has only letters, with spaces, hyphens or apostrophes between them."
  :misspelled(:loose_end)       => "A name begins and ends with a letter."
  :misspelled(:too_long)        => "A name has at most {max_name_length} characters."
  :taken                        => "That name belongs to someone or something else in Who's who."
  :means_no_puppet              => "“{bare_hands}” means speaking without a puppet."
}

pub view NameFields() {
  <div class="names" role="group" aria-label="The puppets' names">
    for puppet in Puppet.all { <NameField puppet={puppet}/> }
  </div>
}

view NameField(puppet: Puppet) {
  // This follows the typing, so that the reason is seen even if the next press closes Who's who.
  live refusal = naming.current.refusal(puppet, naming.typed_for(puppet))

  <div data-layer={puppet.layer.name}>
    <label>
      "Name the {puppet.name}"
      <input
        value={naming.typed_for(puppet)}
        placeholder={puppet.old_name()}
        autocomplete="off"
        spellcheck="false"
        aria-invalid={@refusal is not none}
        aria-describedby="refusal-{puppet.name}"
        on.input={naming.draft(puppet, value)}
        on.change={naming.take_drafts()}
        on.blur={naming.take_drafts()}
      />
    </label>
    <p class="refusal" id="refusal-{puppet.name}" role="status">
      if @refusal is some(why) {
        "{reason(why)} This puppet is still {naming.current.called(puppet.figure, puppet.layer)}."
      }
    </p>
  </div>
}
