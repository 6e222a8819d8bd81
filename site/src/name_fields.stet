// A field for each puppet's name.
import ./names { Puppet, Refusal, bare_hands }
import ./naming
import ./wording

pub view NameFields() {
  <div class="names" role="group" aria-label="The puppets' names">
    for puppet in Puppet.all { <NameField puppet={puppet}/> }
  </div>
}

view NameField(puppet: Puppet) {
  // This follows the typing, so that the reason is seen even if the next press closes Who's who.
  live refusal = naming.current.refusal(puppet, naming.typed_for(puppet))

  <div data-layer={puppet.layer.name}>
    <label>
      "Name the {puppet.name}"
      <input
        value={naming.typed_for(puppet)}
        placeholder={puppet.old_name()}
        autocomplete="off"
        spellcheck="false"
        aria-invalid={@refusal is not none}
        aria-describedby="refusal-{puppet.name}"
        on.input={naming.draft(puppet, value)}
        on.change={naming.take_drafts()}
        on.blur={naming.take_drafts()}
      />
    </label>
    <p class="refusal" id="refusal-{puppet.name}" role="status">
      if @refusal is some(why) { {wording.name_refused(why, puppet, naming.current)} }
    </p>
  </div>
}
