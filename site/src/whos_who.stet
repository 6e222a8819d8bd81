// Who stands for whom, with a field for each puppet's name.
import fields
import extra/data_table
import ./cast { Figure }
import ./names { Names, Puppet }
import ./programme { Programme }
import ./saved_names
import ./wording { heading }

pub view WhosWho(on.close) {
  // A name isn't taken key by key, or refusing "R2D2" would leave the puppet called "R". One that's
  // refused stays here, to be corrected or taken once it's free, until Who's who is closed.
  var drafts = Map<Puppet, Text>()

  // The names are taken on Enter, on leaving a field and on closing. A field's own events can't
  // tell all three: it hears no change on Enter unless it was edited, though its name may have
  // become free, and if it's closed while it has the focus, it never hears that it was left.
  fn take_drafts() { @drafts = saved_names.give(@drafts) }

  <Programme
    title="Who's who"
    class="whos-who"
    on.keydown={if event.key == "Enter" { take_drafts() }}
    on.close={
      take_drafts()
      on.close()
    }
  >
    <p>"Everyone and everything has one counterpart in each layer of the fable, all weekend."</p>
    <div class="names" role="group" aria-label="The puppets' names">
      for puppet in Puppet.all {
        <NameField
          puppet={puppet}
          typed={@drafts.get(puppet) else saved_names.current.given_to(puppet) else ""}
          on.draft={@drafts[puppet] = value}
          on.finish={take_drafts()}
        />
      }
    </div>
    <p class="note">
      "Press Enter to use a name. An empty field gives the puppet its old one back."
    </p>
    <Counterparts/>
  </Programme>
}

view NameField(puppet: Puppet, typed: Str, on.draft: Text, on.finish) {
  // This follows the typing, so that the reason is seen even if the next press closes Who's who.
  live refusal = saved_names.current.refusal(puppet, typed)

  <div data-layer={puppet.layer.name}>
    <label>
      "Name the {puppet.name}"
      <input
        value={typed}
        placeholder={puppet.old_name()}
        autocomplete="off"
        spellcheck="false"
        aria-invalid={@refusal is not none}
        aria-describedby="refusal-{puppet.name}"
        on.input={on.draft(value)}
        on.change={on.finish()}
        on.blur={on.finish()}
      />
    </label>
    <p class="refusal" id="refusal-{puppet.name}" role="status">
      if @refusal is some(why) { {wording.name_refused(why, puppet, saved_names.current)} }
    </p>
  </div>
}

data Part { room: Text, wood: Text, pantry: Text }
Part is fields.Fields

fn parts(names: Names) -> List<Part> {
  Figure.all.map(figure => Part {
    room: heading(figure, :room, names),
    wood: heading(figure, :wood, names),
    pantry: heading(figure, :pantry, names),
  })
}

view Counterparts() {
  live columns = [
    data_table.column("room", "In the room", sortable: false, cell_class: "wrap"),
    data_table.column("wood", "In the wood", sortable: false, cell_class: "wrap"),
    data_table.column("pantry", "In the pantry", sortable: false, cell_class: "wrap"),
  ]
  live table =
    data_table.table(parts(saved_names.current), part => part.room, @columns, is_paged: false)

  <data_table.Table table={@table} label="Counterparts" cards={false}/>
}
