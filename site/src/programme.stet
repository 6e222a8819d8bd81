// The two dialogs in the header: how to play, and who stands for whom.
import fields
import extra/data_table
import widgets/dialog
import widgets/shortcuts
import ./cast { Figure }
import ./keys
import ./layer { Layer }
import ./name_fields { NameFields }
import ./names { Names }
import ./naming
import ./standing { heartening }
import ./wording { heading, narrate }
import ./words { Narration }

pub type Leaflet = how_to_play | whos_who

pub view Programme(leaflet: Leaflet, on.close) {
  fn close() {
    naming.finish()
    on.close()
  }

  // A field hears no change on Enter unless it was edited, but its name may have become free.
  <dialog.Dialog
    class="programme"
    aria-labelledby="leaflet"
    on.close={close()}
    on.keydown={if event.key == "Enter" { naming.take_drafts() }}
  >
    match leaflet {
      :how_to_play => <HowToPlay/>
      :whos_who => <WhosWho/>
    }
    <footer>
      // The press mustn't take the focus from a field, or a refusal could go and move the button.
      <button class="primary" on.mousedown={event.prevent_default()} on.click={close()}>
        "Back to the table"
      </button>
    </footer>
  </dialog.Dialog>
}

view HowToPlay() {
  live commands = keys.commands.map(command => shortcuts.Command {
    ..command,
    label: narrate(command.label, naming.current),
  })

  <h2 id="leaflet" tabindex="-1" autofocus>"How to play"</h2>
  <p>
    "You are Nell. Each evening your father has one thing to admit, and it only counts if he says "
    "it with bare hands, before midnight."
  </p>
  <dl class="rules">
    <dt>"Choose a voice"</dt>
    <dd>
      "Each puppet in the way takes one off all that a remark does, and one off the nerve that it "
      "costs. Only the question can be said more than once."
    </dd>
    <dt>"Watch his comfort"</dt>
    <dd>
      "He answers with bare hands from {Layer.room.least_comfort} up, "
      <Narration source="through [the Bear] from {Layer.wood.least_comfort}, "/>
      <Narration source="and through [the Bear]'s [Moth] below that. At 0 he goes to bed."/>
    </dd>
    <dt>"Let it sink in"</dt>
    <dd>
      "Hard things have to sink in before he'll admit anything. If you speak from deeper in the "
      "fable than he answers, he waves off all but a warm word."
    </dd>
    <dt>"Ask three times"</dt>
    <dd>
      <Narration source="[The Moth] has to admit it first, then [the Bear], and then the man. "/>
      "Each time, Nell gets {heartening} nerve. If he's too comfortable too soon, he dodges."
    </dd>
    <dt>"Own up too"</dt>
    <dd>
      "Nell has an admission of her own. For the best ending, make it with bare hands before he does."
    </dd>
    <dt>"Keep what you win"</dt>
    <dd>
      "While his admission counts, Friday gives Nell the diary, and Saturday the letter. Each "
      "keepsake is an extra remark on every later evening, which he can wave off. Undo his "
      "admission and she loses it, but whatever she has said with it stays said."
    </dd>
    <dt>"Wait for Monday"</dt>
    <dd>
      "The van comes once all three evenings have ended, won or lost. His comfort then is 1, plus "
      "2 for each of his admissions that counts and 1 for each of hers. That decides who says goodbye."
    </dd>
  </dl>
  <shortcuts.Sheet class="keys" commands={@commands}/>
}

data Part { room: Text, wood: Text, pantry: Text }
Part is fields.Fields

fn parts(names: Names) -> List<Part> {
  Figure.all.map(figure => Part {
    room: heading(figure, :room, names),
    wood: heading(figure, :wood, names),
    pantry: heading(figure, :pantry, names),
  })
}

view WhosWho() {
  live columns = [
    data_table.column("room", "In the room", sortable: false, cell_class: "wrap"),
    data_table.column("wood", "In the wood", sortable: false, cell_class: "wrap"),
    data_table.column("pantry", "In the pantry", sortable: false, cell_class: "wrap"),
  ]
  live table = data_table.table(parts(naming.current), part => part.room, @columns, is_paged: false)

  <h2 id="leaflet" tabindex="-1" autofocus>"Who's who"</h2>
  <p>"Everyone and everything has one counterpart in each layer of the fable, all weekend."</p>
  <NameFields/>
  <p class="note">"Press Enter to use a name. An empty field gives the puppet its old one back."</p>
  <data_table.Table table={@table} label="Counterparts" cards={false}/>
}
