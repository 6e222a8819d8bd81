// The rules and the keys, as the player is told them.
import widgets/shortcuts
import ./keys
import ./layer { Layer }
import ./programme { Programme }
import ./saved_names
import ./standing { heartening }
import ./wording { narrate }
import ./words { Narration }

pub view HowToPlay(on.close) {
  live commands = keys.commands.map(command => shortcuts.Command {
    ..command,
    label: narrate(command.label, saved_names.current),
  })

  <Programme title="How to play" on.close={on.close()}>
    <p>
      "You are Nell. Each evening your father has one thing to admit, and it only counts if he says "
      "it with bare hands, before midnight."
    </p>
    <dl class="rules">
      <dt>"Choose a voice"</dt>
      <dd>
        "Each puppet in the way takes one off all that a remark does, and one off the nerve that it "
        "costs. Only the question can be said more than once."
      </dd>
      <dt>"Watch his comfort"</dt>
      <dd>
        "He answers with bare hands from {Layer.room.least_comfort} up, "
        <Narration source="through [the Bear] from {Layer.wood.least_comfort}, "/>
        <Narration source="and through [the Bear]'s [Moth] below that. At 0 he goes to bed."/>
      </dd>
      <dt>"Let it sink in"</dt>
      <dd>
        "Hard things have to sink in before he'll admit anything. If you speak from deeper in the "
        "fable than he answers, he waves off all but a warm word."
      </dd>
      <dt>"Ask three times"</dt>
      <dd>
        <Narration source="[The Moth] has to admit it first, then [the Bear], and then the man. "/>
        "Each time, Nell gets {heartening} nerve. If he's too comfortable too soon, he dodges."
      </dd>
      <dt>"Own up too"</dt>
      <dd>
        "Nell has an admission of her own. For the best ending, make it with bare hands before he does."
      </dd>
      <dt>"Keep what you win"</dt>
      <dd>
        "While his admission counts, Friday gives Nell the diary, and Saturday the letter. Each "
        "keepsake is an extra remark on every later evening, which he can wave off. Undo his "
        "admission and she loses it, but whatever she has said with it stays said."
      </dd>
      <dt>"Wait for Monday"</dt>
      <dd>
        "The van comes once all three evenings have ended, won or lost. His comfort then is 1, plus "
        "2 for each of his admissions that counts and 1 for each of hers. That decides who says goodbye."
      </dd>
    </dl>
    <shortcuts.Sheet class="keys" commands={@commands}/>
  </Programme>
}
