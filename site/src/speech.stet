// A speech bubble, in an evening's conversation or on Monday.
import ./cast { Figure }
import ./line { Line }
import ./words { Name, Words }

// The children go beside the speaker's name. With no line, it stands for something never said.
pub view Speech(
  speaker: Figure,
  line: Line?,
  is_highlighted: Bool = false,
  children: view(),
  ...div,
) {
  <div class="speech" class.highlighted={is_highlighted} data-layer={line?.layer.name} ...>
    <div class="cue">
      <b class="speaker"><Name figure={speaker} layer={line?.layer else :room}/></b>
      children()
    </div>
    if line is some(spoken) { <Words line={spoken}/> }
  </div>
}
