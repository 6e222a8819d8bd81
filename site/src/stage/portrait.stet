// A small picture of one of Nell's voices.
import icons { Icon }
import ../layer { Layer }
import ./puppets { Fox, Mouse }

pub view VoicePortrait(voice: Layer) {
  <span class="portrait" aria-hidden="true">
    match voice {
      :room => <Icon name={icons.hand}/>
      :wood => <svg viewBox="-62 -112 146 146"><Fox life={:awake}/></svg>
      :pantry => <svg viewBox="-19 -51 42 42"><Mouse life={:awake}/></svg>
    }
  </span>
}
