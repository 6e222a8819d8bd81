// A tab for each evening, with a hand for each admission that counts.
import icons { Icon }
import widgets/tabs
import ./game
import ./story/night { Night }

pub view NightTabs() {
  <tabs.Tabs
    id="nights"
    class="nights"
    aria-label="Evenings"
    items={Night.all}
    selected={game.night}
    on.select={game.open(value)}
  >
    view label(night) {
      count = game.shown_on(night).admissions_that_count()
      <span class="night {night.name}">
        {night.day}
        <span class="subtitle">{night.script().title}</span>
        if count > 0 {
          <span
            class="hands"
            role="img"
            aria-label="{count.with_noun("admission counts", "admissions count")}"
          >
            for _ in 0..count { <Icon name={icons.hand}/> }
          </span>
        }
      </span>
    }
  </tabs.Tabs>
}
