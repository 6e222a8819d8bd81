// A tab for each evening, with a hand for each admission that counts, and one for Monday.
import icons { Icon }
import widgets/tabs
import ./day { weekend }
import ./game
import ./story/night { Night }

pub view NightTabs() {
  <tabs.Tabs
    id="nights"
    class="nights"
    aria-label="Days"
    items={weekend}
    selected={game.day}
    on.select={game.open(value)}
  >
    view label(day) {
      match day {
        :evening(night) => <NightLabel night={night}/>
        :monday => <span class="night monday">{day.weekday()}</span>
      }
    }
  </tabs.Tabs>
}

view NightLabel(night: Night) {
  live count = game.shown_on(night).admissions_that_count()

  <span class="night {night.name}">
    {night.weekday}
    <span class="subtitle">{night.script().title}</span>
    if @count > 0 {
      <span
        class="hands"
        role="img"
        aria-label="{@count.with_noun("admission counts", "admissions count")}"
      >
        for _ in 0..@count { <Icon name={icons.hand}/> }
      </span>
    }
  </span>
}
