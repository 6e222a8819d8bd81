// A panel with a headline, which takes the place of the remarks at an ending and on Monday.
pub view Placard(title: Str, title_id: Literal, children: view(), ...section) {
  <section class="placard" aria-labelledby={title_id} ...>
    <h2 id={title_id}>{title}</h2>
    children()
  </section>
}

// The buttons that lead on from a placard.
pub view Ways(children: view()) { <div class="ways">children()</div> }
