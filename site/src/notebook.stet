// The watcher's notebook, beside the picture: the count of stems, and the lake's controls.
import icons { Icon }

import ./census { Place, Tally }
import ./chain { stem_count }
import ./state

pub view Notebook() {
  live tally = state.latest?.tally

  <aside class="notebook">
    <header>
      <h1>"The Floating Nest"</h1>
      <p>"A great crested grebe's raft of loose reeds. Nothing holds it together but friction."</p>
    </header>
    <Controls/>
    if @tally is some(counted) { <Stems tally={counted}/> }
  </aside>
}

view Controls() {
  <section>
    <h2>
      <label for="depth">"Lake depth"</label>
      <output for="depth" aria-live="off">"{state.depth} cm"</output>
    </h2>
    <input
      id="depth"
      type="range"
      min="30"
      max="80"
      value={state.depth}
      on.input={state.set_depth(value)}
    />
    <div class="actions">
      <button disabled={state.has_wake} on.click={state.send_wake()}>
        <Icon name={icons.sailboat}/>"Send a wake"
      </button>
      <button on.click={state.start_again()}><Icon name={icons.rotate_ccw}/>"New nest"</button>
    </div>
  </section>
}

view Stems(tally: Tally) {
  <section>
    <h2>"Stems"<span>"always {stem_count}"</span></h2>
    <div class="bar" aria-hidden="true">
      for place in Place.all {
        <div class="is-{place.name}" style.flex-grow={tally.of(place)}></div>
      }
    </div>
    <dl class="tally">
      for place in Place.all {
        <div class="is-{place.name}"><dt>{place.label}</dt><dd>"{tally.of(place)}"</dd></div>
      }
    </dl>
  </section>
}
