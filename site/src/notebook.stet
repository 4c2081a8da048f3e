// The watcher's notebook, beside the picture: the lake's controls, the bird, and the count of
// stems.
import icons { Icon }

import ./census { Place, Tally }
import ./chain { stem_count }
import ./dial { Dial }
import ./pointer
import ./scene { Scene }
import ./state
import ./words

pub view Notebook() {
  <aside class="notebook">
    <header>
      <h1>"The Floating Nest"</h1>
      <p>"A great crested grebe's raft of loose reeds. Nothing holds it together but friction."</p>
    </header>
    <Controls/>
    if state.noted is some(scene) {
      <Grebe scene={scene}/>
      <Eggs scene={scene}/>
      <Stems tally={scene.tally}/>
    }
  </aside>
}

view Controls() {
  <section>
    <h2>
      <label for="depth">"Lake depth"</label>
      <output for="depth" aria-live="off">"{state.depth} cm"</output>
    </h2>
    <input
      id="depth"
      type="range"
      min="30"
      max="80"
      value={state.depth}
      on.input={state.set_depth(value)}
    />
    <div class="actions">
      <button disabled={state.has_wake} on.click={state.send_wake()}>
        <Icon name={icons.sailboat}/>"Send a wake"
      </button>
      <button on.click={state.start_again()}><Icon name={icons.rotate_ccw}/>"New nest"</button>
      <button
        disabled={not state.has_undo or pointer.is_holding}
        aria-describedby="no-undo"
        on.click={state.undo()}
      >
        <Icon name={icons.undo_2}/>"Undo"
      </button>
    </div>
    <div>
      <label>
        <input
          type="checkbox"
          role="switch"
          checked={state.is_fast}
          on.change={state.fast_forward(checked)}
        />
        "Fast-forward"
      </label>
      <p id="no-undo" class="note" role="status">
        if state.ended_egg is some(ended) { {words.why_no_undo(ended)} }
      </p>
    </div>
  </section>
}

view Grebe(scene: Scene) {
  <section>
    <h2>"The grebe"<span id="errand">{words.bird(scene)}</span></h2>
    <div class="survey">
      <Dial scene={scene} bearing={pointer.viewpoint.bearing}/>
      <dl>
        <dt>"Lowest part in reach"</dt>
        <dd id="lowest">
          if scene.lowest is some(part) { {words.height(scene.rim.parts[part])} } else { "none" }
        </dd>
        <dt>"Patches laid"</dt>
        <dd id="patches">"{scene.patch_count}"</dd>
      </dl>
    </div>
    <p class="note">
      "The ring shows the rim's height. She patches whichever part is red when she gets there, and the red dots mark that part on the nest. Gray parts are behind a reed, or too near your hand."
    </p>
  </section>
}

view Eggs(scene: Scene) {
  <section>
    <h2>"Eggs"<span id="eggs">{words.eggs(scene)}</span></h2>
    <ol class="clutch">
      for id, seen in scene.eggs key id {
        <li>{words.egg_row(seen)}</li>
      }
    </ol>
  </section>
}

view Stems(tally: Tally) {
  <section>
    <h2>"Stems"<span>"always {stem_count}"</span></h2>
    <div class="bar" aria-hidden="true">
      for place in Place.all {
        <div class="is-{place.name}" style.flex-grow={tally.of(place)}></div>
      }
    </div>
    <dl class="tally">
      for place in Place.all {
        <div class="is-{place.name}"><dt>{place.label}</dt><dd>"{tally.of(place)}"</dd></div>
      }
    </dl>
    <label>
      <input
        type="checkbox"
        role="switch"
        checked={state.shows_contacts}
        on.change={state.show_contacts(checked)}
      />
      "Show where stems touch"
    </label>
  </section>
}
