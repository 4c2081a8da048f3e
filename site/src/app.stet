import site

import ./notebook { Notebook }
import ./stage { Stage }

const config = site.Config { base: "./", wasm: ["site/src/engine"] }

view Page() {
  <main>
    <Stage/>
    <Notebook/>
  </main>
}
