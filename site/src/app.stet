import site

import ./stage { Stage }

const config = site.Config { base: "./", wasm: ["site/src/engine"] }

view Page() {
  <main>
    <Stage/>
  </main>
}
