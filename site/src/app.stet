import ./codes
import ./loom { Loom }

const sample = codes.read_life("aaaaaaaaaaaa") else panic("the sample is a life")

view Page() {
  <main class="light">
    <div class="stage">
      <div class="loom"><Loom bands={sample.bands} is_instant={false}/></div>
    </div>
    <div class="panel">
      <h1>"Unpick One Row"</h1>
    </div>
  </main>
}
