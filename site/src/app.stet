import ./loom { Loom }
import ./session
import ./views/rows { Rows }
import ./views/weaving { Weaving }
import ./views/welcome { Welcome }

view Page() {
  <main class="light">
    <div class="stage">
      <div class="loom"><Loom/><Rows/></div>
    </div>
    <div id="panel" class="panel">
      match session.stage {
        :welcome => <Welcome/>
        :weaving(life) => <Weaving life={life}/>
        :finished(_) => <h2 id="heading" tabindex="-1">"The carpet is finished"</h2>
      }
    </div>
  </main>
}
