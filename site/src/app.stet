import site
import widgets/toasts { ToastList }
import ./loom { Loom }
import ./session
import ./views/finished { Finished }
import ./views/rows { Rows }
import ./views/tools { Tools }
import ./views/weaving { Weaving }
import ./views/welcome { Welcome }
import ./voice { BrowserSpeaker, Speaker }

with Speaker = BrowserSpeaker {}

const config = site.Config { base: "./" }

view Page() {
  <main class="light" on.keydown.escape={session.close_row()}>
    <div class="stage">
      <div class="loom"><Loom/><Rows/></div>
    </div>
    <div class="paper">
      <div id="panel" class="panel">
        match session.stage {
          :welcome => <Welcome/>
          :weaving(life) => <Weaving life={life}/>
          :finished(carpet) => <Finished carpet={carpet}/>
        }
      </div>
      if session.stage is not :welcome { <Tools/> }
    </div>
    <ToastList/>
  </main>
}
