import widgets/toasts
import widgets/tooltips
import ./ui/bulletin { Bulletin }
import ./ui/console
import ./ui/help { Help }
import ./ui/keys
import ./ui/panels { Panels }
import ./ui/report { Report }
import ./ui/scene { Scene }
import ./ui/top_bar { TopBar }
import ./ui/train_record { TrainRecord }
import ./ui/trains { Trains }

view Page() {
  <div class="console dark" on.keydown={keys.press(event)}>
    <TopBar/>
    <main>
      <Scene/>
      <Bulletin/>
      <div class="desk">
        if console.is_over { <Report number={console.shift.number}/> } else { <Trains/> }
        <Panels/>
      </div>
    </main>
    <TrainRecord/>
    <Help/>
    <toasts.ToastList/>
    <tooltips.Tooltips/>
  </div>
}
