import ./ui/scene { Scene }
import ./ui/top_bar { TopBar }

view Page() {
  <div class="dark">
    <TopBar/>
    <main>
      <Scene/>
    </main>
  </div>
}
