import ./views/street { Street }
import ./views/talk { Talk }

view Page() {
  <main>
    <div class="stage dark">
      <div class="window"><Street/></div>
      <Talk/>
    </div>
  </main>
}
