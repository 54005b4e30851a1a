import ./programme
import ./show { Show }

view Page() {
  <div class="theatre light">
    <header class="marquee">
      <h1>"One Bite " <small>"of the"</small> " Sausages"</h1>
    </header>
    <Show level={programme.scripts[0].level()}/>
  </div>
}
