import widgets/shortcuts
import ./controls
import ./game
import ./show { Show }

view Page() {
  var listener = shortcuts.Listener()

  <div
    class="theatre light"
    on.keydown={game.run(@listener.press(event, controls.commands()) else return)}
  >
    <header class="marquee">
      <h1>"One Bite " <small>"of the"</small> " Sausages"</h1>
    </header>
    <Show/>
  </div>
}
