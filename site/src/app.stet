import widgets/dialog
import ./bench { Bench }
import ./hand
import ./keys
import ./prompt { Prompt }
import ./sheets { OpenSheet }
import ./slip { Slip }
import ./stage { Stage }
import ./workshop

// Starting afresh can't be undone, so it always asks first.
claim before workshop.start_afresh(_) { dialog.confirm returned true }

view Page() {
  <div
    class="page light"
    on.keydown={keys.press(event)}
    on.pointerup={stage.abandon(event)}
    on.pointercancel={stage.abandon(event)}
  >
    <main id="workshop" class.at-bench={hand.on_bench is not none}>
      <header>
        <h1>"Dolls Inside " <em>"Odd"</em> " Dolls"</h1>
        <Score/>
      </header>
      if workshop.is_save_lost {
        <p class="notice" role="alert">
          "Your saved progress couldn't be read, so your packing, marks and best scores are gone."
        </p>
      }
      <div class="room">
        <div class="shelves" inert={hand.on_bench is not none}><Stage/></div>
        if hand.on_bench is some(fitting) { <Bench fitting={fitting}/> }
      </div>
      <Prompt/>
    </main>
    <Slip/>
    <OpenSheet/>
    <dialog.ConfirmDialog/>
  </div>
}

view Score() {
  <dl class="score" class.matched={workshop.is_at_target}>
    <div><dt>"Your nests"</dt><dd id="yours">"{workshop.packing.nest_count()}"</dd></div>
    <div><dt>"Fewest found"</dt><dd id="fewest">"{workshop.target.nest_count()}"</dd></div>
  </dl>
}
