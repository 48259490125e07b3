// The black cards with ornamental borders that a silent film speaks through.
import ../state/playback

pub view TitleCard(children: view()) {
  <section class="title-card">
    <div>
      for corner in 0..4 {
        <svg class="fret" viewBox="0 0 40 40" aria-hidden="true" data-corner="{corner}">
          <path d="M2 40V14h24V2H14v24H2M26 2h14M2 2h6v6H2z"/>
        </svg>
      }
      children()
    </div>
  </section>
}

pub view Remark() {
  <div class="remark" role="status">
    if playback.remark is some(words) {
      <TitleCard>
        <blockquote>"“{words}”"</blockquote>
        <button class="ghost" on.click={playback.dismiss_remark()}>"Yes, Grandmother"</button>
      </TitleCard>
    }
  </div>
}
