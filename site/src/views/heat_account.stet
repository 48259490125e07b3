// Where the night's heat went, as a bar for each share.
import ../rules/account { Share }
import ../rules/night { Night }
import ../words/phrases

table label(share: Share) -> Str {
  :room     => "Warmed the room"
  :rice     => "Went to the rice"
  :chimney  => "Up the chimney"
  :in_house => "Still in the house"
  :unburnt  => "Unburnt"
}

pub view HeatAccount(tonight: Night) {
  <figure class="account">
    <figcaption>
      <i>"Where the heat went."</i>
      " "
      if tonight.house.laid == 0 { <span>"No fuel was laid."</span> }
      if tonight.died_down_at is some(minute) {
        <span>"The fire was down to a tenth at {phrases.time_of_night(minute)}."</span>
      }
    </figcaption>
    if account.shares(tonight.house) is some(percents) {
      <ul>
        for share in Share.all {
          percent = percents[Int(share)]
          <li>
            <span>{label(share)}</span>
            <b>"{percent}%"</b>
            <div class="gauge"><div style.width="{percent}%"></div></div>
          </li>
        }
      </ul>
    }
  </figure>
}
