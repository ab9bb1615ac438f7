import icons { Icon }
import ./rules/game { Crowns, most_crowns }

pub view CrownRow(crowns: Crowns) {
  <span class="crowns" role="img" aria-label="{crowns} of {most_crowns} crowns">
    for crown in 0..most_crowns {
      <i class.won={crown < crowns}><Icon name={icons.crown}/></i>
    }
  </span>
}
