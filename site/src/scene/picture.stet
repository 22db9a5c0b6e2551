// The dance floor.
import ../state/player
import ../state/studio
import ./dancers { Child, Grandfather }
import ./pose { Pose, pose_at }
import ./room { Room }

live pose = player.position.map(it => pose_at(it.step, it.progress, studio.groove)) else Pose {}

pub view Picture() {
  // In a blend, he wears one shoe from each pair.
  live lead = studio.cast.lead.leather
  live partner = studio.cast.partner?.leather else @lead
  live left = if studio.dance.share == 100 { @partner } else { @lead }
  live right = if studio.dance.share == 0 { @lead } else { @partner }

  <svg
    viewBox="0 0 360 400"
    role="img"
    class.apart={not studio.is_riding}
    aria-label={
      if studio.is_riding {
        "A small girl dances on her grandfather’s shoes"
      } else {
        "A small girl marches stiffly beside her grandfather"
      }
    }
  >
    <Room is_playing={player.is_playing}/>
    <g class="grandfather">
      <Grandfather
        pose={if studio.is_riding { @pose } else { Pose {} }}
        left={@left}
        right={@right}
      />
    </g>
    <g class="child"><Child pose={@pose} is_riding={studio.is_riding}/></g>
  </svg>
}
