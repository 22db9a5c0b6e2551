// Blends two feels, and exaggerates the result.
import ../rules/groove { most_strength }
import ../state/closet
import ../state/studio
import ./slider { Slider }

pub view Mixer() {
  live lead = studio.cast.lead
  live share = studio.dance.share

  <div class="mixer">
    <label>
      "Blend with"
      <select
        value={studio.cast.partner?.id else ""}
        on.change={studio.blend_with(if value.is_empty() { none } else { value })}
      >
        <option value="">"Nobody"</option>
        for shoes in closet.rack if shoes.id != @lead.id {
          <option value={shoes.id}>{shoes.name}</option>
        }
      </select>
    </label>
    <Slider
      label="Blend"
      words={match studio.cast.partner {
        some(partner) => "{100 - @share}% {@lead.name}, {@share}% {partner.name}"
        none => "all {@lead.name}"
      }}
      low={0}
      high={100}
      at={if studio.cast.partner is none { 0 } else { @share }}
      is_disabled={studio.cast.partner is none}
      on.slide={studio.set_share(value)}
    />
    <Slider
      label="Exaggerate"
      words={strength_in_words(studio.dance.strength)}
      low={0}
      high={most_strength}
      at={studio.dance.strength}
      on.slide={studio.set_strength(value)}
    />
  </div>
  <p class="hint notice" role="status">
    if not studio.is_riding {
      "She’s dancing on her own, so no lilt is being lent."
    } else if studio.groove.strength < studio.dance.strength {
      "Held at {studio.groove.strength}%. Any more, and the steps would trip over each other."
    }
  </p>
}

fn strength_in_words(strength: Int) -> Text {
  match strength {
    0 => "0%, stiff"
    100 => "100%, as tapped"
    else => "{strength}%"
  }
}
