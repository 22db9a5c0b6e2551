// The two dancers. Each is drawn with the origin on the floor, between their feet.
import ../rules/shoes { Leather }
import ./pose { Pose }
import ./shoe { Shoe }

const skin = "#f0bf98"
const ink = "#3a2a22"

// The left of the picture is -1, and the right is 1.
const sides = [-1.0, 1.0]

fn lift_on(side: F64, pose: Pose) -> F64 {
  if side < 0.0 { pose.left_lift } else { pose.right_lift }
}

// Where a point of the body is once it has rocked about the origin.
fn swayed(x: F64, y: F64, pose: Pose) -> (F64, F64) {
  angle = pose.tilt.to_radians()
  (x - y * angle, y + x * angle - pose.rise())
}

pub view Grandfather(pose: Pose, left: Leather, right: Leather) {
  <ellipse rx="92" ry="7" fill="#000" fill-opacity="0.16"/>
  for i, side in sides key i {
    lift = lift_on(side, pose)
    (hip_x, hip_y) = swayed(side * 21.0, -160.0, pose)
    <g class="foot" transform="translate({side * 6.0} {-lift}) scale({side} 1)">
      <Shoe leather={if side < 0.0 { left } else { right }}/>
    </g>
    <path
      d="M{hip_x} {hip_y} Q{side * (24.0 + lift * 1.3) + hip_x / 2.0} {-95.0 - lift} {side * 20.0} {-25.0 - lift}"
      fill="none"
      stroke="#5a5360"
      stroke-width="31"
    />
  }
  <g transform="translate(0 {-pose.rise()}) rotate({pose.tilt})" stroke-linecap="round">
    <Cardigan/>
    <g transform="rotate({pose.tilt * 1.5} 0 -276)"><OldFace/></g>
  </g>
}

view Cardigan() {
  <path
    d="M-44 -258 Q-40 -274 -14 -278 H14 Q40 -274 44 -258 Q56 -200 45 -150 H-45 Q-56 -200 -44 -258"
    fill="#d9a441"
  />
  <rect x="-46" y="-158" width="92" height="11" rx="4" fill="#c08c2e"/>
  <path d="M-17 -278 L0 -232 L17 -278 Z" fill="#fbf0dc" stroke="#c08c2e" stroke-width="4"/>
  <path d="M0 -232 V-158" stroke="#c08c2e" stroke-width="4"/>
  <path d="M0 -222 h.1 M0 -206 h.1 M0 -190 h.1" stroke="#6b4420" stroke-width="6"/>
  <path
    d="M-12 -272 L12 -260 V-272 L-12 -260 Z"
    fill="#b23b35"
    stroke="#b23b35"
    stroke-width="2"
    stroke-linejoin="round"
  />
  for i, side in sides key i {
    <g transform="scale({side} 1)">
      <path d="M38 -259 Q86 -226 65 -192" fill="none" stroke="#cf9937" stroke-width="22"/>
      <circle cx="58" cy="-178" r="11" fill={skin}/>
    </g>
  }
}

view OldFace() {
  <g transform="translate(0 -303)">
    <circle cx="-28" cy="3" r="6" fill="#e6ad86"/>
    <circle cx="28" cy="3" r="6" fill="#e6ad86"/>
    <ellipse rx="27" ry="31" fill={skin}/>
    <path
      d="M-22 -19 Q-31 -14 -28 -5 M22 -19 Q31 -14 28 -5"
      fill="none"
      stroke="#f5f1ea"
      stroke-width="9"
    />
    <path
      d="M-17 -13 q5 -4 11 -1 M17 -13 q-5 -4 -11 -1"
      fill="none"
      stroke="#f5f1ea"
      stroke-width="3.5"
    />
    <g fill="none" stroke={ink} stroke-width="1.6">
      <circle cx="-11" cy="-1" r="8.5"/>
      <circle cx="11" cy="-1" r="8.5"/>
      <path d="M-2.5 -2 q2.5 -2 5 0 M-15 0 q4 -5 8 0 M7 0 q4 -5 8 0 M-6 22 q6 5 12 0"/>
    </g>
    <path d="M0 11 Q-10 7 -20 17 Q-8 23 0 16 Q8 23 20 17 Q10 7 0 11" fill="#f5f1ea"/>
    <ellipse cy="8" rx="5.5" ry="5" fill="#e39c7a"/>
  </g>
}

// On his shoes she reaches up for his hands. On her own she holds her arms out like a wooden doll.
pub view Child(pose: Pose, is_riding: Bool) {
  stance = if is_riding { 47.0 } else { 11.0 }

  if not is_riding {
    <ellipse cy="-19" rx="32" ry="5" fill="#000" fill-opacity="0.16"/>
  }
  for i, side in sides key i {
    lift = lift_on(side, pose)
    (hip_x, hip_y) = swayed(side * 11.0, -84.0, pose)
    (foot_x, foot_y) = (side * stance, -27.0 - lift)
    <g fill="none" stroke-linecap="round">
      <path
        d="M{hip_x} {hip_y} Q{(hip_x + foot_x) / 2.0 + side * lift * 0.7} {-58.0 - lift} {foot_x} {foot_y - 3.0}"
        stroke="#fffaf1"
        stroke-width="11"
      />
      <path d="M{foot_x - side} {foot_y} h{side * 10.0}" stroke="#d8483f" stroke-width="10"/>
    </g>
  }
  <g transform="translate(0 {-pose.rise()}) rotate({pose.tilt})" stroke-linecap="round">
    for i, side in sides key i {
      <g transform="scale({side} 1)" fill="none" stroke="#f6cdaa" stroke-width="9">
        if is_riding { <path d="M14 -128 Q46 -136 55 -172"/> } else { <path d="M14 -128 L42 -98"/> }
      </g>
    }
    <Dress swing={pose.tilt * -2.0}/>
    <g transform="rotate({pose.tilt * -2.0} 0 -138)"><YoungFace is_happy={is_riding}/></g>
  </g>
}

view Dress(swing: F64) {
  <path
    d="M-14 -136 H14 L15 -114 L{39.0 + swing} -72 Q{swing} -58 {swing - 39.0} -72 L-15 -114 Z"
    fill="#d8483f"
  />
  <circle cx="-17" cy="-129" r="8" fill="#d8483f"/>
  <circle cx="17" cy="-129" r="8" fill="#d8483f"/>
  <g fill="none" stroke="#fffaf1">
    <path d="M-14 -112 H14" stroke-width="4"/>
    <path
      d="M{swing - 31.0} -77 Q{swing} -66 {swing + 31.0} -77"
      stroke-width="4"
      stroke-dasharray="0.1 8.9"
    />
  </g>
  <path d="M-11 -137 q4 13 11 3 q7 10 11 -3 Z" fill="#fffaf1"/>
}

view YoungFace(is_happy: Bool) {
  <g transform="translate(0 -157)">
    <circle cx="-23" cy="-14" r="10" fill="#5b3422"/>
    <circle cx="23" cy="-14" r="10" fill="#5b3422"/>
    <circle cy="-2" r="23" fill="#5b3422"/>
    <path d="M-19 -1 Q-6 -4 2 -14 Q8 -5 19 -2 A19 22 0 0 1 -19 -1" fill="#f6cdaa"/>
    <path d="M-15 -20 l-7 10 M15 -20 l7 10" stroke="#7fd0c6" stroke-width="3.5"/>
    <path d="M-12.5 9 h.1 M12.5 9 h.1" stroke="#f0a08c" stroke-width="7"/>
    if is_happy {
      <path d="M-11 3 q3 -5 7 0 M4 3 q4 -5 7 0" fill="none" stroke={ink} stroke-width="1.8"/>
      <path d="M-6 9 H6 A6 6.5 0 0 1 -6 9" fill="#8e2f2a"/>
    } else {
      <path d="M-7 2 h.1 M7 2 h.1" stroke={ink} stroke-width="4"/>
      <path d="M-4 12 H4" stroke={ink} stroke-width="1.8"/>
    }
  </g>
}
