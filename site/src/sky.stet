// The weather, behind the building and in front of it. The style sheet does all of the moving.
import random
import ./climate { Air }

table mote_count(air: Air) -> Int {
  :birds or :fog           => 7
  :rain or :stars or :snow => 70
  else                     => 30
}

// Each of these is a share, from 0 to 1.
data Mote { across: F64, down: F64, size: F64, phase: F64 }

fn scatter(count: Int, seed: Int) -> List<Mote> {
  var rng = random.new(seed)
  List.filled_by(count, i => Mote {
    across: (F64(i) + rng.float()) / F64(count),
    down: rng.float(),
    size: rng.float(),
    phase: rng.float(),
  })
}

pub view Sky(air: Air) {
  <div class="sky" aria-hidden="true">
    <div class="air"></div>
    <div class="lights"></div>
    if air == :stars { <Drift air={air}/> }
    <div class="orb"></div>
    for i, mote in scatter(7, 11) key i {
      <svg
        class="cloud"
        viewBox="0 0 200 60"
        style.left="{mote.across * 100.0 - 10.0}%"
        style.top="{10.0 + mote.down * 85.0}%"
        style.width="{14.0 + mote.size * 16.0}%"
        style.animation-delay="{mote.phase * -90.0}s"
      >
        <path d="M10 60a10 10 0 0 1 0-20h18a22 22 0 0 1 34-16a32 32 0 0 1 61 2a20 20 0 0 1 32 14h35a10 10 0 0 1 0 20z"/>
      </svg>
    }
  </div>
}

pub view Drift(air: Air) {
  <div class="drift {air.name}" aria-hidden="true" key={air.name}>
    for i, mote in scatter(mote_count(air), 3) key i {
      <i
        style.left="{mote.across * 100.0}%"
        style.top="{mote.down * 100.0}%"
        style.font-size="{0.6 + mote.size * 0.7}rem"
        style.animation-delay="{mote.phase * -40.0}s"
      ></i>
    }
  </div>
}
