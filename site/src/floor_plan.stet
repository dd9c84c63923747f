// One floor as seen from above, with its strips of windows round the edge.
import ../../share/tower { Side, Strip, Tower }

pub view FloorPlan(tower: Tower, window: view(Strip), children: view(), ...div) {
  <div class="floor-plan" ...>
    for side in Side.all {
      <div class="wall {side.name}">
        for strip in tower.strips_on(side) key strip.number { window(strip) }
      </div>
    }
    <div class="inside">children()</div>
  </div>
}
