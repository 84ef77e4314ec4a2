// What the map's lines and marks mean.
import ./shoals { fish_outline }

pub view MapKey() {
  <ul class="map-key" aria-label="Key to the map">
    <li><span class="line passable"></span>"Passable"</li>
    <li><span class="line shallow"></span>"Too shallow"</li>
    <li><span class="shut"></span>"Gate shut"</li>
    <li><span class="line proposed"></span>"Changed by a proposal"</li>
    <li>
      <svg class="adult" viewBox="-15 -8 30 16" aria-hidden="true"><path d={fish_outline}/></svg>
      "Adults"
    </li>
    <li>
      <svg class="young" viewBox="-15 -8 30 16" aria-hidden="true"><path d={fish_outline}/></svg>
      "Young"
    </li>
    <li class="note">"“5.2 m” is the river level that a channel needs."</li>
  </ul>
}
