// The fish on the map: those that are swimming a channel this week, and each wetland's brood.

import ../rules/calendar { Week, running_from }
import ../rules/fates { Survey }
import ../rules/fish { Fish }
import ../rules/floodplain { Floodplain, Id, map_height, map_width }
import ../rules/story { Stage, Swim, stage_of, swims }
import ../shapes { curve_of }

pub const fish_outline = "M13 0C8-7-3-7-8-1.5L-14-6-12 0-14 6-8 1.5C-3 7 8 7 13 0Z"

pub view Shoals(plain: Floodplain, fish: Fish, found: Survey, week: Week) {
  live now = running_from(fish.spawning.first, week)

  <svg class="shoals" viewBox="0 0 {map_width} {map_height}" aria-hidden="true">
    for swim in swims(plain, fish, found, week)
        key (swim.crossing.channel, swim.crossing.to, swim.is_young) {
      <Swimmers plain={plain} swim={swim}/>
    }
    for id, fate in found.fates key id {
      <Brood plain={plain} wetland={id} stage={stage_of(fish, id, fate, @now)}/>
    }
  </svg>
}

view Swimmers(plain: Floodplain, swim: Swim) {
  live curve = curve_of(plain, swim.crossing.channel)
  live is_forward = plain.channels[swim.crossing.channel].from == swim.crossing.from
  live way = if @is_forward { @curve } else { @curve.reversed() }

  <g
    class="swimmers"
    class.young={swim.is_young}
    data-to={plain.waters[swim.crossing.to].name}
    style.--start-x="{@way.start.x}px"
    style.--start-y="{@way.start.y}px"
    style.--bend-x="{@way.bend.x}px"
    style.--bend-y="{@way.bend.y}px"
    style.--end-x="{@way.end.x}px"
    style.--end-y="{@way.end.y}px"
  >
    for place in 0..3 {
      <g style.--place={place}><path d={fish_outline} transform="rotate({@way.heading()})"/></g>
    }
  </g>
}

view Brood(plain: Floodplain, wetland: Id, stage: Stage) {
  live water = plain.waters[if stage is :waiting(place) { place } else { wetland }]

  <g transform="translate({@water.at.x} {@water.at.y})" data-in={@water.name}>
    match stage {
      :empty => {}
      :spawning => <g class="brood spawning"><Pair/></g>
      :growing => <g class="brood young growing"><Fry/></g>
      :waiting(_) => <g class="brood young waiting"><Fry/></g>
      :stranded => <g class="brood stranded"><circle r="25"/><Fry/></g>
      :home => <g class="brood home"><circle r="14"/><path d="M-6 0l4 5 8-10"/></g>
    }
  </g>
}

view Pair() {
  <path d={fish_outline} transform="translate(-4 -8)"/>
  <path d={fish_outline} transform="translate(4 8) rotate(180)"/>
}

view Fry() {
  for (x, y) in [(-3, -13), (11, -4), (-10, -1), (4, 6), (-6, 14)] key x {
    <path d={fish_outline} transform="translate({x} {y}) scale(.65)"/>
  }
}
