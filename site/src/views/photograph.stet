// The group photographs that are mounted on the left-hand page.
import ../drawing/backdrops { backdrop, garden }
import ../drawing/color { Film }
import ../drawing/marks { at }
import ../drawing/posing { Group, Spot, pose }
import ../drawing/sitter { Sitter }
import ../looking
import ../rules/page { Home }
import ./name_and_age { NameAndAge }
import ./picture { Marks }
import ./touchable { Touchable }

// A household at its `home`, or with no home, the whole family at a reunion.
pub view Photograph(sitters: [Sitter], year: Int, home: Home? = none) {
  live group = pose(sitters)
  live film = Film.of_year(year)
  live title = home?.label else "The reunion"
  live scenery = match home {
    some(it) => backdrop(it, @group.width, @group.height)
    none => garden(@group.width, @group.height)
  }

  <figure class="photograph" class.large={sitters.size > 7} style.--units="{@group.width}">
    <div class="print">
      <svg viewBox="0 0 {@group.width} {@group.height}" role="img" aria-label="{@title}, {year}">
        <Marks marks={@scenery} film={@film}/>
        for spot in @group.spots() key spot.who.id { <Posed spot={spot}/> }
      </svg>
    </div>
    <figcaption>
      if home is not none { <strong>{@title}</strong> }
      <Names group={@group}/>
    </figcaption>
  </figure>
}

view Posed(spot: Spot) {
  live is_faded = looking.following?.sharers.has(spot.who.id) == false

  <g
    transform="translate({at((spot.x, spot.y))}) scale({spot.scale.to_fixed(2)})"
    data-name={spot.who.name()}
  >
    <Touchable
      who={spot.who}
      lit={if @is_faded { none } else { looking.following?.feature }}
      is_faded={@is_faded}
      on.touch={looking.touch(spot.who.id, value)}
    />
  </g>
}

view Names(group: Group) {
  for depth, row in group.rows key depth {
    <p class="names">
      if group.rows.size > 1 { <small>{row_name(depth, group.rows.size)}</small> }
      for spot in row key spot.who.id {
        <button class="plain name" on.click={looking.touch(spot.who.id, none)}>
          <NameAndAge who={spot.who}/>
        </button>
      }
    </p>
  }
}

fn row_name(depth: Int, rows: Int) -> Str {
  if depth == 0 { "Back" } else if depth == rows - 1 { "Front" } else { "Middle" }
}
