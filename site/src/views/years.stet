// The strip of years along the top of the album.
import icons { Icon }
import ../reading
import ../rules/page { year_of }
import ../story/calendar { is_reunion, page_count }

pub view Years() {
  task keep_in_view {
    restart on reading.number

    Window.scroll_into_view("year-{reading.number}")
  }

  <nav aria-label="Pages">
    <button
      class="plain step"
      aria-label="Earlier page"
      disabled={reading.number == 0}
      on.click={reading.leaf(-1)}
    >
      <Icon name={icons.chevron_left}/>
    </button>
    <div class="years">
      for number in 0..page_count {
        <button
          id="year-{number}"
          class="plain year"
          class.reunion={is_reunion(number)}
          aria-current={if number == reading.number { "page" } else { "false" }}
          disabled={number > reading.latest}
          on.click={reading.open(number)}
        >
          {year_of(number)}
        </button>
      }
    </div>
    <button
      class="plain step"
      aria-label="Later page"
      disabled={reading.number == reading.latest}
      on.click={reading.leaf(1)}
    >
      <Icon name={icons.chevron_right}/>
    </button>
  </nav>
}
