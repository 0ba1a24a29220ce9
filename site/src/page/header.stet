// The bar along the top: the title, the time of year, and the controls.
import icons { Drawing, Icon }
import ../marsh/season
import ./guide
import ./lists { Listing }
import ./stage { Pace }
import ./tools { Tool }

table icon_for(tool: Tool) -> Drawing {
  :look  => icons.search
  :decoy => icons.bird
  :swap  => icons.arrow_left_right
  :paint => icons.paintbrush
}

pub view Header() {
  live year = stage.marsh.commons.ledger.year
  live time_of_year = stage.marsh.commons.season()
  live percent = (season.clock(stage.marsh.now) / season.year_seconds * 100).round()

  <header class="bar">
    <hgroup>
      <h1>"Whose Egg Is This"</h1>
      <p class="date">"Year {@year} · {@time_of_year.label}"</p>
      <div class="year-track"><div style.width="{@percent}%"></div></div>
    </hgroup>
    <div class="tools" role="group" aria-label="Tools">
      for tool in Tool.all {
        <button class="ghost" aria-pressed={tools.tool == tool} on.click={tools.take_up(tool)}>
          <Icon name={icon_for(tool)}/>
          {tool.label}
        </button>
      }
    </div>
    <div class="extras">
      <button
        class="ghost your-eggs"
        aria-pressed={lists.showing == Listing.your_eggs}
        on.click={lists.toggle(:your_eggs)}
      >
        <Icon name={icons.egg}/>
        <span>"Your eggs"</span>
      </button>
      <PaceButton pace={:paused} label="Pause" icon={icons.pause}/>
      <PaceButton pace={:fast} label="Hurry" icon={icons.fast_forward}/>
      <button
        class="ghost icon"
        aria-label="Field guide"
        data-tip="Field guide"
        on.click={guide.open()}
      >
        <Icon name={icons.book_open}/>
      </button>
    </div>
  </header>
}

view PaceButton(pace: Pace, label: Str, icon: Drawing) {
  <button
    class="ghost icon"
    aria-label={label}
    data-tip={label}
    aria-pressed={stage.pace == pace}
    on.click={stage.toggle_pace(pace)}
  >
    <Icon name={icon}/>
  </button>
}
