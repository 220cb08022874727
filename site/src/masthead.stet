// The title, and the way to other houses, nights and weather.
import icons { Icon }
import ./address
import ./notebook { Case }
import ./rules/levels { Level }
import ./tools { IconButton }

pub view Masthead(children: view()) {
  live is_stormy = address.case.weather == :storm
  live was_solved =
    notebook.solved_nights(address.case.level, address.case.weather).has(address.case.night)

  <header>
    <h1>"Ripples in the Glasses"</h1>
    <div class="segmented" role="group" aria-label="House">
      for level in Level.all { <HouseButton level={level}/> }
    </div>
    <div class="nights">
      <IconButton
        label="Night before"
        icon={icons.chevron_left}
        disabled={address.case.later(-1) is none}
        on.click={address.skip_nights(-1)}
      />
      <span class="night">
        if @was_solved {
          <Icon class="paw" name={icons.paw_print}/>
        } else {
          <Icon class="moon" name={if @is_stormy { icons.cloud_moon_rain } else { icons.moon }}/>
        }
        <span>"Night {address.case.night}"</span>
        <span class="sr-only">
          ", {address.case.weather.adjective}, {if @was_solved { "solved" } else { "not solved" }}"
        </span>
      </span>
      <IconButton
        label="Night after"
        icon={icons.chevron_right}
        disabled={address.case.later(1) is none}
        on.click={address.skip_nights(1)}
      />
    </div>
    <div class="extras">
      <label class="weather" data-tip="Stormy nights take some thought">
        <Icon name={icons.cloud_rain_wind}/>
        <span class="word">"Stormy"</span>
        <input
          type="checkbox"
          role="switch"
          checked={@is_stormy}
          on.change={address.open(
            notebook.first_unsolved(address.case.level, if checked { :storm } else { :calm })
          )}
        />
      </label>
      children()
    </div>
  </header>
}

view HouseButton(level: Level) {
  live solved = notebook.solved_nights(level, address.case.weather).size

  <button
    aria-pressed={address.case.level == level}
    data-tip="{level.beats} footsteps, {@solved.with_noun("night", "nights")} solved"
    on.click={
      if address.case.level != level {
        address.open(notebook.first_unsolved(level, address.case.weather))
      }
    }
  >
    {level.title}
    if @solved > 0 {
      <span class="tally">"{@solved}" <span class="sr-only">" solved"</span></span>
    }
  </button>
}
