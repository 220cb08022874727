import icons
import widgets/shortcuts
import widgets/tooltips
import ./address
import ./finale { Finale }
import ./game
import ./help { Help }
import ./masthead { Masthead }
import ./message
import ./panel { Panel }
import ./plan { Plan }
import ./sound
import ./storm { Storm }
import ./strips { Strips }
import ./tools { IconButton, Tools }

view Page() {
  var keys = shortcuts.Listener()
  var shows_help = false

  <div
    class="page dark"
    class.stormy={address.case.weather == :storm}
    on.keydown={
      if @keys.press(event, tools.commands) is some(action) { tools.run(action, event.repeat) }
    }
  >
    if address.case.weather == :storm { <Storm/> }
    <Masthead>
      <IconButton
        label={if sound.is_on { "Turn the sound off" } else { "Turn the sound on" }}
        icon={if sound.is_on { icons.volume_2 } else { icons.volume_x }}
        on.click={
          message.report(:other_action)
          sound.toggle()
        }
      />
      <IconButton
        label="How to play"
        icon={icons.circle_question_mark}
        on.click={
          message.report(:other_action)
          @shows_help = true
        }
      />
    </Masthead>
    <main>
      <p class="story">
        "Something large walked through the house last night, and the glasses felt every step. "
        <b>
          if game.is_solved {
            "Select a beat to follow its walk."
          } else {
            "Press a shaded square to number a footstep."
          }
        </b>
      </p>
      <Plan/>
      <Strips/>
      <aside>
        <Panel/>
        if game.is_solved { <Finale/> } else { <Tools/> }
      </aside>
    </main>
    if @shows_help { <Help on.close={@shows_help = false}/> }
    <tooltips.Tooltips popup_class="tip"/>
  </div>
}
