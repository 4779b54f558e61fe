// What's under the canvas on each screen.
import icons { Icon }
import ./fingers { Tappable }
import ./pads { Pad }
import ./rules/crowd { Gait, Seed }
import ./rules/robot { Skill }
import ./session
import ./sound

pub view Setup() {
  var seed: Seed? = session.seed

  <form class="deck setup" on.submit={if @seed is some(seed) { session.start(seed) }}>
    <div class="choice" role="group" aria-labelledby="against">
      <span id="against">"Play a friend, or the computer"</span>
      <div>
        <Opponent skill={none}/>
        for skill in Skill.all { <Opponent skill={skill}/> }
      </div>
    </div>
    <label class="choice">
      "Crowd 1–9999" <input inputmode="numeric" required value={edit @seed}/>
    </label>
    <div class="choice" role="group" aria-label="The crowd">
      <div>
        for gait in Gait.all {
          <button
            type="button"
            aria-pressed={session.gait == gait}
            on.click={session.choose_gait(gait)}
          >
            {gait.label}
          </button>
        }
      </div>
    </div>
    <button class="primary" autofocus disabled={@seed is none}>"Drop the coin"</button>
  </form>
}

view Opponent(skill: Skill?) {
  <button
    type="button"
    aria-pressed={session.opponent == skill}
    on.click={session.choose_opponent(skill)}
  >
    {skill?.label else "Friend"}
  </button>
}

// The same two pads last through a pause, so that they hear a finger come off at any time.
pub view InMatch() {
  <div class="deck pads">
    <Pad side={:left}/>
    <div class="tools">
      if session.phase == :paused { <Paused/> } else { <Playing/> }
    </div>
    <Pad side={:right}/>
  </div>
}

view Playing() {
  <Tappable class="icon" aria-label="Pause" on.press={session.pause()}>
    <Icon name={icons.pause}/>
  </Tappable>
  <Tappable class="icon" aria-label="Mute" aria-pressed={sound.is_muted} on.press={sound.toggle()}>
    <Icon name={if sound.is_muted { icons.volume_x } else { icons.volume_2 }}/>
  </Tappable>
}

view Paused() {
  <Tappable class="primary" autofocus on.press={session.resume()}>"Carry on"</Tappable>
  <Tappable on.press={session.quit()}>"Give up"</Tappable>
}

pub view Finished() {
  <div class="deck">
    <button class="primary" autofocus on.click={session.start_with_new_crowd()}>"Rematch"</button>
    <button on.click={session.start(session.seed)}>"Replay crowd {session.seed}"</button>
    <button on.click={session.quit()}>"Change players"</button>
  </div>
}
