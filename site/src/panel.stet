// The panel beside the lot, with the score, the status and the buttons.
import icons { Icon }
import ./advice
import ./badges { Stars }
import ./drafting
import ./open_lot
import ./piloting
import ./puzzles/campaign { levels }
import ./puzzles/level { Kind }
import ./session
import ./test_flight
import ./wording

pub view Briefing() {
  <section class="briefing">
    <hgroup>
      <p>
        {if test_flight.is_on { "Test flight" } else { heading_for(open_lot.level.kind) }}
      </p>
      <h2>
        <bdi>
          {if test_flight.is_on { drafting.current.name } else { open_lot.level.title }}
        </bdi>
      </h2>
    </hgroup>
    <dl>
      <div><dt>"Tugs"</dt><dd>{piloting.game.now.tugs}</dd></div>
      if not test_flight.is_on { <div><dt>"Par"</dt><dd>{open_lot.level.par()}</dd></div> }
    </dl>
    <blockquote>
      <small>"Captain of the {piloting.game.ship.title}"</small>
      {if test_flight.is_on { wording.test_flight_message } else { open_lot.level.message }}
    </blockquote>
    <ol class="primer">
      <li><strong>"Drag"</strong>" the ship, or use the arrow keys."</li>
      <li><strong>"Tug"</strong>" with the four arrows, or W A S D."</li>
      <li><strong>"Land"</strong>" without boxing anyone in."</li>
    </ol>
  </section>
}

fn heading_for(kind: Kind) -> Text {
  match kind {
    :campaign(place) => "Lot {place + 1} of {levels.size}"
    :daily => "Daily Special"
    :homemade => "My lots"
  }
}

pub view Helm(on.next) {
  <section class="helm">
    if not piloting.game.has_landed {
      <Controls/>
    } else if test_flight.is_on {
      <TestResult/>
    } else {
      <Result on.next={on.next()}/>
    }
  </section>
}

view Controls() {
  live is_clear = piloting.verdict is :clear

  <p role="status" class.clear={@is_clear} class.trapped={piloting.verdict is :boxes_in(_)}>
    {piloting.status}
  </p>
  <button class="land" class.ready={@is_clear} on.click={piloting.land()}>
    <Icon name={icons.arrow_down_to_line}/>"Land"
  </button>
  <div class="tools">
    <button disabled={not piloting.game.can_undo()} on.click={piloting.undo()}>
      <Icon name={icons.undo_2}/>"Undo"
    </button>
    <button
      disabled={piloting.game.now.tugs == 0 and not test_flight.is_on_old_draft}
      on.click={piloting.restart()}
    >
      <Icon name={icons.rotate_ccw}/>"Restart"
    </button>
    if test_flight.is_on {
      <EditButton/>
    } else {
      <button on.click={advice.give_hint()}><Icon name={icons.lightbulb}/>"Hint"</button>
    }
  </div>
}

view Result(on.next) {
  live tugs = piloting.game.now.tugs

  <p role="status" class="clear result">
    <Stars count={open_lot.level.stars_for(@tugs)}/>
    <span class="praise">{wording.praise(@tugs, open_lot.level.par())}</span>
  </p>

  <button class="land ready" autofocus on.click={on.next()}>
    if campaign.after(open_lot.level) is none { "Choose a lot" } else { "Next lot" }
    <Icon name={icons.arrow_right}/>
  </button>
  <div class="tools">
    <button on.click={piloting.restart()}><Icon name={icons.rotate_ccw}/>"Play again"</button>
  </div>
}

view TestResult() {
  if test_flight.landing_counts {
    <p role="status" class="clear result">
      "Landed in {piloting.game.now.tugs.with_noun("tug", "tugs")}."
    </p>
    <button class="land ready" autofocus on.click={session.save_draft()}>"Save"</button>
  } else {
    <p role="status" class="trapped result">
      "The draft has changed, so this landing doesn't count."
    </p>
  }
  <div class="tools">
    <button autofocus={not test_flight.landing_counts} on.click={piloting.restart()}>
      <Icon name={icons.rotate_ccw}/>"Fly again"
    </button>
    <EditButton/>
  </div>
}

view EditButton() {
  <button on.click={session.enter_workshop()}><Icon name={icons.hammer}/>"Edit"</button>
}
