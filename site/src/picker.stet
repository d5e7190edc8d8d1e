// The dialog for choosing a lot. All of them are open from the start.
import icons { Icon }
import tab
import time { Date }
import widgets/dialog
import ./badges { Silhouette, Stars }
import ./bakery
import ./open_lot
import ./progress
import ./puzzles/campaign { levels }
import ./puzzles/daily
import ./puzzles/level { Level }
import ./rules/ship { Ship }
import ./session
import ./shelf { Shelf }
import ./tugs_in { TugsIn }
import ./wording

pub view Picker(on.close) {
  live stars = levels.sum(level => progress.best.stars(level))

  <dialog.Dialog aria-label="Choose a lot" class="picker" on.close={on.close()}>
    <header>
      <h2>"Choose a lot"</h2>
      <p class="total">"{@stars} of {3 * levels.size} stars"</p>
      <button on.click={on.close()}>"Close"</button>
    </header>
    <DailySpecial on.open={on.close()}/>
    <button
      class="build"
      disabled={session.is_reopening}
      on.click={
        session.enter_workshop()
        on.close()
      }
    >
      <Icon name={icons.hammer}/>"Build a lot"
    </button>
    for kind in Ship.all {
      <h3><Silhouette kind={kind}/>{kind.title}</h3>
      <div class="lots">
        for i, level in levels key i {
          if level.puzzle.ship != kind { continue }
          <button
            class="lot"
            class.current={open_lot.level.id == level.id}
            autofocus={open_lot.level.id == level.id}
            on.click={
              session.open_level(level)
              on.close()
            }
          >
            <strong>{i + 1}</strong>
            <span>{level.title}</span>
            <TugsIn id={level.id} level={level}/>
            <Stars count={progress.best.stars(level)}/>
          </button>
        }
      </div>
    }
    <Shelf on.open={on.close()}/>
  </dialog.Dialog>
}

view DailySpecial(on.open) {
  var date = bakery.today()
  var is_baking = false
  var has_failed = false

  // The clock or the time zone may change meanwhile, so one long sleep could miss midnight.
  task follow_date {
    run while tab.visible

    loop {
      @date = bakery.today()
      await sleep(Duration.from_ms(1000 - Clock.now().ms().floor_mod(1000)))
    }
  }

  // A task stops with its view, so a lot that's finished late can't replace one chosen meanwhile.
  task open_when_baked {
    run while @is_baking

    // Going by the clock here could open another lot than the one that's marked.
    baked = await bakery.bake(@date)
    @has_failed = baked is none
    if baked is some(level) {
      session.open_level(level)
      await on.open()
    }

    @is_baking = false
  }

  <button
    class="daily"
    aria-labelledby="daily-label"
    aria-describedby="daily-mark"
    aria-busy={@is_baking}
    on.click={@is_baking = true}
  >
    <Icon name={icons.calendar_days}/>
    <span id="daily-label">
      if @is_baking { "Baking today's lot…" } else { "Play the Daily Special" }
    </span>
    <DailyMark key={@date} date={@date}/>
  </button>
  if progress.best.fewest_tugs.get(daily.id_for(@date)) is some(tugs) {
    <p class="daily-best">"Your best today is {tugs.with_noun("tug", "tugs")}."</p>
  }
  if @has_failed {
    <p role="alert">{wording.daily_not_loaded}</p>
  }
}

// Baking is slow, so the lot is baked for this only if there's a kept game to check.
view DailyMark(date: Date) {
  live id = daily.id_for(date)
  var baked: Level? = if open_lot.level.id == @id { open_lot.level } else { none }
  var has_game = false

  task check_game {
    run while @has_game and @baked is none

    @baked = await bakery.bake(date)
  }

  <span id="daily-mark"><TugsIn id={@id} level={@baked} on.count={@has_game = value > 0}/></span>
}
