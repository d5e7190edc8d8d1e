// The dialog for choosing a lot. All of them are open from the start.
import icons { Icon }
import storage
import tab
import time { Date }
import widgets/dialog
import ./background
import ./badges { Silhouette, Stars, TugsIn }
import ./open_lot
import ./progress
import ./puzzles/campaign { levels }
import ./puzzles/daily
import ./puzzles/level { Level }
import ./rules/ship { Ship }
import ./saves
import ./session { local_today }
import ./shelf { Shelf }
import ./wording

pub view Picker(on.close) {
  live stars = levels.sum(level => progress.best.stars(level))
  var tugs_in = levels.map(level => open_lot.tugs_into(level))
  live other_tabs = storage.watch(
    saves.prefix,
    on.outside_change: @tugs_in = levels.map(level => open_lot.tugs_into(level)),
  )

  <dialog.Dialog aria-label="Choose a lot" class="picker" on.close={on.close()}>
    <header>
      <h2>"Choose a lot"</h2>
      <p class="total">"{@stars} of {3 * levels.size} stars"</p>
      <button on.click={on.close()}>"Close"</button>
    </header>
    <DailySpecial on.open={on.close()}/>
    <button
      class="build"
      disabled={session.is_reopening}
      on.click={
        session.enter_workshop()
        on.close()
      }
    >
      <Icon name={icons.hammer}/>"Build a lot"
    </button>
    for kind in Ship.all {
      <h3><Silhouette kind={kind}/>{kind.title}</h3>
      <div class="lots">
        for i, level in levels key i {
          if level.puzzle.ship != kind { continue }
          <button
            class="lot"
            class.current={open_lot.level.id == level.id}
            autofocus={open_lot.level.id == level.id}
            on.click={
              session.open_level(level)
              on.close()
            }
          >
            <strong>{i + 1}</strong>
            <span>{level.title}</span>
            <TugsIn count={@tugs_in[i]}/>
            <Stars count={progress.best.stars(level)}/>
          </button>
        }
      </div>
    }
    <Shelf on.open={on.close()}/>
  </dialog.Dialog>
}

view DailySpecial(on.open) {
  var date = local_today()
  var is_baking = false
  var has_failed = false

  // The clock or the time zone may change meanwhile, so one long sleep could miss midnight.
  task follow_date {
    run while tab.visible

    loop {
      @date = local_today()
      await sleep(Duration.from_ms(1000 - Clock.now().ms().floor_mod(1000)))
    }
  }

  // A task stops with its view, so a lot that's finished late can't replace one chosen meanwhile.
  task bake {
    run while @is_baking

    // Going by the clock here could open another lot than the one that's marked.
    shown = @date
    baked = await background.run(() => daily.level_for(shown))
    @has_failed = baked is none
    if baked is some(level) {
      session.open_level(level)
      await on.open()
    }

    @is_baking = false
  }

  <button
    class="daily"
    aria-labelledby="daily-label"
    aria-describedby="daily-mark"
    aria-busy={@is_baking}
    on.click={@is_baking = true}
  >
    <Icon name={icons.calendar_days}/>
    <span id="daily-label">
      if @is_baking { "Baking today's lot…" } else { "Play the Daily Special" }
    </span>
    <DailyMark key={@date} date={@date}/>
  </button>
  if progress.best.fewest_tugs.get(daily.title_for(@date)) is some(tugs) {
    <p class="daily-best">"Your best today is {tugs.with_noun("tug", "tugs")}."</p>
  }
  if @has_failed {
    <p role="alert">{wording.daily_not_loaded}</p>
  }
}

// A kept game can only be checked against its lot. Until that's baked, this takes the game's word.
view DailyMark(date: Date) {
  live title = daily.title_for(date)
  var baked: Level? = if open_lot.level.id == @title { open_lot.level } else { none }
  var tugs_in = count_tugs()
  live other_tabs = storage.watch(saves.prefix, on.outside_change: @tugs_in = count_tugs())

  fn count_tugs() -> Int {
    if @baked is some(lot) { open_lot.tugs_into(lot) } else { saves.tugs_kept(@title) }
  }

  task check {
    run while @tugs_in > 0 and @baked is none

    day = copy date
    @baked = await background.run(() => daily.level_for(day))
    @tugs_in = count_tugs()
  }

  <span id="daily-mark"><TugsIn count={@tugs_in}/></span>
}
